import ./model { Limit, Model, Place, Sketch }
import ./travel { Season }

test "the count agrees with the model as posts open and close, on travel for a longer limit" (
  sketch: Sketch,
  season: Season,
  limit: Limit,
  spare: Limit,
  toggled: List<Place>,
) {
  model = Model(sketch.survey(), season, limit)
  travel = Travel(Frozen.of(Region(sketch.survey())), season).extended(limit + spare)
  var coverage = Coverage(Catchments(Frozen.of(travel), limit))
  expect coverage.people == model.people([])
  for site in toggled {
    if coverage.sites.find(site) is some(at) { coverage.close(at) } else { coverage.open(site) }
    expect coverage.people == model.people(coverage.sites.map(each => "{each}"))
  }
}
