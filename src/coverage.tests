import random
import ./model { Limit, Model, Place, Sketch, SmallCapacity, catchments_of, draw_district }
import ./region { Survey }
import ./travel { Season }

test "the count agrees with the model as posts open and close, on travel for a longer limit" (
  sketch: Sketch,
  season: Season,
  limit: Limit,
  spare: Limit,
  toggled: List<Place>,
) {
  model = Model(sketch.survey(), season, limit)
  travel = Travel(Frozen.of(Region(sketch.survey())), season).extended(limit + spare)
  var coverage = Coverage(Catchments(Frozen.of(travel), limit))
  expect coverage.people == model.people([])
  for site in toggled {
    if coverage.sites.find(site) is some(at) { coverage.close(at) } else { coverage.open(site) }
    expect coverage.people == model.people(coverage.sites.map(each => "{each}"))
  }
}

// Opens or closes a post at each of the sites in turn, and holds each count against the model.
fn check_counts(survey: Survey, season: Season, limit: Int, capacity: Capacity, toggled: [Int]) {
  model = Model(survey, season, limit, capacity)
  var coverage = Coverage(catchments_of(survey, season, limit, capacity))
  expect coverage.people == model.people([])
  for site in toggled.filter(site => not survey.posts.has("{site}")) {
    if coverage.sites.find(site) is some(at) { coverage.close(at) } else { coverage.open(site) }
    expect coverage.people == model.people(coverage.sites.map(each => "{each}"))
  }
}

test "with a capacity, the count is the most people who can be assigned" (
  sketch: Sketch,
  season: Season,
  limit: Limit,
  capacity: SmallCapacity,
  toggled: List<Place>,
) {
  check_counts(sketch.survey(), season, limit, capacity, toggled.map(site => Int(site)))
}

test "the count is still the most when people have to move along long chains of posts" {
  var rng = random.new(1)
  for _ in 0..300 {
    survey = draw_district(edit rng, 30)
    toggled = List.filled_by(40, _ => rng.below(30))
    check_counts(survey, :year_round, 1 + rng.below(5), 4 + rng.below(10), toggled)
  }
}

// With few posts, closing one clears every mark. With many, it usually clears only those nearby.
test "the count is still the most as posts close among many others" {
  var rng = random.new(1)
  for _ in 0..30 {
    survey = draw_district(edit rng, 80)
    toggled = List.filled_by(120, _ => rng.below(80))
    check_counts(survey, :year_round, 1 + rng.below(4), 6 + rng.below(12), toggled)
  }
}
