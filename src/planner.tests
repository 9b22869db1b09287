import ./coverage { Catchments }
import ./model { Few, Limit, Model, Place, Sketch }
import ./region { Region }
import ./travel { Season, Travel }

fn start(sketch: Sketch, season: Season, limit: Limit, budget: Size, required: [Size]) -> Planner {
  travel = Travel(Frozen.of(Region(sketch.survey())), season).extended(limit)
  Planner(Plan(Catchments(Frozen.of(travel), limit), budget, required))
}

fn names(sites: [Size]) -> List<Text> { sites.map(site => "{site}") }

// The first of the sites that would cover the most people along with `sites`, and that number.
fn Model.best_addition(self, sites: [Text]) -> (Text, Int) {
  hosts = @survey.villages.filter(village => village.can_host).map(village => village.name)
  most = hosts.map(host => @people(sites + [host])).max() else panic("nowhere can host")
  (hosts.filter(host => @people(sites + [host]) == most)[0], most)
}

test "each site is the most useful one, until the budget or the need runs out" (
  sketch: Sketch,
  season: Season,
  limit: Limit,
  spare_budget: Few,
  wanted: Place?,
) {
  model = Model(sketch.survey(), season, limit)
  var required = List<Size>()
  if wanted is some(site) and sketch.post != site and sketch.barred != site { required.push(site) }
  budget = required.size + spare_budget
  var planner = start(sketch, season, limit, budget, required)
  var sites = names(required)
  while planner.advance() {}

  for step in planner.plan.steps[required.size..] {
    before = model.people(sites)
    :added(site) = step.change else panic("it isn't an addition")
    expect ("{site}", step.covered) == model.best_addition(sites) and step.gain > 0
    sites.push("{site}")
    expect step.gain == model.people(sites) - before
  }

  expect names(planner.plan.coverage.sites) == sites
  expect sites.size == budget or model.best_addition(sites).1 == model.people(sites)
}
