import random
import ./audit
import ./coverage { Catchments }
import ./model {
  Few, Limit, Model, Places, Sketch, SmallCapacity, catchments_of, draw_district, row,
}
import ./protocol
import ./region { Capacity, Survey }
import ./travel { Season }

fn search(catchments: Catchments, budget: Size, required: [Size]) -> Plan {
  var planner = Planner(Plan(catchments, budget, required))
  while planner.advance() {}
  planner.plan
}

fn names(sites: [Size]) -> List<Text> { sites.map(site => "{site}") }

// Runs the search to its end, and holds each step and the final plan against the model.
fn check_search(
  survey: Survey,
  season: Season,
  limit: Limit,
  budget: Size,
  required: [Size],
  capacity: Capacity? = none,
) -> Plan {
  model = Model(survey, season, limit, capacity)
  plan = search(catchments_of(survey, season, limit, capacity), budget, required)
  steps = plan.steps.map(step => protocol.report_step(plan.coverage.catchments.region(), step))
  sites = audit.check_steps(model, budget, names(required), steps)
  expect names(plan.coverage.sites) == sites
  audit.check_finished(model, budget, names(required), sites)

  out_of_reach = audit.out_of_reach(model, sites).map(village => village.name)
  left_out = survey.villages.filter(village => out_of_reach.has(village.name))
  expect plan.left_out() == left_out
  plan
}

test "each site is the most useful one, and at the end no swap would help" (
  sketch: Sketch,
  season: Season,
  limit: Limit,
  spare_budget: Few,
  wanted: Places,
  capacity: SmallCapacity,
) {
  var required = List<Size>()
  for site in wanted {
    if not sketch.posts.has(site) and not sketch.barred.has(site) { required.push_unique(site) }
  }

  _ = check_search(sketch.survey(), season, limit, required.size + spare_budget, required)
  _ = check_search(sketch.survey(), season, limit, required.size + spare_budget, required, capacity)
}

// Generated regions seldom need a swap, but many rows do.
test "the search agrees with the model on many rows of villages" {
  var rng = random.new(1), swaps = 0, removals = 0
  for _ in 0..3000 {
    var populations = [Few(0); 8]
    for edit population in populations { population = Few(rng.below(6)) }
    sketch = row(populations)
    required: List<Size> = if rng.below(4) == 0 { [rng.below(8)] } else { [] }
    plan = check_search(sketch.survey(), :dry, 1 + rng.below(2), 2 + rng.below(3), required)
    swaps += plan.steps.count(step => step.change is :swapped(_, _))
    removals += plan.steps.count(step => step.change is :removed(_))
  }

  expect swaps > 100 and removals > 20
}

test "a site in the middle is swapped out, unless it's required" {
  sketch = row([1, 2, 5, 5, 2, 2, 0, 0])
  expect check_search(sketch.survey(), :dry, 1, 2, []).steps.map(step => step.change)
    == [:added(2), :added(4), :swapped(2, 1)]
  expect check_search(sketch.survey(), :dry, 1, 2, [2]).coverage.sites == [2, 4]
}

test "with a capacity, the search agrees with the model on many districts" {
  set_time_limit(120s)
  var rng = random.new(1), swaps = 0, removals = 0
  for _ in 0..600 {
    var survey = draw_district(edit rng, 24)
    survey.posts.truncate(rng.below(3))
    capacity = Capacity(12 + rng.below(16))
    plan = check_search(survey, :year_round, 2 + rng.below(3), 3 + rng.below(6), [], capacity)
    swaps += plan.steps.count(step => step.change is :swapped(_, _))
    removals += plan.steps.count(step => step.change is :removed(_))
  }

  expect swaps > 50 and removals > 5
}

test "with a capacity and a budget to spare, just the needless posts are removed" {
  set_time_limit(120s)
  var rng = random.new(1), removals = 0
  for _ in 0..400 {
    survey = draw_district(edit rng, 30)
    plan = check_search(survey, :dry, 1 + rng.below(4), 30, [], Capacity(6 + rng.below(25)))
    removals += plan.steps.count(step => step.change is :removed(_))
  }

  expect removals > 30
}

test "where no post could fill, the steps are those of a plan with no capacity" (seed: u16) {
  var rng = random.new(seed), survey = draw_district(edit rng, 100)
  (limit, budget) = (1 + rng.below(6), rng.below(30))
  unlimited = search(catchments_of(survey, :dry, limit, none), budget, [])
  for edit village in survey.villages { village.capacity = none }
  expect search(catchments_of(survey, :dry, limit, 1000), budget, []).steps == unlimited.steps
}

test "the steps are the same however the search is cut into batches" (seed: u16, effort: u8) {
  var rng = random.new(seed)
  catchments = catchments_of(draw_district(edit rng, 40), :dry, 3, 15)
  var planner = Planner(Plan(catchments, 8, []))
  while planner.advanced(4 * Int(effort)) is some(next) { planner = next }
  expect planner.plan.steps == search(catchments, 8, []).steps
}
