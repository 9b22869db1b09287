import ./model { Sketch, catchments_of, row }

// Each village can walk to the next. 0 has a post, and 7 can't host one.
fn neighbours() -> Catchments {
  sketch = Sketch { ..row([1, 2, 3, 4, 5, 0, 2, 3]), posts: [0], barred: [7] }
  catchments_of(sketch.survey(), :dry, 1, none)
}

test "each step gains only the people who had no post" {
  var plan = Plan(neighbours(), 3, [1])
  plan.add(2)
  plan.add(6)
  plan.swap(1, 3)
  plan.remove(1)
  expect plan.baseline == 3
  expect plan.steps == [
    Step { change: :required(1), gain: 3, covered: 6 },
    Step { change: :added(2), gain: 4, covered: 10 },
    Step { change: :added(6), gain: 5, covered: 15 },
    Step { change: :swapped(2, 3), gain: 5, covered: 20 },
    Step { change: :removed(6), gain: -5, covered: 15 },
  ]
  expect plan.coverage.sites == [1, 3]
  expect plan.left_out().map(village => village.name) == ["6", "7"]
}

test "required sites have to fit the budget, and be places where a new post can go" {
  expect Plan(neighbours(), 2, [3, 4]).coverage.sites == [3, 4]
  expect Plan(neighbours(), 1, [3, 4]) fails Refusal { code: :over_budget, .. }
  expect Plan(neighbours(), 2, [3, each(0, 3, 7)]) fails Refusal { code: :bad_required_site, .. }
}
