import random
import ./model { catchments_of, draw_district }
import ./region { Capacity }

fn real_gain(assignment: Assignment, site: Size) -> Int {
  var opened = copy assignment
  opened.open(site)
  opened.roster.served - assignment.roster.served
}

// A bound that's too low seldom changes a small plan, so this looks at the bounds themselves.
pub fn check_bounds(most_gains: [Int], assignment: Assignment) {
  for site, bound in most_gains {
    if not is_open_to(assignment, site) {
      expect bound == 0
      continue
    }

    (least, most) = gain_range(assignment, site)
    expect least <= real_gain(assignment, site) <= min(most, bound)
  }
}

test "tightening ends at the real gain, and leaves the same posts serving as many" (seed: u16) {
  var rng = random.new(seed)
  survey = draw_district(edit rng, 60)
  capacity = Capacity(6 + rng.below(20))
  var assignment = Assignment(catchments_of(survey, :dry, 1 + rng.below(5), capacity))
  var bounds = Bounds(assignment)
  for _ in 0..rng.below(15) { _ = bounds.open_best(edit assignment, to_beat: 0) }

  before = copy assignment
  for site in 0..60 {
    if not is_open_to(before, site) { continue }
    while bounds.tighten(edit assignment, site) is :lower {}
    expect bounds.most_gains[site] == real_gain(before, site)
    expect assignment.posts == before.posts and assignment.roster.served == before.roster.served
  }
}
