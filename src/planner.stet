// The search for a good plan. It adds the most useful sites, and then swaps one at a time until no
// swap helps. It works a little at a time, so that its caller can report each step and stop early.
import ./coverage { Coverage }
import ./gains { are_gains, count_gains, shift_gains }
import ./plan { Plan }

pub type Planner {
  pub readonly plan: Plan,
  gains: List<Int>,         // how many more people a post in each village would cover
  next_to_try: Size = 0,    // the position in the plan of the next site to try replacing
  kept_in_a_row: Size = 0,  // how many sites have been tried since the plan last changed
}
  claim are_gains(@gains, @plan.coverage.catchments, @plan.coverage.sites)

pub fn Planner.new(take plan: Plan) -> Planner {
  claim identical(result.plan, plan)

  gains = count_gains(plan.coverage)
  Planner { plan, gains }
}

// Adds at most one step to the plan, and returns false once there's nothing left to try.
pub fn Planner.advance(edit self) -> Bool {
  claim @plan.has_terms_of(old @plan), (old @plan.steps).is_prefix_of(@plan.steps)

  if @plan.has_room() and best_site(@gains, @plan.coverage, to_beat: 0) is some(site) {
    // allow(slow-guard): checking that the site is free costs less than finding it did
    @plan.add(site)
    shift_gains(edit @gains, @plan.coverage, @plan.coverage.sites.size - 1, -1)
    return true
  }

  if @kept_in_a_row >= @plan.coverage.sites.size - @plan.required.size { return false }
  if not @plan.is_optional(@next_to_try) { @next_to_try = @plan.required.size }
  if @try_to_replace(@next_to_try) {
    @kept_in_a_row = 0  // The following site has moved up to `next_to_try`.
  } else {
    @kept_in_a_row += 1
    @next_to_try += 1
  }

  true
}

// Moves the post at `sites[at]` to the best other site, if more people are covered that way.
// Failing that, removes it if the other posts cover all of its people. Returns whether it did
// either.
fn Planner.try_to_replace(edit self, at: Size) -> Bool {
  proved require @plan.is_optional(at)
  claim @plan.has_terms_of(old @plan), (old @plan.steps).is_prefix_of(@plan.steps)

  site = @plan.coverage.sites[at]

  // The gains are now what they'd be without this post.
  shift_gains(edit @gains, @plan.coverage, at, 1)
  loss = @gains[site]
  if best_site(@gains, @plan.coverage, to_beat: loss) is some(better) {
    // allow(slow-guard): checking that the site is free costs less than finding it did
    @plan.swap(at, better)
    shift_gains(edit @gains, @plan.coverage, @plan.coverage.sites.size - 1, -1)
    true
  } else if loss == 0 {
    @plan.remove(at)
    true
  } else {
    shift_gains(edit @gains, @plan.coverage, at, -1)
    false
  }
}

// Returns the first of the sites that gain the most, if that's more than `to_beat`. A village that
// has a post gains nothing, so it's never chosen.
fn best_site(gains: [Int], coverage: Coverage, to_beat: Int) -> Size? {
  villages = coverage.catchments.region().villages
  var best: Size? = none, most = to_beat
  for site, gain in gains {
    if gain > most and villages[site].can_host { (best, most) = (site, gain) }
  }

  best
}
