// The search for a good plan. It adds the most useful sites, and then swaps one at a time until no
// swap helps. It works a little at a time, so that its caller can report each step and stop early.
import ./coverage { Coverage }
import ./gains {
  are_gains, count_gains, gain_is_the_difference, gain_of, loss_is_the_difference,
  only_a_new_post_gains, shift_gains,
}
import ./plan { Plan, each_villager_counts_once, is_free, is_open_to, people_within_reach }
import ./trials { Trials }
import ./usefulness {
  adds_the_best, has_nothing_to_add, improves, is_finished, is_most_useful, is_worth_keeping,
  none_beats, removes_the_needless, swaps_for_the_best,
}

// How many more people a post in each village would cover. With a capacity, that can't be counted.
type Gains = counted(List<Int>) | tried(Trials)

pub type Planner {
  pub readonly plan: Plan,
  gains: Gains,
  next_to_try: Size = 0,    // the position in the plan of the next site to try replacing
  kept_in_a_row: Size = 0,  // how many sites have been tried since the plan last changed
}
  claim @gains.are_for(@plan)
  claim @kept_in_a_row == 0 or @plan.required.size < @next_to_try <= @plan.coverage.sites.size
  claim @plan.has_capacity()
    or @kept_in_a_row == 0
    or every at in @plan.required.size..@plan.coverage.sites.size {
      if tries_since(@plan, at, @next_to_try) <= @kept_in_a_row { is_worth_keeping(@plan, at) }
    }

spec fn Gains.are_for(self, plan: Plan) -> Bool {
  catchments = plan.coverage.catchments
  match self {
    :counted(gains) =>
      catchments.capacity is none and are_gains(gains, catchments, plan.coverage.sites)
    :tried(_) => catchments.capacity is not none
  }
}

// How many tries ago `sites[at]` had its turn, if the optional sites have been tried in a circle.
spec fn tries_since(plan: Plan, at: Int, next_to_try: Int) -> Int {
  next_to_try
    - at
    + if at < next_to_try { 0 } else { plan.coverage.sites.size - plan.required.size }
}

pub fn Planner.new(take plan: Plan) -> Planner {
  claim identical(result.plan, plan)

  gains: Gains = match plan.coverage.assignment {
    none => :counted(count_gains(plan.coverage))
    some(assignment) => :tried(Trials(assignment))
  }

  Planner { plan, gains }
}

// Adds at most one step to the plan, and returns false once there's nothing left to try.
pub fn Planner.advance(edit self) -> Bool {
  claim @plan.has_terms_of(old @plan), (old @plan.steps).is_prefix_of(@plan.steps)

  // Sites are added for as long as one helps, and only then swapped.
  claim if @plan.has_capacity() {
    identical(@plan, old @plan) or improves(old @plan, @plan)
  } else if has_nothing_to_add(old @plan) {
    identical(@plan, old @plan) or any at in 0..old @plan.coverage.sites.size {
      swaps_for_the_best(old @plan, @plan, at) or removes_the_needless(old @plan, @plan, at)
    }
  } else {
    result and adds_the_best(old @plan, @plan)
  }

  claim result or (identical(@plan, old @plan) and (@plan.has_capacity() or is_finished(@plan)))

  // Going on never leaves more people out than stopping would have.
  claim @plan.coverage.people >= old @plan.coverage.people

  has_added = @plan.has_budget_left() and match edit @gains {
    :counted(gains) => try_to_add(edit @plan, edit gains)
    :tried(trials) => add_by_trials(edit @plan, edit trials)
  }

  if has_added {
    @kept_in_a_row = 0
    return true
  }

  if @kept_in_a_row >= @plan.coverage.sites.size - @plan.required.size { return false }
  if not @plan.is_optional(@next_to_try) { @next_to_try = @plan.required.size }
  has_changed = match edit @gains {
    :counted(gains) => try_to_replace(edit @plan, edit gains, @next_to_try)
    :tried(trials) => replace_by_trials(edit @plan, edit trials, @next_to_try)
  }

  if has_changed {
    @kept_in_a_row = 0  // The following site has moved up to `next_to_try`.
  } else {
    @kept_in_a_row += 1
    @next_to_try += 1
  }

  true
}

// Returns the planner after about this much more effort, or none if there's nothing left to try. It
// also returns once the budget is spent, so that the sites needn't wait for a slow first swap.
pub fn Planner.advanced(self, effort: Int) -> Planner? {
  claim if result is some(next) {
    next.plan.has_terms_of(@plan) and @plan.steps.is_prefix_of(next.plan.steps)
  }

  var next = copy self
  if not next.advance() { return none }
  while next.gains is :tried(trials)
    and @gains is :tried(before)
    and trials.effort() - before.effort() < effort
    and next.plan.has_budget_left() == @plan.has_budget_left()
    and next.advance() {}

  next
}

// Adds the most useful site, if any gains somebody. Returns whether it did.
fn try_to_add(edit plan: Plan, edit gains: [Int]) -> Bool {
  proved require plan.has_budget_left(), not plan.has_capacity()
  proved require are_gains(gains, plan.coverage.catchments, plan.coverage.sites)
  claim are_gains(gains, plan.coverage.catchments, plan.coverage.sites)
  claim result == not has_nothing_to_add(old plan)
  claim if result { adds_the_best(old plan, plan) } else { identical(plan, old plan) }

  proof each_villager_counts_once(plan.coverage)
  site =
    best_site(gains, plan.coverage, proof_only(plan.coverage.sites), to_beat: 0) else return false
  plan.add(site)
  shift_gains(edit gains, plan.coverage, plan.coverage.sites.size - 1, -1)
  true
}

// These two do for a plan with a capacity what `try_to_add` and `try_to_replace` do for one
// without. The trials aren't proved, so what they propose is checked.
fn add_by_trials(edit plan: Plan, edit trials: Trials) -> Bool {
  proved require plan.has_budget_left()
  claim if result { improves(old plan, plan) } else { identical(plan, old plan) }

  before = plan.coverage.people
  site = trials.open_best() else return false
  if not is_open_to(plan.coverage, site) { panic("no post may go there") }
  plan.add(site)
  if plan.coverage.people <= before { panic("the site gains nobody") }
  true
}

fn replace_by_trials(edit plan: Plan, edit trials: Trials, at: Size) -> Bool {
  proved require plan.is_optional(at)
  claim if result { improves(old plan, plan) } else { identical(plan, old plan) }

  before = plan.coverage.people
  match trials.reconsider(plan.coverage.sites[at]) {
    :move_to(better) => {
      if not is_open_to(plan.coverage, better) { panic("no post may go there") }
      plan.swap(at, better)
      if plan.coverage.people <= before { panic("the swap gains nobody") }
    }
    :remove => {
      plan.remove(at)
      if plan.coverage.people != before { panic("the post was needed") }
    }
    :keep => return false
  }

  true
}

// Moves the post at `sites[at]` to the best other site, if more people are covered that way.
// Failing that, removes it if the other posts cover all of its people. Returns whether it did
// either.
fn try_to_replace(edit plan: Plan, edit gains: [Int], at: Size) -> Bool {
  proved require plan.is_optional(at), not plan.has_capacity()
  proved require are_gains(gains, plan.coverage.catchments, plan.coverage.sites)
  claim are_gains(gains, plan.coverage.catchments, plan.coverage.sites)
  claim plan.has_terms_of(old plan), (old plan.steps).is_prefix_of(plan.steps)
  claim if result {
    swaps_for_the_best(old plan, plan, at) or removes_the_needless(old plan, plan, at)
  } else {
    identical(plan, old plan) and is_worth_keeping(plan, at)
  }

  spec others = plan.coverage.sites.without(at)
  site = plan.coverage.sites[at]

  // The gains are now what they'd be without this post.
  shift_gains(edit gains, plan.coverage, at, 1)
  loss = gains[site]
  proof loss_is_the_difference(plan.coverage, at)
  if best_site(gains, plan.coverage, proof_only(others), to_beat: loss) is some(better) {
    plan.swap(at, better)
    shift_gains(edit gains, plan.coverage, plan.coverage.sites.size - 1, -1)
    true
  } else if loss == 0 {
    plan.remove(at)
    true
  } else {
    shift_gains(edit gains, plan.coverage, at, -1)
    false
  }
}

// Returns the first of the sites that gain the most, if that's more than `to_beat`. A village that
// has a post gains nothing, so it's never chosen.
fn best_site(
  gains: [Int],
  coverage: Coverage,
  sites: ProofOnly<List<Size>>,
  to_beat: Int,
) -> Size? {
  spec catchments = coverage.catchments
  spec bar = people_within_reach(catchments, sites) + to_beat
  proved require are_gains(gains, catchments, sites), to_beat >= 0
  claim if result is some(site) {
    is_free(catchments, sites, site)
      and is_most_useful(catchments, sites, site)
      and people_within_reach(catchments, sites + [site]) > bar
  } else {
    none_beats(catchments, sites, bar)
  }

  // So comparing gains compares the people who would be covered.
  prove every site: Size {
    gain_of(catchments, sites, site)
      == people_within_reach(catchments, sites + [site]) - people_within_reach(catchments, sites)
  } by {
    gain_is_the_difference(catchments, sites, site)
  }

  villages = coverage.catchments.region().villages
  var best: Size? = none, most = to_beat
  for site, gain in gains {
    invariant if best is some(found) {
      found < site
        and villages[found].can_host
        and gains[found] == most
        and most > to_beat
        and every other in 0..found { not villages[other].can_host or gains[other] < most }
    } else {
      most == to_beat
    }

    invariant every other in 0..site { not villages[other].can_host or gains[other] <= most }

    if gain > most and villages[site].can_host { (best, most) = (site, gain) }
  }

  proof if best is some(site) { only_a_new_post_gains(catchments, sites, site) }
  best
}
