// The search for a good plan. It adds the most useful sites, and then swaps one at a time until no
// swap helps. It works a little at a time, so that its caller can report each step and stop early.
import ./coverage { Catchments, Coverage }
import ./gains {
  are_gains, count_gains, gain_is_the_difference, gain_of, loss_is_the_difference,
  only_a_new_post_gains, shift_gains,
}
import ./plan { Plan, can_host, each_villager_counts_once, is_free, people_within_reach }

pub type Planner {
  pub readonly plan: Plan,
  gains: List<Int>,         // how many more people a post in each village would cover
  next_to_try: Size = 0,    // the position in the plan of the next site to try replacing
  kept_in_a_row: Size = 0,  // how many sites have been tried since the plan last changed
}
  claim are_gains(@gains, @plan.coverage.catchments, @plan.coverage.sites)

// Whether no village that can host a post would bring the number covered above `most`, if it were
// added to `sites`.
spec fn none_beats(catchments: Catchments, sites: [Size], most: Int) -> Bool {
  every other: Size {
    if can_host(catchments, other) { people_within_reach(catchments, sites + [other]) <= most }
  }
}

// Whether adding this site to `sites` covers the most people, and no earlier one covers as many.
spec fn is_most_useful(catchments: Catchments, sites: [Size], site: Size) -> Bool {
  most = people_within_reach(catchments, sites + [site])
  none_beats(catchments, sites, most) and every other: Size {
    if other < site and can_host(catchments, other) {
      people_within_reach(catchments, sites + [other]) < most
    }
  }
}

// Whether the budget is spent, or no site would gain anybody.
spec fn has_nothing_to_add(plan: Plan) -> Bool {
  plan.coverage.sites.size == plan.budget
    or none_beats(plan.coverage.catchments, plan.coverage.sites, plan.coverage.people)
}

spec fn adds_the_best(before: Plan, after: Plan) -> Bool {
  after.coverage.sites.last() is some(site)
    and after.follows(before, :added(site))
    and after.coverage.sites == before.coverage.sites + [site]
    and is_most_useful(before.coverage.catchments, before.coverage.sites, site)
    and after.coverage.people > before.coverage.people
}

spec fn swaps_for_the_best(before: Plan, after: Plan, at: Int) -> Bool {
  0 <= at < before.coverage.sites.size
    and after.coverage.sites.last() is some(site)
    and after.follows(before, :swapped(before.coverage.sites[at], site))
    and after.coverage.sites == before.coverage.sites.without(at) + [site]
    and is_most_useful(before.coverage.catchments, before.coverage.sites.without(at), site)
    and after.coverage.people > before.coverage.people
}

spec fn removes_the_needless(before: Plan, after: Plan, at: Int) -> Bool {
  0 <= at < before.coverage.sites.size
    and after.follows(before, :removed(before.coverage.sites[at]))
    and after.coverage.sites == before.coverage.sites.without(at)
    and after.coverage.people == before.coverage.people
}

pub fn Planner.new(take plan: Plan) -> Planner {
  claim identical(result.plan, plan)

  gains = count_gains(plan.coverage)
  Planner { plan, gains }
}

// Adds at most one step to the plan, and returns false once there's nothing left to try.
pub fn Planner.advance(edit self) -> Bool {
  claim @plan.has_terms_of(old @plan), (old @plan.steps).is_prefix_of(@plan.steps)

  // Sites are added for as long as one helps, and only then swapped.
  claim if has_nothing_to_add(old @plan) {
    identical(@plan, old @plan) or any at in 0..old @plan.coverage.sites.size {
      swaps_for_the_best(old @plan, @plan, at) or removes_the_needless(old @plan, @plan, at)
    }
  } else {
    result and adds_the_best(old @plan, @plan)
  }

  // Going on never leaves more people out than stopping would have.
  claim @plan.coverage.people >= old @plan.coverage.people

  proof each_villager_counts_once(@plan.coverage)
  if @plan.has_room()
      and best_site(@gains, @plan.coverage, proof_only(@plan.coverage.sites), to_beat: 0)
        is some(site) {
    @plan.add(site)
    shift_gains(edit @gains, @plan.coverage, @plan.coverage.sites.size - 1, -1)
    proof each_villager_counts_once(@plan.coverage)
    return true
  }

  if @kept_in_a_row >= @plan.coverage.sites.size - @plan.required.size { return false }
  if not @plan.is_optional(@next_to_try) { @next_to_try = @plan.required.size }
  if @try_to_replace(@next_to_try) {
    @kept_in_a_row = 0  // The following site has moved up to `next_to_try`.
  } else {
    @kept_in_a_row += 1
    @next_to_try += 1
  }

  true
}

// Moves the post at `sites[at]` to the best other site, if more people are covered that way.
// Failing that, removes it if the other posts cover all of its people. Returns whether it did
// either.
fn Planner.try_to_replace(edit self, at: Size) -> Bool {
  proved require @plan.is_optional(at)
  claim @plan.has_terms_of(old @plan), (old @plan.steps).is_prefix_of(@plan.steps)
  claim if result {
    swaps_for_the_best(old @plan, @plan, at) or removes_the_needless(old @plan, @plan, at)
  } else {
    identical(@plan, old @plan)
  }

  spec others = @plan.coverage.sites.without(at)
  site = @plan.coverage.sites[at]

  // The gains are now what they'd be without this post.
  shift_gains(edit @gains, @plan.coverage, at, 1)
  loss = @gains[site]
  proof loss_is_the_difference(@plan.coverage, at)
  if best_site(@gains, @plan.coverage, proof_only(others), to_beat: loss) is some(better) {
    @plan.swap(at, better)
    proof each_villager_counts_once(@plan.coverage)
    shift_gains(edit @gains, @plan.coverage, @plan.coverage.sites.size - 1, -1)
    true
  } else if loss == 0 {
    @plan.remove(at)
    proof each_villager_counts_once(@plan.coverage)
    true
  } else {
    shift_gains(edit @gains, @plan.coverage, at, -1)
    false
  }
}

// Returns the first of the sites that gain the most, if that's more than `to_beat`. A village that
// has a post gains nothing, so it's never chosen.
fn best_site(
  gains: [Int],
  coverage: Coverage,
  sites: ProofOnly<List<Size>>,
  to_beat: Int,
) -> Size? {
  spec catchments = coverage.catchments
  spec bar = people_within_reach(catchments, sites) + to_beat
  proved require are_gains(gains, catchments, sites), to_beat >= 0
  claim if result is some(site) {
    is_free(catchments, sites, site)
      and is_most_useful(catchments, sites, site)
      and people_within_reach(catchments, sites + [site]) > bar
  } else {
    none_beats(catchments, sites, bar)
  }

  prove every site: Size {
    gain_of(catchments, sites, site)
      == people_within_reach(catchments, sites + [site]) - people_within_reach(catchments, sites)
  }

  villages = coverage.catchments.region().villages
  var best: Size? = none, most = to_beat
  for site, gain in gains {
    invariant if best is some(found) {
      found < site
        and villages[found].can_host
        and gains[found] == most
        and most > to_beat
        and every other in 0..found { not villages[other].can_host or gains[other] < most }
    } else {
      most == to_beat
    }

    invariant every other in 0..site { not villages[other].can_host or gains[other] <= most }

    if gain > most and villages[site].can_host { (best, most) = (site, gain) }
  }

  proof if best is some(site) { only_a_new_post_gains(catchments, sites, site) }
  best
}
