// What makes a step or a plan a good one. These terms are for claims. All but `improves` go only by
// who is within reach of a set of sites, so they're for plans with no capacity.
import ./coverage { Catchments }
import ./plan { Plan, can_host, people_within_reach }

// Whether no village that can host a post would bring the number covered above `most`, if it were
// added to `sites`.
pub spec fn none_beats(catchments: Catchments, sites: [Size], most: Int) -> Bool {
  every other: Size {
    if can_host(catchments, other) { people_within_reach(catchments, sites + [other]) <= most }
  }
}

// Whether adding this site to `sites` covers the most people, and no earlier one covers as many.
pub spec fn is_most_useful(catchments: Catchments, sites: [Size], site: Size) -> Bool {
  most = people_within_reach(catchments, sites + [site])
  none_beats(catchments, sites, most) and every other: Size {
    if other < site and can_host(catchments, other) {
      people_within_reach(catchments, sites + [other]) < most
    }
  }
}

// Whether the budget is spent, or no site would gain anybody.
pub spec fn has_nothing_to_add(plan: Plan) -> Bool {
  plan.coverage.sites.size == plan.budget
    or none_beats(plan.coverage.catchments, plan.coverage.sites, plan.coverage.people)
}

// Whether there's one more step, which adds or moves a post and gains somebody, or removes one and
// loses nobody.
pub spec fn improves(before: Plan, after: Plan) -> Bool {
  after.steps.last() is some(step) and after.follows(before, step.change) and match step.change {
    :added(_) | :swapped(_, _) => step.gain > 0
    :removed(_) => step.gain == 0
    :required(_) => false
  }
}

pub spec fn adds_the_best(before: Plan, after: Plan) -> Bool {
  after.coverage.sites.last() is some(site)
    and after.follows(before, :added(site))
    and after.coverage.sites == before.coverage.sites + [site]
    and is_most_useful(before.coverage.catchments, before.coverage.sites, site)
    and after.coverage.people > before.coverage.people
}

pub spec fn swaps_for_the_best(before: Plan, after: Plan, at: Int) -> Bool {
  0 <= at < before.coverage.sites.size
    and after.coverage.sites.last() is some(site)
    and after.follows(before, :swapped(before.coverage.sites[at], site))
    and after.coverage.sites == before.coverage.sites.without(at) + [site]
    and is_most_useful(before.coverage.catchments, before.coverage.sites.without(at), site)
    and after.coverage.people > before.coverage.people
}

pub spec fn removes_the_needless(before: Plan, after: Plan, at: Int) -> Bool {
  0 <= at < before.coverage.sites.size
    and after.follows(before, :removed(before.coverage.sites[at]))
    and after.coverage.sites == before.coverage.sites.without(at)
    and after.coverage.people == before.coverage.people
}

// Whether somebody relies on the post at `sites[at]`, and it would do no more good anywhere else.
pub spec fn is_worth_keeping(plan: Plan, at: Int) -> Bool {
  0 <= at < plan.coverage.sites.size
    and people_within_reach(plan.coverage.catchments, plan.coverage.sites.without(at))
      < plan.coverage.people
    and none_beats(plan.coverage.catchments, plan.coverage.sites.without(at), plan.coverage.people)
}

// Whether no one addition or swap would cover more people, and no optional site is needless.
pub spec fn is_finished(plan: Plan) -> Bool {
  has_nothing_to_add(plan)
    and every at in plan.required.size..plan.coverage.sites.size { is_worth_keeping(plan, at) }
}
