// A set of new posts, and the steps that led to it. A search can change a plan only by these
// methods, so wherever it's stopped, the plan is within budget and has its required sites.
import ./assignment { serves_the_most }
import ./coverage { Catchments, Coverage, people_served_at }
import ./groups { most_served }
import ./refusal { Refusal }
import ./region { Village }

pub type Change = required(Size) | added(Size) | swapped(from: Size, to: Size) | removed(Size)

// `covered` is the number of people who are covered after the change.
pub data Step { change: Change, gain: Int, covered: Int }

pub type Plan {
  pub readonly coverage: Coverage,
  pub readonly budget: Size,
  pub readonly required: List<Size>,
  pub readonly baseline: Int,  // the people whom the existing posts cover
  pub readonly steps: List<Step>,
}
  claim @coverage.sites.size <= @budget
  claim @required.is_prefix_of(@coverage.sites)
  claim every at, site in @coverage.sites {
    is_free(@coverage.catchments, @coverage.sites[..at], site)
  }
  claim @baseline == people_covered(@coverage.catchments, [])
  claim @baseline + @steps.sum(step => step.gain) == @coverage.people
  // Someone who follows the steps ends up with the plan's sites, and each step's numbers are true.
  claim @coverage.sites == sites_after(@steps)
  claim every at, step in @steps {
    is_true_of(step, @coverage.catchments, sites_after(@steps[..at]))
  }
  claim every at, site in @required { at < @steps.size and @steps[at].change == :required(site) }

pub spec fn sites_after(steps: [Step]) -> [Size] {
  last = steps.last() else return []
  changed(sites_after(steps[..steps.size - 1]), last.change)
}

spec fn changed(sites: [Size], change: Change) -> [Size] {
  match change {
    :required(site) | :added(site) => sites + [site]
    :swapped(from, to) => without_site(sites, from) + [to]
    :removed(site) => without_site(sites, site)
  }
}

spec fn without_site(sites: [Size], site: Size) -> [Size] {
  if sites.find(site) is some(at) { sites.without(at) } else { sites }
}

// Whether the step's numbers are right for a plan that had these sites.
spec fn is_true_of(step: Step, catchments: Catchments, sites: [Size]) -> Bool {
  step.covered == people_covered(catchments, changed(sites, step.change))
    and step.gain == step.covered - people_covered(catchments, sites)
}

// How many people the existing posts and these new ones cover between them.
pub spec fn people_covered(catchments: Catchments, sites: [Size]) -> Int {
  if catchments.capacity is none {
    people_within_reach(catchments, sites)
  } else {
    most_served(catchments, catchments.region().posts + sites)
  }
}

// The people in the villages that at least one post serves, be it an existing one or a new one.
pub spec fn people_within_reach(catchments: Catchments, sites: [Size]) -> Int {
  range_list(0, catchments.region().villages.size).sum(at => people_reached(catchments, sites, at))
}

pub spec fn people_reached(catchments: Catchments, sites: [Size], at: Int) -> Int {
  if is_served(catchments, sites, at) { population_at(catchments, at) } else { 0 }
}

pub spec fn is_served(catchments: Catchments, sites: [Size], at: Int) -> Bool {
  (any post in catchments.region().posts { catchments.serves(post, at) })
    or (any site in sites { catchments.serves(site, at) })
}

pub spec fn population_at(catchments: Catchments, at: Int) -> Int {
  villages = catchments.region().villages
  if 0 <= at < villages.size { villages[at].population } else { 0 }
}

// The positions of the inhabited villages that no post serves.
pub spec fn unserved(catchments: Catchments, sites: [Size]) -> [Int] {
  range_list(0, catchments.region().villages.size).filter(at => is_unserved(catchments, sites, at))
}

spec fn is_unserved(catchments: Catchments, sites: [Size], at: Int) -> Bool {
  population_at(catchments, at) > 0 and not is_served(catchments, sites, at)
}

pub proof fn each_villager_counts_once(coverage: Coverage) {
  claim coverage.in_reach == people_within_reach(coverage.catchments, coverage.sites)
  claim coverage.people == people_covered(coverage.catchments, coverage.sites)

  if coverage.assignment is some(assignment) { serves_the_most(assignment) }
  villages = coverage.catchments.region().villages
  sum_same(
    range_list(0, villages.size),
    at => people_served_at(villages, coverage.nearby, at),
    at => people_reached(coverage.catchments, coverage.sites, at),
  )
}

// Starts with just the required sites, which count toward the budget.
pub fn Plan.new(catchments: Catchments, budget: Size, required: [Size]) -> Plan fails Refusal {
  claim if succeeds { result.budget == budget and result.required == required }
  claim if succeeds { identical(result.coverage.catchments, catchments) }
  claim if succeeds {
    result.coverage.sites == required and result.steps.size == required.size
  }

  // Nothing is refused that could be planned.
  claim succeeds
    == (required.size <= budget
      and every at, site in required { is_free(catchments, required[..at], site) })

  if required.size > budget {
    message = "{required.size} sites are required, but the budget is {budget}"
    fail Refusal { code: :over_budget, message }
  }

  var coverage = Coverage(catchments), steps = List<Step>()
  baseline = coverage.people
  proof each_villager_counts_once(coverage)
  for at, site in required {
    invariant coverage.sites == sites_after(steps), steps.size == at

    if not is_open_to(coverage, site) {
      name = coverage.catchments.region().villages[site].name
      message = "{name} can't host a post, has one already or is required twice"
      fail Refusal { code: :bad_required_site, message }
    }

    proof each_villager_counts_once(coverage)
    before = coverage.people
    coverage.open(site)
    proof each_villager_counts_once(coverage)
    steps.push(step_since(before, coverage, :required(site)))
  }

  Plan { coverage, budget, required: copy required, baseline, steps }
}

pub spec fn can_host(catchments: Catchments, site: Int) -> Bool {
  0 <= site < catchments.region().villages.size and catchments.region().villages[site].can_host
}

// Whether a new post may go at this site, beside `sites` and the existing posts.
pub spec fn is_free(catchments: Catchments, sites: [Size], site: Size) -> Bool {
  can_host(catchments, site) and not catchments.region().posts.has(site) and not sites.has(site)
}

pub fn is_open_to(coverage: Coverage, site: Size) -> Bool {
  claim result == is_free(coverage.catchments, coverage.sites, site)

  coverage.catchments.region().is_site(site) and not coverage.sites.has(site)
}

fn step_since(before: Int, coverage: Coverage, change: Change) -> Step {
  Step { change, gain: coverage.people - before, covered: coverage.people }
}

pub fn Plan.has_capacity(self) -> Bool { @coverage.catchments.capacity is not none }

pub fn Plan.has_budget_left(self) -> Bool { @coverage.sites.size < @budget }

// Whether `sites[at]` is one that a search may take out.
pub fn Plan.is_optional(self, at: Size) -> Bool { @required.size <= at < @coverage.sites.size }

pub spec fn Plan.has_terms_of(self, other: Plan) -> Bool {
  @budget == other.budget
    and @required == other.required
    and identical(@coverage.catchments, other.coverage.catchments)
}

// Whether this plan is `before` with one more step, which says exactly what the change gained.
pub spec fn Plan.follows(self, before: Plan, change: Change) -> Bool {
  @has_terms_of(before)
    and @steps.size == before.steps.size + 1
    and before.steps.is_prefix_of(@steps)
    and @steps[before.steps.size].change == change
    and @steps[before.steps.size].covered == @coverage.people
    and @steps[before.steps.size].gain == @coverage.people - before.coverage.people
}

pub fn Plan.add(edit self, site: Size) {
  proved require is_free(@coverage.catchments, @coverage.sites, site)
  proved require @has_budget_left()
  claim @follows(old self, :added(site))
  claim @coverage.sites == old @coverage.sites + [site]

  proof each_villager_counts_once(@coverage)
  before = @coverage.people
  @coverage.open(site)
  proof each_villager_counts_once(@coverage)
  @steps.push(step_since(before, @coverage, :added(site)))
}

// Moves the post at `sites[at]` to `site`.
pub fn Plan.swap(edit self, at: Size, site: Size) {
  proved require is_free(@coverage.catchments, @coverage.sites, site)
  proved require @is_optional(at)
  claim @follows(old self, :swapped((old @coverage.sites)[at], site))
  claim @coverage.sites == (old @coverage.sites).without(at) + [site]

  proof each_villager_counts_once(@coverage)
  before = @coverage.people
  change = Change.swapped(@coverage.sites[at], site)
  @coverage.close(at)
  @coverage.open(site)
  proof each_villager_counts_once(@coverage)
  @steps.push(step_since(before, @coverage, change))
}

pub fn Plan.remove(edit self, at: Size) {
  proved require @is_optional(at)
  claim @follows(old self, :removed((old @coverage.sites)[at]))
  claim @coverage.sites == (old @coverage.sites).without(at)

  proof each_villager_counts_once(@coverage)
  before = @coverage.people
  change = Change.removed(@coverage.sites[at])
  @coverage.close(at)
  proof each_villager_counts_once(@coverage)
  @steps.push(step_since(before, @coverage, change))
}

// Returns the villages where people live who have no post within reach.
pub fn Plan.left_out(self) -> List<Village> {
  claim @coverage.in_reach + result.sum(village => village.population)
    == @coverage.catchments.region().villages.sum(village => village.population)

  // They're just those villages, each once and in the region's order.
  claim are_villages_at(
    result,
    @coverage.catchments,
    unserved(@coverage.catchments, @coverage.sites),
  )

  villages = @coverage.catchments.region().villages
  var left_out = List<Village>()
  for at, village in villages {
    invariant range_list(0, at).sum(done => people_served_at(villages, @coverage.nearby, done))
        + left_out.sum(each => each.population)
      == villages[..at].sum(each => each.population)
    invariant are_villages_at(
      left_out,
      @coverage.catchments,
      range_list(0, at).filter(done => is_unserved(@coverage.catchments, @coverage.sites, done)),
    )

    prove (@coverage.nearby[at] == 0) == not is_served(@coverage.catchments, @coverage.sites, at)
    prove range_list(0, at + 1) == range_list(0, at) + [at]
    if @coverage.nearby[at] == 0 and village.population > 0 { left_out.push(village) }
  }

  left_out
}

spec fn are_villages_at(listed: [Village], catchments: Catchments, positions: [Int]) -> Bool {
  listed.size == positions.size
    and every i, at in positions { catchments.region().villages.get(at) == listed[i] }
}
