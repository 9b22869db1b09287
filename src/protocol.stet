// The messages on the wire. Each is one line of JSON, whose "type" names its case.
part capacity_report, proofs/capacity_report

import json { Json }
import ./closed { ClosedPath }
import ./coverage { Catchments, Coverage }
import ./groups { Group, arriving, is_feasible, leaving, sent_to, total }
import ./plan {
  Plan, Step, each_villager_counts_once, is_served, people_covered, population_at, unserved,
}
import ./refusal { Refusal }
import ./region { Capacity, Name, Names, Region, Survey, Village }
import ./roster { Roster, a_roster_is_feasible, goes_to, name_each_post_once }
import ./shared_travel { Work }
import ./transport { Trips }
import ./travel { Metres, Season }

pub data RegionName is Json { region: Name }

pub data Question {
  region: Name,
  budget: Size,  // the number of new posts
  walk_metres: Metres,
  season: Season = :year_round,
  required: Names = [],
  capacity: Capacity? = none,  // the most people that one post can serve
  closed: List<ClosedPath> = [],
}

pub Question is Json { null_is_none = false }

pub type Request = load(Survey) | drop(RegionName) | plan(Question) | stop
pub Request is Json { tag = :member("type") }

pub data Loaded is Json { region: Text, villages: Int, people: Int }
pub data Started is Json { people: Int, covered: Int, travel: Work }
pub data AtSite is Json { site: Text, gain: Int, covered: Int }
pub data Swapped is Json { from: Text, to: Text, gain: Int, covered: Int }

// Only a plan with a capacity has `reason` and `posts`.
pub type Reason = too_far | posts_full
pub data LeftOut is Json { name: Text, population: Int, reason: Reason? = none }
pub data Served is Json { name: Text, people: Int, metres: Int }
pub data Post is Json { site: Text, people: Int, villages: List<Served> }

pub data Done is Json {
  stopped: Bool,
  sites: List<Text>,
  covered: Int,
  left_out: List<LeftOut>,
  posts: List<Post>? = none,
}

pub type Reply =
  | loaded(Loaded)
  | dropped(RegionName)
  | started(Started)
  | required(AtSite)
  | added(AtSite)
  | swapped(Swapped)
  | removed(AtSite)
  | done(Done)
  | error(Refusal)

pub Reply is Json { tag = :member("type") }

// Unknown fields are refused, since a misspelled "seasonal" would leave a crossing open all year.
pub fn parse_request(line: [u8]) -> Request fails Refusal {
  claim if succeeds { json.means_strictly(json.unmarked(line), result) }

  json.decode_strict<Request>(line) catch e { fail Refusal { code: :bad_request, message: "{e}" } }
}

pub fn is_stop(line: [u8]) -> Bool {
  (parse_request(line) catch _ { return false }) is :stop
}

pub fn Reply.line(self) -> Text {
  claim json.means(result, self)

  "{json.encode(self)}\n"
}

pub spec fn is_named(villages: [Village], at: Int, name: Str) -> Bool {
  0 <= at < villages.size and villages[at].name == name
}

// Whether the reply tells of this step's change, with its numbers and its villages' names.
pub spec fn Reply.tells(self, step: Step, villages: [Village]) -> Bool {
  match (self, step.change) {
    (:required(told), :required(site))
        | (:added(told), :added(site))
        | (:removed(told), :removed(site)) => {
      is_named(villages, site, told.site) and (told.gain, told.covered) == (step.gain, step.covered)
    }
    (:swapped(told), :swapped(from, to)) => {
      is_named(villages, from, told.from)
        and is_named(villages, to, told.to)
        and (told.gain, told.covered) == (step.gain, step.covered)
    }
    else => false
  }
}

// Whether this names the plan's sites, and says who is covered and who is left out.
pub spec fn Done.tells(self, plan: Plan) -> Bool {
  catchments = plan.coverage.catchments
  sites = plan.coverage.sites
  villages = catchments.region().villages
  @covered == people_covered(catchments, sites)
    and @covered + @left_out.sum(village => village.population)
      == villages.sum(village => village.population)
    and @sites.size == sites.size
    and (every i, site in sites { is_named(villages, site, @sites[i]) })
    and if plan.has_capacity() {
      any groups: List<List<Group>> { @tells_groups(catchments, sites, groups) }
    } else {
      @tells_reach(catchments, sites)
    }
}

// Whether this names the inhabited villages that can't walk to a post, each once and in order.
spec fn Done.tells_reach(self, catchments: Catchments, sites: [Size]) -> Bool {
  villages = catchments.region().villages
  left_out = unserved(catchments, sites)
  @posts is none and @left_out.size == left_out.size and every i, at in left_out {
    is_named(villages, at, @left_out[i].name)
      and villages[at].population == @left_out[i].population
      and @left_out[i].reason is none
  }
}

pub fn report_step(region: Region, step: Step) -> Reply {
  claim result.tells(step, region.villages)

  Step { change, gain, covered } = step
  match change {
    :required(site) => :required(AtSite { site: region.name_of(site), gain, covered })
    :added(site) => :added(AtSite { site: region.name_of(site), gain, covered })
    :removed(site) => :removed(AtSite { site: region.name_of(site), gain, covered })
    :swapped(from, to) => {
      :swapped(Swapped { from: region.name_of(from), to: region.name_of(to), gain, covered })
    }
  }
}

// `trips` says who goes where, if the plan has a capacity.
pub fn report_end(plan: Plan, stopped: Bool, trips: Trips = Map()) -> Done {
  claim result.tells(plan), result.stopped == stopped
  claim result.sites.size <= plan.budget
  claim every site in plan.required {
    result.sites.has(plan.coverage.catchments.region().name_of(site))
  }

  claim result.covered == plan.baseline + plan.steps.sum(step => step.gain)

  proof each_villager_counts_once(plan.coverage)
  region = plan.coverage.catchments.region()
  sites = plan.coverage.sites.map(site => region.name_of(site))
  covered = plan.coverage.people
  if plan.coverage.assignment is some(assignment) {
    roster = assignment.rearranged(trips)
    left_out = report_waiting(roster, plan.coverage)
    done = Done {
      stopped,
      sites,
      covered,
      left_out,
      posts: report_posts(roster, plan.coverage.sites),
    }

    proof a_roster_is_feasible(roster, assignment.posts)
    return done
  }

  left_out =
    plan.left_out().map(village => LeftOut { name: village.name, population: village.population })
  Done { stopped, sites, covered, left_out }
}
