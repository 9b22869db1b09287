// Answers one planning call, streaming each step as it's found.
import shared_state
import tasks
import server/listener { Connection, EndReason }
import ./closed { are_cuts_for, match_in_season, matching_paths_give_the_same_walks, unclosed }
import ./coverage { Catchments }
import ./estimates
import ./heavy
import ./inbox { Lookout }
import ./memory
import ./plan { Plan, each_villager_counts_once }
import ./planner { Planner }
import ./protocol { Done, Question, Reply, Started }
import ./region { Cuts, Region }
import ./shared_travel { Work }
import ./state { Regions, State }
import ./transcript { Transcript }
import ./transport { Transport }
import ./travel { can_walk }
import ./usefulness { is_finished }

const stop_interval = 20ms

// There are few helper threads, so a plan with a capacity uses one for some tens of milliseconds at
// a time. That's long enough to be worth copying its state.
const batch_effort = 10_000_000

// Whether the plan is for this region, on the terms that the caller gave.
spec fn is_as_asked(plan: Plan, region: Region, question: Question) -> Bool {
  catchments = plan.coverage.catchments
  catchments.region().villages == region.villages
    and (not question.closed.is_empty() or catchments.region().paths == region.paths)
    and match_in_season(
      catchments.region().paths,
      unclosed(region, question.closed),
      question.season,
    )
    and catchments.region().posts == region.posts
    and catchments.travel.season == question.season
    and catchments.limit == question.walk_metres
    and catchments.capacity == question.capacity
    and plan.budget == question.budget
    and plan.required.size == question.required.size
    and every i, site in plan.required {
      protocol.is_named(region.villages, site, question.required[i])
    }
}

// Whether the replies are the plan's start, and then its first `count` steps.
spec fn tell_steps(replies: [Reply], plan: Plan, count: Int) -> Bool {
  villages = plan.coverage.catchments.region().villages
  0 <= count <= plan.steps.size
    and replies.size == 1 + count
    and replies[0] is :started(started)
    and started.people == villages.sum(village => village.population)
    and started.covered == plan.baseline
    and every at in 0..count { replies[1 + at].tells(plan.steps[at], villages) }
}

// Whether the replies are the plan's start, all of its steps and its end, which admits to any stop.
spec fn tell_all(replies: [Reply], plan: Plan) -> Bool {
  replies.last() is some(:done(done))
    and tell_steps(replies[..replies.size - 1], plan, plan.steps.size)
    and done.tells(plan)
    and (done.stopped or plan.has_capacity() or is_finished(plan))
}

spec fn gain_told(reply: Reply) -> Int {
  match reply {
    :required(told) | :added(told) | :removed(told) => told.gain
    :swapped(told) => told.gain
    else => 0
  }
}

// The rules as a caller can check them, from nothing but their question and the replies.
pub proof fn replies_keep_the_rules(
  question: Question,
  replies: [Reply],
  region: Region,
  plan: Plan,
) {
  require is_as_asked(plan, region, question), tell_all(replies, plan)
  claim replies[0] is :started(started)
    and replies[replies.size - 1] is :done(done)
    and done.sites.size <= question.budget
    and (every i, name in question.required { done.sites.get(i) == name })
    and started.covered + replies.sum(reply => gain_told(reply)) == done.covered
    and done.covered + done.left_out.sum(village => village.population) == started.people
    and (done.posts is none) == (question.capacity is none)
    and if done.posts is some(posts) { posts.sum(post => post.people) == done.covered }

  each_villager_counts_once(plan.coverage)
  steps = replies[1..replies.size - 1]
  prove steps.map(reply => gain_told(reply)) == plan.steps.map(step => step.gain)
  prove replies == [replies[0]] + steps + [replies[replies.size - 1]]
}

// Nobody is in reach by way of a closed path, everyone who can go around within the limit is, and
// the metres that they're told go by the paths that are left.
pub proof fn reach_goes_by_unclosed_paths(
  question: Question,
  region: Region,
  plan: Plan,
  post: Size,
  village: Size,
) {
  spec catchments = plan.coverage.catchments
  spec paths = unclosed(region, question.closed)

  require is_as_asked(plan, region, question)
  require post < region.villages.size, village < region.villages.size

  claim catchments.serves(post, village) == any metres in 0..question.walk_metres + 1 {
    can_walk(paths, question.season, post, village, metres)
  }

  claim every metres: Int {
    if catchments.is_shortest_walk(post, village, metres) {
      can_walk(paths, question.season, post, village, metres)
        and every fewer in 0..metres { not can_walk(paths, question.season, post, village, fewer) }
    }
  }

  kept = catchments.region().paths
  prove every metres: Int {
    can_walk(kept, question.season, post, village, metres)
      == can_walk(paths, question.season, post, village, metres)
  } by {
    matching_paths_give_the_same_walks(kept, paths, question.season, post, village, metres)
    matching_paths_give_the_same_walks(paths, kept, question.season, post, village, metres)
  }
}

// A refusal comes before anything has been sent.
pub fn answer(edit connection: Connection, question: Question) {
  // The caller is sent one plan, which is the one that they asked for.
  claim before send_plan(_, planner, _) {
    any State.region(_, name) returned loaded {
      name == question.region and is_as_asked(planner.plan, loaded.region.value, question)
    }
  }

  claim send_plan.calls.size <= 1
  claim if succeeds { send_plan returned _ }
  claim never uses Connection.send except [send_plan]

  // Each step after the required ones is one that `advance` has proved to be good.
  claim never uses Plan.add except [Planner.advance]
  claim never uses Plan.swap except [Planner.advance]
  claim never uses Plan.remove except [Planner.advance]

  loaded = shared_state.read(Regions, state => state.region(question.region))
  region = loaded.region.value
  required = question.required.map(name => region.position_of(name))

  prove every i, site in required {
    protocol.is_named(region.villages, site, question.required[i])
  }

  connection.flush()
  cuts = cuts_for(region, question)
  _reservation =
    memory.reserve(estimates.to_plan(region, has_capacity: question.capacity is not none))
  (travel, work, _loan) =
    shared_travel.travel_for(loaded, cuts, question.season, question.walk_metres)
  prove match_in_season(travel.region.paths, unclosed(region, question.closed), question.season)
  prove not question.closed.is_empty() or travel.region.paths == region.paths
  var planner = heavy.compute(() => {
    catchments = Catchments(travel, question.walk_metres, question.capacity)
    Planner(Plan(catchments, question.budget, required))
  })

  prove planner.plan.coverage.catchments.region().paths == travel.region.paths
  prove match_in_season(
    planner.plan.coverage.catchments.region().paths,
    unclosed(region, question.closed),
    question.season,
  )
  prove is_as_asked(planner.plan, region, question)
  _ = send_plan(edit connection, edit planner, work)
}

fn cuts_for(region: Region, question: Question) -> Cuts {
  claim if succeeds {
    are_cuts_for(result, region, question.closed, question.season)
  }

  claim if question.closed.is_empty() { succeeds and result.is_empty() }

  if question.closed.is_empty() { return Set() }
  heavy.compute(() => closed.find_cuts(region, question.closed, question.season))
}

fn send_plan(edit connection: Connection, edit planner: Planner, work: Work) -> Transcript {
  claim if succeeds {
    planner.plan.has_terms_of(old planner.plan) and tell_all(result.replies, planner.plan)
  }

  // Nothing is sent that the transcript leaves out.
  claim never uses Connection.send except [Transcript.send]
  claim Transcript.new.calls.size <= 1

  people = planner.plan.coverage.catchments.region().people()
  var sent = Transcript()
  sent.send(edit connection, :started(Started {
    people,
    covered: planner.plan.baseline,
    travel: work,
  }))

  stopped = stream_steps(edit connection, edit planner, edit sent)
  sent.send(edit connection, :done(report_end(planner.plan, stopped)))
  sent
}

// With a capacity, finding the least walking is heavy work.
fn report_end(plan: Plan, stopped: Bool) -> Done {
  claim if succeeds { result.tells(plan) and result.stopped == stopped }

  assignment = plan.coverage.assignment else return protocol.report_end(plan, stopped)
  catchments = plan.coverage.catchments
  var transport = Transport(assignment.roster)
  while heavy.compute(() => transport.improved(catchments, batch_effort)) is some(better) {
    transport = better
  }

  heavy.compute(() => protocol.report_end(plan, stopped, transport.trips()))
}

// Sends each of the plan's steps, and returns whether the search was stopped before its end.
fn stream_steps(edit connection: Connection, edit planner: Planner, edit sent: Transcript) -> Bool {
  proved require tell_steps(sent.replies, planner.plan, 0)
  claim if succeeds {
    planner.plan.has_terms_of(old planner.plan)
      and tell_steps(sent.replies, planner.plan, planner.plan.steps.size)
      and (result or planner.plan.has_capacity() or is_finished(planner.plan))
  }

  var count = 0, lookout = Lookout()
  loop {
    invariant planner.plan.has_terms_of(old planner.plan),
      tell_steps(sent.replies, planner.plan, count)

    region = planner.plan.coverage.catchments.region()
    for at, step in planner.plan.steps[count..] {
      invariant tell_steps(sent.replies, planner.plan, count + at)

      sent.send(edit connection, protocol.report_step(region, step))
    }

    count = planner.plan.steps.size
    connection.flush()
    if not tasks.yield_now() or should_stop(edit connection, edit lookout) { return true }
    if not planner.plan.has_capacity() {
      if not planner.advance() { return false }
    } else {
      advanced = advance_unless_stopped(edit connection, planner) else return true
      planner = advanced else return false
      lookout = Lookout()  // Another has been reading meanwhile.
    }
  }
}

// With a capacity, even one step can take long, so the search runs on a helper thread while this
// one listens. A stop drops what the helper was doing, and then this returns none.
fn advance_unless_stopped(edit connection: Connection, planner: Planner) -> Planner?? {
  claim if succeeds and result is some(some(next)) {
    next.plan.has_terms_of(planner.plan) and planner.plan.steps.is_prefix_of(next.plan.steps)
  }

  tasks.cancel_when_with(
    edit connection,
    () => some(heavy.compute(() => planner.advanced(batch_effort)) catch EndReason.draining {
      return none
    }),
    (edit listening) => wait_for_stop(edit listening),
  )
}

// It also returns if the connection breaks, which the next reply will find.
fn wait_for_stop(edit connection: Connection) {
  var lookout = Lookout()
  while tasks.sleep(stop_interval) is :woke {
    if should_stop(edit connection, edit lookout) catch _ { true } { return }
  }
}

fn should_stop(edit connection: Connection, edit lookout: Lookout) -> Bool {
  lookout.sees_stop(edit connection) or listener.is_draining()
}
