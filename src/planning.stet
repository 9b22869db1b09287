// Answers one planning call, streaming each step as it's found.
part proofs/planning

import shared_state
import tasks
import server/listener { Connection, EndReason }
import ./closed { are_cuts_for, match_in_season, matching_paths_give_the_same_walks, unclosed }
import ./coverage { Catchments }
import ./estimates
import ./heavy
import ./inbox { Lookout }
import ./memory
import ./plan { Plan, each_villager_counts_once }
import ./planner { Planner }
import ./protocol { Done, Question, Reply, Started }
import ./region { Cuts, Region }
import ./shared_travel { Work }
import ./state { Regions, State }
import ./transcript { Transcript }
import ./transport { Transport }
import ./travel { can_walk }
import ./usefulness { is_finished }

const stop_interval = 20ms

// There are few helper threads, so a plan with a capacity uses one for some tens of milliseconds at
// a time. That's long enough to be worth copying its state.
const batch_effort = 10_000_000

// What came of giving the search a turn.
type Progress = advanced | finished | stopped

// A refusal comes before anything has been sent, except that a plan with a capacity can run out of
// memory partway, and is then refused as `full`.
pub fn answer(edit connection: Connection, question: Question) {
  // The caller is sent one plan, which is the one that they asked for.
  claim before send_plan(_, planner, _) {
    any State.region(_, name) returned loaded {
      name == question.region and is_as_asked(planner.plan, loaded.region.value, question)
    }
  }

  claim send_plan.calls.size <= 1
  claim if succeeds { send_plan returned _ }
  claim never uses Connection.send except [send_plan]

  // Each step after the required ones is one that `advance` has proved to be good.
  claim never uses Plan.add except [Planner.advance]
  claim never uses Plan.swap except [Planner.advance]
  claim never uses Plan.remove except [Planner.advance]

  loaded = shared_state.read(Regions, state => state.region(question.region))
  region = loaded.region.value
  required = question.required.map(name => region.position_of(name))

  prove every i, site in required {
    protocol.is_named(region.villages, site, question.required[i])
  }

  connection.flush()
  cuts = cuts_for(region, question)
  _reservation =
    memory.reserve(estimates.to_plan(region, has_capacity: question.capacity is not none))
  (travel, work, _loan) =
    shared_travel.travel_for(loaded, cuts, question.season, question.walk_metres)
  prove match_in_season(travel.region.paths, unclosed(region, question.closed), question.season)
  prove not question.closed.is_empty() or travel.region.paths == region.paths
  var planner = heavy.compute(() => {
    catchments = Catchments(travel, question.walk_metres, question.capacity)
    Planner(Plan(catchments, question.budget, required))
  })

  prove planner.plan.coverage.catchments.region().paths == travel.region.paths
  prove match_in_season(
    planner.plan.coverage.catchments.region().paths,
    unclosed(region, question.closed),
    question.season,
  )
  prove is_as_asked(planner.plan, region, question)
  _ = send_plan(edit connection, edit planner, work)
}

fn cuts_for(region: Region, question: Question) -> Cuts {
  claim if succeeds {
    are_cuts_for(result, region, question.closed, question.season)
  }

  claim if question.closed.is_empty() { succeeds and result.is_empty() }

  if question.closed.is_empty() { return Set() }
  heavy.compute(() => closed.find_cuts(region, question.closed, question.season))
}

fn send_plan(edit connection: Connection, edit planner: Planner, work: Work) -> Transcript {
  claim if succeeds {
    planner.plan.has_terms_of(old planner.plan) and tell_all(result.replies, planner.plan)
  }

  // Nothing is sent that the transcript leaves out.
  claim never uses Connection.send except [Transcript.send]
  claim Transcript.new.calls.size <= 1

  people = planner.plan.coverage.catchments.region().people()
  var sent = Transcript()
  sent.send(edit connection, :started(Started {
    people,
    covered: planner.plan.baseline,
    travel: work,
  }))

  stopped = stream_steps(edit connection, edit planner, edit sent)
  sent.send(edit connection, :done(work_out_end(planner.plan, stopped)))
  sent
}

// Sends each of the plan's steps, and returns whether the search was stopped before its end.
fn stream_steps(edit connection: Connection, edit planner: Planner, edit sent: Transcript) -> Bool {
  proved require tell_steps(sent.replies, planner.plan, 0)
  claim if succeeds {
    planner.plan.has_terms_of(old planner.plan)
      and tell_steps(sent.replies, planner.plan, planner.plan.steps.size)
      and (result or planner.plan.has_capacity() or is_finished(planner.plan))
  }

  var count = 0, lookout = Lookout()
  loop {
    invariant planner.plan.has_terms_of(old planner.plan),
      tell_steps(sent.replies, planner.plan, count)

    send_steps(edit connection, planner.plan, edit sent, from: count)
    count = planner.plan.steps.size
    if not tasks.yield_now() { return true }
    progress = if planner.plan.has_capacity() {
      advance_on_helper(edit connection, edit planner)
    } else {
      advance_here(edit connection, edit planner, edit lookout)
    }

    match progress {
      :advanced => {}
      :finished => return false
      :stopped => return true
    }
  }
}

fn send_steps(edit connection: Connection, plan: Plan, edit sent: Transcript, from: Size) {
  proved require tell_steps(sent.replies, plan, from)
  claim if succeeds { tell_steps(sent.replies, plan, plan.steps.size) }

  region = plan.coverage.catchments.region()
  for step in plan.steps[from..] {
    sent.send(edit connection, protocol.report_step(region, step))
  }

  connection.flush()
}

// With no capacity, each step is quick, so it's enough to look for a stop between them.
fn advance_here(
  edit connection: Connection,
  edit planner: Planner,
  edit lookout: Lookout,
) -> Progress {
  if should_stop(edit connection, edit lookout) { return :stopped }
  if planner.advance() { :advanced } else { :finished }
}

// With a capacity, even one step can take long, so the search runs on a helper thread while this
// one listens. A stop cancels the helper, and drops what it was doing.
fn advance_on_helper(edit connection: Connection, edit planner: Planner) -> Progress {
  claim planner.plan.has_terms_of(old planner.plan)
  claim (old planner.plan.steps).is_prefix_of(planner.plan.steps)

  var lookout = Lookout()
  if should_stop(edit connection, edit lookout) { return :stopped }
  next = tasks.cancel_when_with(
    edit connection,
    () => run_batch(planner),
    (edit listening) => wait_for_stop(edit listening, lookout),
  ) catch EndReason.draining {
    return :stopped
  }

  planner = next else return :finished
  :advanced
}

// Returns none if there's nothing left to try.
fn run_batch(planner: Planner) -> Planner? {
  claim if succeeds and result is some(next) {
    next.plan.has_terms_of(planner.plan) and planner.plan.steps.is_prefix_of(next.plan.steps)
  }

  heavy.compute(() => planner.advanced(batch_effort))
}

// It also returns if the connection breaks, which the next reply will find.
fn wait_for_stop(edit connection: Connection, so_far: Lookout) {
  var lookout = copy so_far
  while tasks.sleep(stop_interval) is :woke {
    if should_stop(edit connection, edit lookout) catch _ { true } { return }
  }
}

fn should_stop(edit connection: Connection, edit lookout: Lookout) -> Bool {
  lookout.sees_stop(edit connection) or listener.is_draining()
}

// With a capacity, finding the least walking is heavy work.
fn work_out_end(plan: Plan, stopped: Bool) -> Done {
  claim if succeeds { result.tells(plan) and result.stopped == stopped }

  assignment = plan.coverage.assignment else return protocol.report_end(plan, stopped)
  catchments = plan.coverage.catchments
  var transport = Transport(assignment.roster)
  while heavy.compute(() => transport.improved(catchments, batch_effort)) is some(better) {
    transport = better
  }

  heavy.compute(() => protocol.report_end(plan, stopped, transport.trips()))
}
