// Answers one planning call, streaming each step as it's found.
import cores
import shared_state
import tasks
import server/listener { Connection, EndReason }
import ./coverage { Catchments }
import ./plan { Plan }
import ./planner { Planner }
import ./protocol { Question, Reply, Started }
import ./state { Regions }
import ./travel_cache

const never_woken = tasks.Notify.new()

// A refusal comes before anything has been sent.
pub fn answer(edit connection: Connection, question: Question) {
  loaded = shared_state.read(Regions, state => state.region(question.region))
  region = loaded.region.value
  required = question.required.map(name => region.position_of(name))

  connection.flush()
  (travel, work) = travel_cache.travel_for(loaded, question.season, question.walk_metres)
  var planner = cores.compute(() => {
    Planner(Plan(Catchments(travel, question.walk_metres), question.budget, required))
  }) else fail EndReason.draining

  started = Started { people: region.people(), covered: planner.plan.baseline, travel: work }
  connection.send(Reply.started(started).line())
  stopped = stream_steps(edit connection, edit planner)
  connection.send(Reply.done(protocol.report_end(planner.plan, stopped)).line())
}

// Sends each of the plan's steps, and returns whether the search was stopped before its end.
fn stream_steps(edit connection: Connection, edit planner: Planner) -> Bool {
  var sent = 0
  loop {
    for step in planner.plan.steps[sent..] {
      connection.send(protocol.report_step(planner.plan.coverage.catchments.region(), step).line())
    }

    sent = planner.plan.steps.size
    connection.flush()
    if not tasks.yield_now() or should_stop(edit connection) { return true }
    if not planner.advance() { return false }
  }
}

// A client that has closed its sending side may still be reading, so that isn't a stop. The `stop`
// is left unread, like any other request that's waiting its turn.
fn should_stop(edit connection: Connection) -> Bool {
  _ = connection.wait_for(never_woken, 0s, () => false)  // This takes in what has arrived.
  listener.is_draining() or protocol.starts_with_stop(connection.buffered())
}
