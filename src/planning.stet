// Answers one planning call, streaming each step as it's found.
import cores
import shared_state
import tasks
import server/listener { Connection, EndReason }
import ./coverage { Catchments }
import ./plan { Plan }
import ./planner { Planner }
import ./protocol { Question, Reply, Started }
import ./state { Regions }
import ./travel_cache

// A refusal comes before anything has been sent.
pub fn answer(edit connection: Connection, question: Question) {
  loaded = shared_state.read(Regions, state => state.region(question.region))
  region = loaded.region.value
  required = question.required.map(name => region.position_of(name))

  connection.flush()
  (travel, work) = travel_cache.travel_for(loaded, question.season, question.walk_metres)
  var planner = cores.compute(() => {
    Planner(Plan(Catchments(travel, question.walk_metres), question.budget, required))
  }) else fail EndReason.draining

  started = Started { people: region.people(), covered: planner.plan.baseline, travel: work }
  connection.send(Reply.started(started).line())
  stream_steps(edit connection, edit planner)
  connection.send(Reply.done(protocol.report_end(planner.plan)).line())
}

fn stream_steps(edit connection: Connection, edit planner: Planner) {
  var sent = 0
  loop {
    for step in planner.plan.steps[sent..] {
      connection.send(protocol.report_step(planner.plan.coverage.catchments.region(), step).line())
    }

    sent = planner.plan.steps.size
    connection.flush()
    if not tasks.yield_now() { fail EndReason.aborted }
    if not planner.advance() { return }
  }
}
