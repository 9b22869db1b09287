// Handles one connection: it reads each request, and sends the replies.
import net
import shared_state
import tasks
import server/listener { Connection, EndReason }
import ./estimates
import ./heavy
import ./inbox { max_line_size }
import ./memory
import ./planning
import ./protocol { Loaded, Reply, Request }
import ./refusal { Code, Refusal }
import ./region { Region, Survey }
import ./state { Regions, State }

pub const options: listener.Options = listener.Options {
  idle_timeout: 10m,
  read_timeout: 60s,
  shutdown_timeout: 4s,
  files_per_connection: 0,
  memory_per_connection: 8 << 20,
  limits: tasks.Limits { cpu: :per_slice(10s), memory: 1 << 30 },
}

pub fn handle_connection(edit connection: Connection) {
  loop {
    connection.mark_idle()
    line = inbox.read_line(edit connection)
    if inbox.is_blank(line) { continue }
    _reservation = memory.reserve(estimates.to_parse(line))
    answer(edit connection, parse(line)) catch Refusal(refusal) {
      send(edit connection, :error(refusal))

      // A bad line closes the connection, since the client may be speaking some other protocol.
      if refusal.code is :bad_request { return }
    }
  }
}

// A large survey takes long enough to parse that it would hold up other connections.
fn parse(line: [u8]) -> Request { heavy.compute(() => protocol.parse_request(line)) }

fn answer(edit connection: Connection, request: Request) {
  match request {
    :load(survey) => send(edit connection, :loaded(load(survey)))
    :plan(question) => planning.answer(edit connection, question)
    :stop => {}  // The plan that it was for has ended, with its own last reply.
    :drop(named) => {
      shared_state.change(Regions, (state, _) => state.drop(named.region))
      send(edit connection, :dropped(named))
    }
  }
}

fn load(survey: Survey) -> Loaded {
  // What's kept under the survey's name is the region that was made from it.
  claim before State.put(_, name, kept) {
    name == survey.region
      and any Region.new(given) returned made { given == survey and identical(kept.value, made) }
  }

  claim if succeeds { State.put returned _ }

  region = heavy.compute_to_keep(() => Frozen.of(Region(survey)))
  shared_state.change(Regions, (state, _) => state.put(survey.region, region))
  Loaded { region: survey.region, villages: region.villages.size, people: region.people() }
}

fn send(edit connection: Connection, reply: Reply) { connection.send(reply.line()) }

// The listener calls this whenever a connection ends, unless handle_connection returned normally.
pub fn send_goodbye(socket: net.Conn, reason: EndReason) {
  match reason {
    :full => send_last_error(socket, :full, "the server is full, so try later")
    :too_long => send_last_error(socket, :too_large, "a line can have {max_line_size} bytes")
    :draining | :idle | :stopped(_) | :closed | :aborted => {}
  }
}

fn send_last_error(socket: net.Conn, code: Code, message: Str) {
  _ = Net.write(socket, Reply.error(Refusal { code, message }).line())
}
