// Reads what a caller sends, a line at a time, and looks ahead for a `stop` while a plan runs.
import tasks
import server/listener { Connection, EndReason }
import ./estimates
import ./memory { Reservation }
import ./protocol

pub const max_line_size = 64 << 20  // enough for the largest region, with the longest names

// The listener always has the memory for a line of this size.
const short_line_size = 64 << 10

// A stop has fewer bytes than this that aren't spaces, even if each of its letters is escaped.
const max_stop_marks = 256

// After this much input at once, more is probably on its way, and is worth a moment's wait.
const burst_size = 16 << 10
const burst_wait = 20ms

const never_woken = tasks.Notify.new()

// Running out of memory here would cut the caller off, so it's reserved as the line grows.
pub fn read_line(edit connection: Connection) -> List<u8> {
  var most = short_line_size, reservation = memory.reserve(0)
  loop {
    return connection.read_line(most) catch :too_long {
      if most == max_line_size { fail EndReason.too_long }
      most *= 2
      reservation = memory.reserve(estimates.to_read_line(most))
      continue
    }
  }
}

pub fn is_blank(line: [u8]) -> Bool { line.trim().is_empty() }

// Finds out whether the next request is a `stop`. A plan asks before each step, so this remembers
// how far it has looked. That holds only for as long as nothing else consumes any input.
pub type Lookout {
  scanned: Size = 0,  // how many bytes of the next line
  marks: Size = 0,    // how many of those aren't spaces
  is_stop: Bool? = none,
}

pub fn Lookout.new() -> Lookout { Lookout {} }

// Blank lines are consumed. The `stop` is left unread, like any request that's waiting its turn.
pub fn Lookout.sees_stop(edit self, edit connection: Connection) -> Bool {
  // This fails if the connection has broken, whatever is waiting to be read.
  var size = connection.buffered_size()
  _ = connection.wait_for(never_woken, 0s, () => false)
  var burst = connection.buffered_size() - size
  loop {
    @scan(edit connection)
    if @is_stop is some(is_stop) { return is_stop }
    if not tasks.yield_now() or listener.is_draining() { return false }
    size = connection.buffered_size()
    if take_in(edit connection) {
      burst += connection.buffered_size() - size
    } else if burst >= burst_size and tasks.sleep(burst_wait) is :woke {
      burst = 0
    } else {
      return false
    }
  }
}

fn Lookout.scan(edit self, edit connection: Connection) {
  while @is_stop is none {
    input = connection.buffered()
    end = @scanned + input[@scanned..].find_or_end('\n')
    @marks += input[@scanned..end].count(byte => not byte.is_space())
    @scanned = end
    line = input[..end].strip_suffix("\r") else input[..end]
    if @marks > max_stop_marks or line.size > max_line_size {
      @is_stop = false
    } else if end == input.size {
      return
    } else if is_blank(line) {
      connection.skip(end + 1)
      @scanned = 0
    } else {
      _reservation = memory.reserve(estimates.to_parse_text(line))
      @is_stop = protocol.is_stop(line)
    }
  }
}

// Buffers more of what has arrived, and returns false if there's no more. A client that has closed
// its sending side, or has stalled partway through a line, may still be reading its plan.
fn take_in(edit connection: Connection) -> Bool {
  size = connection.buffered_size()
  _reservation: Reservation? = if size < short_line_size {
    none
  } else {
    memory.reserve(estimates.to_grow_buffer(size))
  }

  timeout = replace(edit connection.read_timeout, forever)
  outcome = connection.wait_for_more_input_or(never_woken, 0s, () => false) catch reason {
    connection.read_timeout = timeout
    if reason is :closed { return false }
    fail reason
  }

  connection.read_timeout = timeout
  outcome is :input
}
