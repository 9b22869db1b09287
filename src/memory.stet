// Makes memory available to requests. Travel that no plan is using is kept only to save time, so it
// gives way to whatever they reserve. estimates.stet says how much that is.
import runtime
import server/config
import server/listener { EndReason }
import ./refusal { Refusal }
import ./travel_cache { Travels }

pub locked port Reserved = Tally { bytes, change }

// The bytes of all the reservations together.
pub type Tally { total: Int = 0 }

pub fn new() -> Tally { Tally {} }

fn Tally.bytes(self) -> Int { @total }

fn Tally.change(edit self, bytes: Int) { @total += bytes }

// Memory that a request may need. Unused travel is kept out of it for as long as this is held.
pub unique type Reservation { bytes: Size } cleanup Reserved.change(-bytes)

pub fn reserve(bytes: Size) -> Reservation {
  Reserved.change(bytes)
  reservation = Reservation { bytes }
  evict_as_needed()
  reservation
}

// Runs `work` with this much reserved. That's only an estimate, so work that's short of memory gets
// a second try, during which no unused travel is kept.
pub inline fn with_reserved<R: Owned>(bytes: Size, work: fn() -> R fails Refusal | EndReason) -> R
    fails Refusal | EndReason {
  _estimate = reserve(bytes)
  work() catch Refusal { code: :full, .. } {
    _everything = reserve(runtime.read(:memory_limit) else travel_cache.max_bytes)
    work()
  }
}

// Evicts unused travel until the reservations fit, or there's none left.
pub fn evict_as_needed() {
  while not config.has_memory_for_growth(Reserved.bytes()) and Travels.evict_unused() {}
}
