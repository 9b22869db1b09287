// Runs work whose time and memory grow with a region. It runs on a helper thread, so that it
// doesn't hold up other connections. If it runs out of memory even with no unused travel kept, the
// request is refused and its connection carries on.
import cores
import tasks
import server/config
import server/listener { EndReason }
import ./memory
import ./refusal { Refusal }

// This is for a result that only its own request uses.
pub inline fn compute<R: Copy + Owned>(
  work: pure fn() -> R fails Refusal allowing tasks.Pauses,
) -> R fails Refusal | EndReason {
  memory.with_reserved(0, () => try_once(work))
}

// This is for a result that will outlast its request, so it's also refused if the server already
// holds all that it should.
pub inline fn compute_to_keep<R: Copy + Owned>(
  work: pure fn() -> R fails Refusal allowing tasks.Pauses,
) -> R fails Refusal | EndReason {
  compute_to_keep_from(0, () => (), _ => work())
}

// The same, with `bytes` reserved, for work that can start from something that's kept. Reserving
// may evict that, so each try calls `find_start` afterward.
pub inline fn compute_to_keep_from<S: Copy + Owned, R: Copy + Owned>(
  bytes: Size,
  find_start: fn() -> S,
  work: pure fn(S) -> R fails Refusal allowing tasks.Pauses,
) -> R fails Refusal | EndReason {
  memory.with_reserved(bytes, () => {
    if not config.has_memory_for_growth() { fail short_of_memory() }
    start = find_start()
    try_once(() => work(start))
  })
}

inline fn try_once<R: Copy + Owned>(work: pure fn() -> R fails Refusal allowing tasks.Pauses) -> R
    fails Refusal | EndReason {
  outcome = tasks.isolated(() => cores.compute(work)) catch tasks.StopReport(report) {
    match report.reason {
      :memory => fail short_of_memory()
      :canceled | :shutdown => fail EndReason.draining
      :panic | :cpu => fail EndReason.stopped(report.reason)
    }
  }

  outcome else fail EndReason.draining
}

fn short_of_memory() -> Refusal {
  Refusal { code: :full, message: "the server is short of memory" }
}
