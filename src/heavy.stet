// Runs work whose time and memory grow with a region.
import cores
import tasks
import server/config
import server/listener { EndReason }
import ./refusal { Refusal }
import ./travel_cache

// Runs `work` on a helper thread, so that it doesn't hold up other connections. If it runs out of
// memory even with no unused travel kept, the request is refused and its connection carries on.
pub inline fn compute<R: Copy + Owned>(
  work: pure fn() -> R fails Refusal allowing tasks.Pauses,
) -> R fails Refusal | EndReason {
  travel_cache.with_room(0, () => compute_once(work))
}

// This and `check_memory` take no account of kept travel, so call them inside `with_room`.
pub inline fn compute_once<R: Copy + Owned>(
  work: pure fn() -> R fails Refusal allowing tasks.Pauses,
) -> R fails Refusal | EndReason {
  outcome = tasks.isolated(() => cores.compute(work)) catch tasks.StopReport(report) {
    match report.reason {
      :memory => fail short_of_memory()
      :canceled | :shutdown => fail EndReason.draining
      :panic | :cpu => fail EndReason.stopped(report.reason)
    }
  }

  outcome else fail EndReason.draining
}

// Call this before adding data that will outlast the request.
pub fn check_memory() {
  if not config.has_memory_for_growth() { fail short_of_memory() }
}

fn short_of_memory() -> Refusal {
  Refusal { code: :full, message: "the server is short of memory" }
}
