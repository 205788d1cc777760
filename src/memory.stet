// Shares out the process's memory limit. The store refuses to grow past three quarters of it, and
// its own caches take over a third. The backlog and the contents of containers may each count as a
// quarter, which fits because a backlog takes under half of that unless it's being ranked.
import runtime
import serving
import ./room { Capacity }

const max_held = 1_000_000

// Enough for a step that delivers a scan at every limit, until its write is saved.
const bytes_per_step = 64 << 10

pub fn queue_capacity() -> Capacity {
  limit = runtime.read(:memory_limit) else return Capacity { scans: max_held }
  Capacity { scans: max_held, bytes: limit / 4, contents: limit / 4 }
}

// The store lets its caches grow even when memory is full, and past 90% of the limit the runtime
// ends connections. So uploads stop in time for the writes under way and a merge of files to fit.
pub fn is_exhausted() -> Bool {
  limit = runtime.read(:memory_limit) else return false
  runtime.read(:memory) is some(used) and used > limit / 100 * 84
}

// How many uploads or other steps one write has memory for. It always gets to try two.
pub fn steps_that_fit() -> Size {
  limit = runtime.read(:memory_limit) else return Size.largest()
  used = runtime.read(:memory) else return Size.largest()
  max(serving.may_hold(used, limit) / bytes_per_step, 2)
}
