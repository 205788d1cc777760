// Shares out the process's memory limit. The store refuses to grow past three quarters of it, and
// its own caches can take nearly half, which leaves a quarter for the backlog.
import runtime
import ./backlog { Capacity }

const max_held = 1_000_000

// A step that delivers a scan at every limit takes about half of this until its write is saved.
const bytes_per_step = 64 << 10

pub fn backlog_capacity() -> Capacity {
  limit = runtime.read(:memory_limit) else return Capacity { scans: max_held }
  Capacity { scans: max_held, bytes: limit / 4 }
}

// How many steps one write has memory for. There's always a little in reserve.
pub fn steps_that_fit() -> Size {
  limit = runtime.read(:memory_limit) else return Size.largest()
  used = runtime.read(:memory) else return Size.largest()
  max(limit / 4 * 3 - used, limit / 128) / bytes_per_step
}
