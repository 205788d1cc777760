// The limits on what the queue keeps in memory. memory.stet works them out.
pub data Capacity {
  scans: Size,                      // the backlog, as a count
  bytes: Size = Size.largest(),     // the backlog, as a total of `backlog.bytes_for`
  contents: Size = Size.largest(),  // what's in containers, as a total of `nesting.bytes_for`
}

// A scan that a held scan awaits may take the backlog a twentieth past each of its limits.
fn with_margin(limit: Size, is_awaited: Bool) -> Int {
  if is_awaited { limit + limit / 20 } else { limit }
}

pub fn Capacity.max_scans(self, is_awaited: Bool) -> Int { with_margin(@scans, is_awaited) }

pub fn Capacity.max_bytes(self, is_awaited: Bool) -> Int { with_margin(@bytes, is_awaited) }
