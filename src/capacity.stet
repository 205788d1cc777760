// The limits on what the queue keeps in memory. memory.stet works them out.
pub data Capacity {
  scans: Size,                      // the backlog, as a count
  bytes: Size = Size.largest(),     // the backlog, as a total of `backlog.bytes_for`
  contents: Size = Size.largest(),  // what's in containers, as a total of `nesting.bytes_for`
}
