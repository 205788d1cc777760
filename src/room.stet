// How much room the backlog and the contents of containers count as, and how much they may have.
//
// Each of the two keeps a running total, which is saved. So if `scan_bytes`, `item_bytes` or one of
// their numbers changes, the totals in saved data have to be added up again. Data from an older
// release has no totals at first, so `used_bytes` adds up its rows until `save_total` is called.
import ./scan { Scan }

// A pending scan needs memory to be kept and to be ranked, which both have its names in several
// places.
const bytes_per_link = 768
const bytes_per_link_letter = 8

// About the memory that it takes to record an item in a container, if their labels don't compress.
const bytes_per_label_letter = 4
const min_item_bytes = 52

pub fn scan_bytes(scan: Scan) -> Int {
  claim result >= 0

  scan.note.size + scan.links.sum(
    link => bytes_per_link + bytes_per_link_letter * (link.item.size + (link.previous?.size else 0))
  )
}

pub fn item_bytes(item: Str, container: Str) -> Int {
  max(bytes_per_label_letter * (item.size + container.size), min_item_bytes)
}

// The limits on what the queue keeps in memory. memory.stet works them out.
pub data Capacity {
  scans: Size,                      // the backlog, as a count
  bytes: Size = Size.largest(),     // the backlog, as a total of `scan_bytes`
  contents: Size = Size.largest(),  // what's in containers, as a total of `item_bytes`
}

// How far one new scan may fill the queue. It's a Capacity with that scan's exemptions applied.
pub data Allowance { scans: Int, bytes: Int, contents: Int? }

pub fn Capacity.for_ordinary_scan(self) -> Allowance {
  Allowance { scans: @scans, bytes: @bytes, contents: @contents }
}

// The backlog can't empty without the scans that it awaits. So those may take it a twentieth past
// each of its limits, and full containers never keep them out.
pub fn Capacity.for_awaited_scan(self) -> Allowance {
  Allowance { scans: with_margin(@scans), bytes: with_margin(@bytes), contents: none }
}

fn with_margin(limit: Size) -> Int { limit + limit / 20 }
