// The ordered feed of events, which only ever grows. It's on disk, along with every delivered scan
// and every write-off. Replies, events and saved data call a written-off id "lost".
part proofs/feed

import server/store
import ./nesting { Nesting }
import ./scan { Item, Link, Note, Scan, ScanId, Upload, WriteOff, is_parcel }

// A break in an item's history, since the scan behind its previous event was written off.
pub data Gap { item: Item, written_off: ScanId }

pub Gap is store.Row { written_off as "lost" }

// A scan has an event for each of its gaps, then its own, and then one for each parcel that it
// carried. An id that's written off has just its own event, which says so.
data Event { scan: ScanId, carried: Item?, gap: Gap? = none } where carried is none or gap is none

pub type Feed {
  pub readonly size: Size = 0,
  pub readonly latest: ScanId? = none,  // the scan that the feed ends with, if any
  events: store.Table<Int, Event, store.OnDisk> = store.Table(),  // by position, from 1
  delivered: store.Table<ScanId, Scan, store.OnDisk> = store.Table(),
  write_offs: store.Table<ScanId, Note, store.OnDisk> = store.Table(),
}

pub Feed is store.Tables { write_offs as "lost" }

pub fn Feed.new() -> Feed { Feed {} }

// ## What the claims mean

pub spec fn Feed.scan(self, id: ScanId) -> Scan? { @delivered.row(id) }

// The note that the id was written off with.
pub spec fn Feed.write_off_note(self, id: ScanId) -> Note? { @write_offs.row(id) }

pub spec fn Feed.is_written_off(self, id: ScanId) -> Bool { @write_off_note(id) is not none }

// Whether the id counts as a delivered predecessor.
pub spec fn Feed.is_settled(self, id: ScanId) -> Bool {
  @scan(id) is not none or @is_written_off(id)
}

pub spec fn Feed.has_event(self, id: ScanId, carried: Item?) -> Bool {
  any position: Int { @events.row(position) == some(Event { scan: id, carried }) }
}

spec fn Feed.has_gap(self, id: ScanId, gap: Gap) -> Bool {
  any position: Int {
    @events.row(position) == some(Event { scan: id, carried: none, gap })
  }
}

// Whether the scan names the gap's id for the gap's item, and that id has been written off.
spec fn Feed.calls_for(self, scan: Scan, gap: Gap) -> Bool {
  scan.links.has(Link { item: gap.item, previous: gap.written_off })
    and @is_written_off(gap.written_off)
}

pub spec fn Feed.is_ready_for(self, scan: Scan) -> Bool {
  every id: ScanId {
    if scan.names(id) { @is_settled(id) }
  }
}

// Whether `id` is one of the scan's predecessors, and is neither delivered nor written off.
pub spec fn Feed.lacks(self, scan: Scan, id: ScanId) -> Bool {
  scan.names(id) and not @is_settled(id)
}

pub spec fn Feed.lacks_exactly(self, scan: Scan, ids: [ScanId]) -> Bool {
  every id: ScanId { ids.has(id) == @lacks(scan, id) }
}

// The container that the first `count` events leave `item` directly inside.
pub spec fn Feed.container_after(self, count: Int, item: Item) -> Item? {
  if count <= 0 { return none }
  if @events.row(count) is some(Event { scan: id, carried: none, gap: none })
      and @scan(id) is some(scan)
      and scan.handles(item) {
    scan.destination(outer: @container_after(count - 1, scan.container()))
  } else {
    @container_after(count - 1, item)
  }
}

pub spec fn Feed.container_of(self, item: Item) -> Item? {
  opaque
  @container_after(@size, item)
}

// Whether the event at this position is the scan's own.
spec fn Feed.begins_at(self, position: Int, id: ScanId) -> Bool {
  @events.row(position) == some(Event { scan: id, carried: none })
}

// Whether the latest scan left each item where it is now.
pub spec fn Feed.is_as_latest_left_it(self) -> Bool {
  opaque
  every position: Int {
    if @latest is some(latest) and @begins_at(position, latest) {
      every item: Item { @container_after(position, item) == @container_of(item) }
    }
  }
}

// Whether `nesting` has each item where the first `count` events leave it.
spec fn Feed.shows(self, count: Int, nesting: Nesting) -> Bool {
  every item: Item { nesting.container_of(item) == @container_after(count, item) }
}

// Whether the scan has an event for each parcel inside the container that it moves, if any, and for
// nothing else.
pub spec fn Feed.carried_all(self, id: ScanId, nesting: Nesting) -> Bool {
  @scan(id) is some(scan) and every item: Item {
    @has_event(id, item)
      == (scan.moves_container() and is_parcel(item) and nesting.encloses(scan.item(), item))
  }
}

// Whether the scan carried just the parcels that were inside at this position.
spec fn Feed.is_exact_at(self, position: Int, id: ScanId) -> Bool {
  opaque
  any nesting: Nesting { @shows(position, nesting) and @carried_all(id, nesting) }
}

// Whether every scan carried what was inside at its own place in the feed, apart from the one that
// may be `unfinished`.
pub spec fn Feed.has_exact_movements(self, unfinished: ScanId?) -> Bool {
  opaque
  every position: Int {
    every id: ScanId {
      if @begins_at(position, id) and not @is_written_off(id) and unfinished != some(id) {
        @is_exact_at(position, id)
      }
    }
  }
}

// Whether this feed is `before` with any number of events added. It doesn't rely on the feed's size
// being right, so it covers all that `only_adds_to` tests.
pub spec fn Feed.extends(self, before: Feed) -> Bool {
  before.size <= @size
    and (every position: Int {
      if 1 <= position <= before.size or before.events.row(position) is not none {
        @events.row(position) == before.events.row(position)
      }
    })
    and (every id: ScanId { before.scan(id) is none or @scan(id) == before.scan(id) })
    and every id: ScanId {
      before.write_off_note(id) is none or @write_off_note(id) == before.write_off_note(id)
    }
}

// Each event comes after every event of each scan that its own scan names, and each of those has
// one.
spec fn Feed.has_causes_first(self) -> Bool {
  every position: Int {
    every cause: ScanId {
      if @events.row(position) is some(event)
          and @scan(event.scan) is some(scan)
          and scan.names(cause) {
        @has_event(cause, none) and every other: Int {
          if @events.row(other)?.scan == some(cause) { other < position }
        }
      }
    }
  }
}

spec fn Feed.has_no_repeats(self) -> Bool {
  every one: Int {
    every other: Int {
      if @events.row(one) is not none and @events.row(one) == @events.row(other) { one == other }
    }
  }
}

// No event repeats, so a delivered scan has exactly one for each gap that it calls for.
spec fn Feed.has_exact_gaps(self) -> Bool {
  every id: ScanId {
    every gap: Gap {
      @has_gap(id, gap) == (@scan(id) is some(scan) and @calls_for(scan, gap))
    }
  }
}

// A scan's gaps come before its own event, and the parcels that it carried come after that.
spec fn Feed.has_each_in_order(self) -> Bool {
  every position: Int {
    every own: Int {
      if @events.row(position) is some(event) and @begins_at(own, event.scan) {
        (event.gap is none or position < own) and (event.carried is none or own < position)
      }
    }
  }
}

// Nothing comes between two events that have the same id.
spec fn Feed.has_each_together(self) -> Bool {
  every first: Int {
    every last: Int {
      if @events.row(first) is some(event) and @events.row(last)?.scan == some(event.scan) {
        every between in first..last { @events.row(between)?.scan == some(event.scan) }
      }
    }
  }
}

// The tables agree, and the latest scan is one that no other names.
spec fn Feed.is_consistent(self) -> Bool {
  (every position: Int {
    (@events.row(position) is not none) == (1 <= position <= @size)
  })
    and (every position: Int {
      if @events.row(position) is some(event) {
        @scan(event.scan) is not none or (@is_written_off(event.scan) and event.carried is none)
      }
    })
    and (every id: ScanId {
      if @is_written_off(id) { @scan(id) is none and @has_event(id, none) }
    })
    and (every id: ScanId {
      if @scan(id) is some(scan) { @has_event(id, none) and @is_ready_for(scan) }
    })
    and if @latest is some(latest) {
      @scan(latest) is not none and @events.row(@size)?.scan == some(latest) and every id: ScanId {
        if @scan(id) is some(scan) { not scan.names(latest) }
      }
    }
}

pub spec fn Feed.is_valid(self) -> Bool {
  opaque
  @has_causes_first()
    and @has_no_repeats()
    and @has_exact_gaps()
    and @has_each_in_order()
    and @has_each_together()
    and @is_consistent()
}

// ## Writing

pub fn Feed.delivered_scan(self, id: ScanId) -> Scan? { @delivered.get(id) }

pub fn Feed.has_write_off(self, id: ScanId) -> Bool {
  claim result == @is_written_off(id)

  @write_offs.size() > 0 and @write_offs.has(id)  // The size is much quicker to find than a row.
}

pub fn Feed.undelivered_predecessors(self, scan: Scan) -> List<ScanId> {
  claim @lacks_exactly(scan, result)

  var undelivered = List<ScanId>()
  for link in scan.links {
    if link.previous is some(id) and not @delivered.has(id) and not @has_write_off(id) {
      undelivered.push_unique(id)
    }
  }

  undelivered
}

// In the order that the scan names them.
fn Feed.gaps_of(self, scan: Scan) -> List<Gap> {
  claim every gap: Gap { result.has(gap) == @calls_for(scan, gap) }
  claim result.all_distinct(gap => gap)

  var gaps = List<Gap>()
  for link in scan.links {
    if link.previous is some(id) and @has_write_off(id) {
      gaps.push_unique(Gap { item: link.item, written_off: id })
    }
  }

  gaps
}

// Adds a scan's gaps and its own event.
pub fn Feed.deliver(edit self, upload: Upload) {
  proved require @is_ready_for(upload.scan)
  claim @latest == some(upload.id)
  claim every id: ScanId {
    @scan(id) == if id == upload.id { some(upload.scan) } else { (old self).scan(id) }
  }

  claim identical(@write_offs, old @write_offs)
  spec was_valid = (old self).is_valid() and not (old self).is_written_off(upload.id)
  claim if was_valid {
    @is_valid() and every parcel: Item { not @has_event(upload.id, parcel) }
  }

  claim @extends(old self)
  claim if was_valid {
    every item: Item {
      @container_of(item)
        == if upload.scan.handles(item) {
          upload.scan.destination(outer: (old self).container_of(upload.scan.container()))
        } else {
          (old self).container_of(item)
        }
    }
  }

  claim if was_valid { @is_as_latest_left_it() }
  claim if was_valid and (old self).has_exact_movements(none) { @has_exact_movements(@latest) }

  @delivered.insert(upload.id, upload.scan)
  @latest = upload.id
  gaps = @gaps_of(upload.scan)
  @append_gaps(upload.id, gaps)
  @append(Event { scan: upload.id, carried: none })
  proof if was_valid {
    delivery_is_valid(old self, self, upload, gaps)
    keeps_history(old self, self, (old self).size)
    skips_gaps(self, (old self).size, @size - 1)
    keeps_movements(old self, self, upload.id)
  }
}

// Adds an event for a parcel that the latest scan carried.
pub fn Feed.carry(edit self, parcel: Item) {
  claim if (old self).is_valid()
      and @latest is some(latest)
      and not (old self).has_event(latest, parcel) {
    @is_valid()
  }

  claim @latest == old @latest
  claim every id: ScanId { @scan(id) == (old self).scan(id) }
  claim every id: ScanId {
    every item: Item {
      @has_event(id, item)
        == ((old self).has_event(id, item) or (@latest == some(id) and item == parcel))
    }
  }

  claim @extends(old self)
  claim if (old self).is_valid() {
    every item: Item { @container_of(item) == (old self).container_of(item) }
  }

  claim if (old self).is_valid() and (old self).is_as_latest_left_it() { @is_as_latest_left_it() }
  claim if (old self).is_valid() and (old self).has_exact_movements(@latest) {
    @has_exact_movements(@latest)
  }

  @append(Event { scan: @latest else panic("a movement was delivered"), carried: parcel })
  proof if (old self).is_valid() and @latest is some(latest) {
    keeps_history(old self, self, (old self).size)
    keeps_movements(old self, self, latest)
  }
}

// Adds the event that says that an id is written off.
pub fn Feed.write_off(edit self, request: WriteOff) {
  proved require not @is_settled(request.id)
  claim @latest is none and identical(@delivered, old @delivered)
  claim every id: ScanId {
    @write_off_note(id)
      == if id == request.id { some(request.note) } else { (old self).write_off_note(id) }
  }

  claim @extends(old self)
  claim if (old self).is_valid() { @is_valid() and @is_as_latest_left_it() }
  claim if (old self).is_valid() {
    every item: Item { @container_of(item) == (old self).container_of(item) }
  }

  claim if (old self).is_valid() and (old self).has_exact_movements(none) {
    @has_exact_movements(none)
  }

  @write_offs.insert(request.id, request.note)
  @latest = none
  @append(Event { scan: request.id, carried: none })
  proof if (old self).is_valid() {
    keeps_history(old self, self, (old self).size)
    keeps_movements(old self, self, request.id)
  }
}

fn Feed.append_gaps(edit self, id: ScanId, gaps: [Gap]) {
  claim identical(self, Feed { ..old self, size: @size, events: @events })
  claim @adds_gaps(old self, id, gaps)
  claim @extends(old self)

  for gap in gaps { @append(Event { scan: id, carried: none, gap }) }
}

fn Feed.append(edit self, take event: Event) {
  @size += 1
  @events.insert(@size, event)
}

// Whether this change has left every earlier event, scan and write-off as it was.
pub fn Feed.only_adds_to(self, before: Feed) -> Bool {
  @events.all_old_rows(before.events, _ => false)
    and @delivered.all_old_rows(before.delivered, _ => false)
    and @write_offs.all_old_rows(before.write_offs, _ => false)
}

// ## Reading

// An event as a consumer sees it.
pub data Entry { position: Int, id: ScanId, content: Content }

pub type Content = gap(Scan, Gap) | own(Scan) | carry(Scan, parcel: Item) | written_off(Note)

spec fn Feed.holds(self, entry: Entry) -> Bool {
  Entry { position, id, content } = entry
  match content {
    :gap(scan, gap) => @events.row(position) == some(Event { scan: id, carried: none, gap })
      and @scan(id) == some(scan)
    :own(scan) => @begins_at(position, id) and @scan(id) == some(scan)
    :carry(scan, parcel) =>
      @events.row(position) == some(Event { scan: id, carried: parcel }) and @scan(id) == some(scan)
    :written_off(note) => @begins_at(position, id) and @write_off_note(id) == some(note)
  }
}

// Whether these are the events that follow `position`, in order, with none skipped, and stopping
// only at the limit or at the end of the feed.
pub spec fn Feed.is_page(self, entries: [Entry], position: Int, limit: Int) -> Bool {
  entries.size == min(limit, max(@size - position, 0))
    and every i, entry in entries { entry.position == position + 1 + i and @holds(entry) }
}

pub fn Feed.entries_after(self, position: Size, limit: Size) -> List<Entry> {
  claim if @is_valid() and limit < 1 << 32 { @is_page(result, position, limit) }

  rows = @events.all().after(position).limit(limit).to_list()
  spec keys = rows.map(row => row.0)
  proof if @is_valid() and limit < 1 << 32 { are_consecutive(keys, position, @size, limit) }

  var entries = List<Entry>()
  for done, (at, event) in rows {
    invariant entries.size == done and every i, entry in entries {
      entry.position == keys[i] and if @is_valid() { @holds(entry) }
    }

    entries.push(Entry { position: at, id: event.scan, content: @content_of(event) })
  }

  entries
}

fn Feed.content_of(self, event: Event) -> Content {
  claim if @is_valid() {
    every position: Int {
      if @events.row(position) == some(event) {
        @holds(Entry { position, id: event.scan, content: result })
      }
    }
  }

  scan = @delivered.get(event.scan) else return :written_off(
    @write_offs.get(event.scan) else panic("an event's scan or write-off is kept")
  )
  if event.gap is some(gap) { return :gap(scan, gap) }
  if event.carried is some(parcel) { :carry(scan, parcel) } else { :own(scan) }
}
