// Lemmas about the feed.
part of feed

// Whether this feed is `before` with an event added for each of these gaps.
spec fn Feed.adds_gaps(self, before: Feed, id: ScanId, gaps: [Gap]) -> Bool {
  @size == before.size + gaps.size and every position: Int {
    if before.size < position <= @size {
      @events.row(position)
        == some(Event { scan: id, carried: none, gap: gaps[position - before.size - 1] })
    } else {
      @events.row(position) == before.events.row(position)
    }
  }
}

// The first few numbers of a range, taken in order, are consecutive.
proof fn are_consecutive(keys: [Int], start: Int, end: Int, limit: Int) {
  require keys.size <= limit, every key in keys { start < key <= end }
  require every i in 1..keys.size { keys[i - 1] < keys[i] }
  require every key in start + 1..=end {
    keys.has(key) or (keys.size == limit and every given in keys { given < key })
  }

  claim keys.size == min(limit, max(end - start, 0))
  claim every i, key in keys { key == start + 1 + i }

  if keys.size > 0 { are_consecutive(keys[1..], start + 1, end, limit - 1) }
}

// Adding events doesn't change where the earlier ones left an item.
proof fn keeps_history(before: Feed, after: Feed, count: Int) {
  require before.is_valid(), after.extends(before), count <= before.size
  require every id: ScanId { not before.is_written_off(id) or after.scan(id) is none }
  claim every earlier in 0..=count {
    every item: Item {
      after.container_after(earlier, item) == before.container_after(earlier, item)
    }
  }

  if count > 0 { keeps_history(before, after, count - 1) }
}

// A gap moves nothing.
proof fn skips_gaps(feed: Feed, start: Int, end: Int) {
  require 0 <= start <= end <= feed.size
  require every position in start + 1..=end {
    feed.events.row(position) is some(event) and event.gap is not none
  }

  claim every item: Item {
    feed.container_after(end, item) == feed.container_after(start, item)
  }

  decreases end

  if start < end { skips_gaps(feed, start, end - 1) }
}

// Adding a ready scan's gaps and then its own event keeps the feed valid.
proof fn delivery_is_valid(before: Feed, after: Feed, upload: Upload, gaps: [Gap]) {
  require before.is_valid(), before.is_ready_for(upload.scan), not before.is_settled(upload.id)
  require after.latest == some(upload.id), identical(after.write_offs, before.write_offs)
  require every id: ScanId {
    after.scan(id) == if id == upload.id { some(upload.scan) } else { before.scan(id) }
  }

  require every gap: Gap { gaps.has(gap) == before.calls_for(upload.scan, gap) }
  require gaps.all_distinct(gap => gap)
  require after.size == before.size + gaps.size + 1, after.begins_at(after.size, upload.id)
  require every position: Int {
    if before.size < position < after.size {
      after.events.row(position)
        == some(Event { scan: upload.id, carried: none, gap: gaps[position - before.size - 1] })
    } else {
      position == after.size or after.events.row(position) == before.events.row(position)
    }
  }

  claim after.is_valid()

  prove every position: Int {
    if after.events.row(position) is some(event) {
      (event.scan == upload.id) == (position > before.size)
    }
  }

  prove every id: ScanId {
    if before.has_event(id, none) { after.has_event(id, none) }
  }

  prove after.is_consistent()
  prove every gap: Gap { after.has_gap(upload.id, gap) == gaps.has(gap) }
  prove every id: ScanId {
    every gap: Gap {
      id == upload.id or after.has_gap(id, gap) == before.has_gap(id, gap)
    }
  }

  prove after.has_exact_gaps()
}

// Adding events for one id doesn't change what the others carried.
proof fn keeps_movements(before: Feed, after: Feed, added: ScanId) {
  require before.is_valid(), after.extends(before)
  require every id: ScanId { not before.is_written_off(id) or after.scan(id) is none }
  require every position: Int {
    after.events.row(position) == before.events.row(position)
      or (position > before.size and after.events.row(position)?.scan == some(added))
  }

  claim every position: Int {
    every id: ScanId {
      if before.begins_at(position, id) and before.is_exact_at(position, id) and id != added {
        after.is_exact_at(position, id)
      }
    }
  }

  keeps_history(before, after, before.size)
}

// Once the latest scan has all of its events, no movement is left unfinished.
pub proof fn finishes_latest(feed: Feed, nesting: Nesting) {
  require feed.is_as_latest_left_it(), feed.has_exact_movements(feed.latest)
  require every item: Item { nesting.container_of(item) == feed.container_of(item) }
  require if feed.latest is some(latest) { feed.carried_all(latest, nesting) }
  claim feed.has_exact_movements(none)
}
