// Lemmas about the feed.
part of feed

// The first few numbers of a range, taken in order, are consecutive.
proof fn has_no_gaps(keys: [Int], start: Int, end: Int, limit: Int) {
  require keys.size <= limit, every key in keys { start < key <= end }
  require every i in 1..keys.size { keys[i - 1] < keys[i] }
  require every key in start + 1..=end {
    keys.has(key) or (keys.size == limit and every given in keys { given < key })
  }

  claim keys.size == min(limit, max(end - start, 0))
  claim every i, key in keys { key == start + 1 + i }

  if keys.size > 0 { has_no_gaps(keys[1..], start + 1, end, limit - 1) }
}

// Adding events doesn't change where the earlier ones left an item.
proof fn keeps_history(before: Feed, after: Feed, count: Int) {
  require before.is_valid(), after.extends(before), count <= before.size
  claim every earlier in 0..=count {
    every item: Item {
      after.container_after(earlier, item) == before.container_after(earlier, item)
    }
  }

  if count > 0 { keeps_history(before, after, count - 1) }
}

// Adding events for the latest scan doesn't change what the others carried.
proof fn keeps_movements(before: Feed, after: Feed) {
  require before.is_valid(), after.extends(before)
  require every position: Int {
    after.events.row(position) == before.events.row(position)
      or (position > before.size and after.events.row(position)?.scan == after.latest)
  }

  claim every position: Int {
    every id: ScanId {
      if before.begins_at(position, id)
          and before.is_exact_at(position, id)
          and after.latest != some(id) {
        after.is_exact_at(position, id)
      }
    }
  }

  keeps_history(before, after, before.size)
}

// Once the latest scan has all of its events, no movement is left unfinished.
pub proof fn finishes_latest(feed: Feed, nesting: Nesting) {
  require feed.is_as_latest_left_it(), feed.has_exact_movements(feed.latest)
  require every item: Item { nesting.container_of(item) == feed.container_of(item) }
  require if feed.latest is some(latest) { feed.carried_all(latest, nesting) }
  claim feed.has_exact_movements(none)
}
