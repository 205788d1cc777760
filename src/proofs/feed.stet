// Lemmas about the feed.
part of feed

// The first few numbers of a range, taken in order, are consecutive.
proof fn has_no_gaps(keys: [Int], start: Int, end: Int, limit: Int) {
  require keys.size <= limit, every key in keys { start < key <= end }
  require every i in 1..keys.size { keys[i - 1] < keys[i] }
  require every key in start + 1..=end {
    keys.has(key) or (keys.size == limit and every given in keys { given < key })
  }

  claim keys.size == min(limit, max(end - start, 0))
  claim every i, key in keys { key == start + 1 + i }

  if keys.size > 0 { has_no_gaps(keys[1..], start + 1, end, limit - 1) }
}

// Adding events doesn't change where the earlier ones left an item.
proof fn keeps_history(before: Feed, after: Feed, count: Int) {
  require before.is_valid(), after.extends(before), count <= before.size
  claim every item: Item {
    after.container_after(count, item) == before.container_after(count, item)
  }

  if count > 0 { keeps_history(before, after, count - 1) }
}
