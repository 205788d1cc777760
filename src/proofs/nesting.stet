// Lemmas about being inside a container. Those that end in `_by_levels` do the induction.
part of nesting

proof fn one_level(nesting: Nesting, item: Item, outer: Item) {
  claim nesting.is_within(item, outer) == (item == outer or nesting.encloses(outer, item))

  if nesting.container_of(item) is some(container) {
    prove every levels: Levels {
      if nesting.leads_out(container, outer, levels.count) { nesting.is_within(item, outer) }
    } by {
      within_after(nesting, item, outer, max(levels.count, 0) + 1)
    }
  }
}

proof fn within_after(nesting: Nesting, item: Item, outer: Item, count: Int) {
  require nesting.leads_out(item, outer, count)
  claim nesting.is_within(item, outer)
}

proof fn transitive(nesting: Nesting, item: Item, middle: Item, outer: Item) {
  claim if nesting.is_within(item, middle) and nesting.is_within(middle, outer) {
    nesting.is_within(item, outer)
  }

  prove every levels: Levels {
    if nesting.leads_out(item, middle, levels.count) and nesting.is_within(middle, outer) {
      nesting.is_within(item, outer)
    }
  } by {
    transitive_by_levels(nesting, item, middle, outer, levels.count)
  }
}

proof fn transitive_by_levels(
  nesting: Nesting,
  item: Item,
  middle: Item,
  outer: Item,
  levels: Int,
) {
  require nesting.leads_out(item, middle, levels), nesting.is_within(middle, outer)
  claim nesting.is_within(item, outer)

  one_level(nesting, item, outer)
  if levels > 0 and nesting.container_of(item) is some(container) {
    transitive_by_levels(nesting, container, middle, outer, levels - 1)
  }
}

// Giving `moved` a container that wasn't within it, or none, doesn't make a loop.
proof fn makes_no_loop(before: Nesting, after: Nesting, moved: Item) {
  require after.differs_only_at(before, moved)
  require if after.container_of(moved) is some(target) { not before.is_within(target, moved) }
  claim if before.has_no_loops() { after.has_no_loops() }

  prove every item: Item {
    if after.encloses(item, item) { before.encloses(item, item) }
  } by {
    if after.container_of(item) is some(container) {
      prove every levels: Levels {
        if after.leads_out(container, item, levels.count) {
          was_within(before, after, moved, container, item)
        }
      } by {
        was_within_by_levels(before, after, moved, container, item, levels.count)
      }

      if after.container_of(moved) is some(target) {
        one_level(before, item, moved)
        transitive(before, target, item, moved)
      }
    }
  }
}

// A way out either existed before the move, or goes through the moved item.
spec fn was_within(before: Nesting, after: Nesting, moved: Item, item: Item, outer: Item) -> Bool {
  before.is_within(item, outer)
    or (before.is_within(item, moved)
      and after.container_of(moved) is some(target)
      and before.is_within(target, outer))
}

proof fn was_within_by_levels(
  before: Nesting,
  after: Nesting,
  moved: Item,
  item: Item,
  outer: Item,
  levels: Int,
) {
  require after.differs_only_at(before, moved), after.leads_out(item, outer, levels)
  claim was_within(before, after, moved, item, outer)

  one_level(before, item, outer)
  if levels > 0 and after.container_of(item) is some(container) {
    was_within_by_levels(before, after, moved, container, outer, levels - 1)
  }
}

// Moving something that `item` isn't within leaves `item` within all that it was.
proof fn stays_within(before: Nesting, after: Nesting, moved: Item, item: Item) {
  require after.differs_only_at(before, moved), not before.is_within(item, moved)
  claim every outer: Item {
    if before.is_within(item, outer) { after.is_within(item, outer) }
  }

  prove every outer: Item {
    every levels: Levels {
      if before.leads_out(item, outer, levels.count) { after.is_within(item, outer) }
    }
  } by {
    stays_within_by_levels(before, after, moved, item, outer, levels.count)
  }
}

proof fn stays_within_by_levels(
  before: Nesting,
  after: Nesting,
  moved: Item,
  item: Item,
  outer: Item,
  levels: Int,
) {
  require after.differs_only_at(before, moved), not before.is_within(item, moved)
  require before.leads_out(item, outer, levels)
  claim after.is_within(item, outer)

  one_level(before, item, moved)
  if levels > 0 and before.container_of(item) is some(container) {
    stays_within_by_levels(before, after, moved, container, outer, levels - 1)
  }
}

// The order of the rows doesn't matter to their total.
proof fn same_total(one: SpecMap<Text, Item>, other: SpecMap<Text, Item>) {
  require every label: Text { one.get(label) == other.get(label) }
  claim total_of(one) == total_of(other)
  decreases one.size()

  if one.entry_list().first() is some(entry) {
    same_total(one.without(entry.key), other.without(entry.key))
  }
}
