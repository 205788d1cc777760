// Lemmas about the order of a depth-first walk, which takes a container's contents by their labels.
part of nesting

spec fn Nesting.is_ahead(self, reached: Item, item: Item) -> Bool {
  @encloses(reached, item) or @is_in_later_branch(reached, item)
}

spec fn Nesting.is_in_later_branch(self, reached: Item, item: Item) -> Bool {
  opaque
  any branch: Item {
    @is_within(reached, branch) and @is_in_later_sibling(branch, item)
  }
}

spec fn Nesting.is_in_later_sibling(self, branch: Item, item: Item) -> Bool {
  opaque
  any later: Item {
    @are_siblings(branch, later) and branch < later and @is_within(item, later)
  }
}

spec fn Nesting.are_siblings(self, one: Item, other: Item) -> Bool {
  @container_of(one) is not none and @container_of(one) == @container_of(other)
}

// A walk starts at its root, with nothing visited.
pub proof fn walk_begins(nesting: Nesting, root: Item) {
  claim nesting.is_within(root, root)
  claim every item: Item { not nesting.has_visited(root, root, item) }
}

// ## The steps of a walk

proof fn step_down(nesting: Nesting, container: Item, first: Item) {
  require nesting.container_of(first) == some(container)
  require every item: Item {
    if nesting.container_of(item) == some(container) { first <= item }
  }

  claim every item: Item {
    nesting.is_ahead(container, item) == (item == first or nesting.is_ahead(first, item))
  } by {
    one_level(nesting, item, first)
    later_branch_one_level(nesting, first, item)
    through_a_child(nesting, item, container)
  }
}

proof fn nothing_below(nesting: Nesting, leaf: Item) {
  require every item: Item { nesting.container_of(item) != some(leaf) }
  claim every item: Item { not nesting.encloses(leaf, item) } by {
    through_a_child(nesting, item, leaf)
  }
}

proof fn step_across(nesting: Nesting, container: Item, last: Item, next: Item) {
  require nesting.container_of(last) == some(container),
    nesting.container_of(next) == some(container)
  require last < next
  require every item: Item {
    if nesting.container_of(item) == some(container) and last < item { next <= item }
  }

  claim every item: Item {
    nesting.is_in_later_branch(last, item) == (item == next or nesting.is_ahead(next, item))
  } by {
    one_level(nesting, item, next)
    later_branch_one_level(nesting, last, item)
    later_branch_one_level(nesting, next, item)
  }
}

proof fn step_up(nesting: Nesting, container: Item, last: Item) {
  require nesting.container_of(last) == some(container)
  require every item: Item {
    not (nesting.container_of(item) == some(container) and last < item)
  }

  claim every item: Item {
    nesting.is_in_later_branch(last, item) == nesting.is_in_later_branch(container, item)
  } by {
    later_branch_one_level(nesting, last, item)
  }
}

proof fn visits_one_more(nesting: Nesting, root: Item, reached: Item, next: Item) {
  require nesting.has_no_loops(), nesting.encloses(root, next)
  require every item: Item {
    nesting.is_ahead(reached, item) == (item == next or nesting.is_ahead(next, item))
  }

  claim nesting.is_within(next, root) and not nesting.has_visited(root, reached, next)
  claim every item: Item {
    nesting.has_visited(root, next, item)
      == (item == next or nesting.has_visited(root, reached, item))
  }

  one_level(nesting, next, root)
  not_later_if_within(nesting, next, next)
}

// A step that visits one more item leaves fewer to visit.
pub proof fn leaves_fewer(nesting: Nesting, root: Item, reached: Item, next: Item) {
  claim if not nesting.has_visited(root, reached, next)
      and (every item: Item {
        nesting.has_visited(root, next, item)
          == (item == next or nesting.has_visited(root, reached, item))
      }) {
    nesting.count_unvisited(root, next) < nesting.count_unvisited(root, reached)
  }
}

proof fn nothing_later_within(nesting: Nesting, root: Item) {
  require nesting.has_no_loops()
  claim every item: Item {
    if nesting.encloses(root, item) { not nesting.is_in_later_branch(root, item) }
  } by {
    one_level(nesting, item, root)
    not_later_if_within(nesting, root, item)
  }
}

// ## Branches

proof fn later_branch_one_level(nesting: Nesting, reached: Item, item: Item) {
  claim nesting.is_in_later_branch(reached, item)
    == (nesting.is_in_later_sibling(reached, item)
      or (nesting.container_of(reached) is some(container)
        and nesting.is_in_later_branch(container, item)))

  prove every branch: Item {
    nesting.is_within(reached, branch) == (reached == branch or nesting.encloses(branch, reached))
  } by {
    one_level(nesting, reached, branch)
  }
}

proof fn not_later_if_within(nesting: Nesting, reached: Item, item: Item) {
  require nesting.has_no_loops(), nesting.is_within(item, reached)
  claim not nesting.is_in_later_branch(reached, item)

  prove every branch: Item {
    if nesting.is_within(reached, branch) { not nesting.is_in_later_sibling(branch, item) }
  } by {
    transitive(nesting, item, reached, branch)
    prove every later: Item {
      if nesting.are_siblings(branch, later) and nesting.is_within(item, later) { branch == later }
    } by {
      one_way_out(nesting, item, branch, later)
    }
  }
}

// Of two containers around one item, one is within the other.
proof fn one_way_out(nesting: Nesting, item: Item, one: Item, other: Item) {
  require nesting.is_within(item, one), nesting.is_within(item, other)
  claim nesting.is_within(one, other) or nesting.is_within(other, one)

  prove every levels: Levels {
    if nesting.leads_out(item, one, levels.count) {
      nesting.is_within(one, other) or nesting.is_within(other, one)
    }
  } by {
    one_way_out_by_levels(nesting, item, one, other, levels.count)
  }
}

proof fn one_way_out_by_levels(nesting: Nesting, item: Item, one: Item, other: Item, levels: Int) {
  require nesting.leads_out(item, one, levels), nesting.is_within(item, other)
  claim nesting.is_within(one, other) or nesting.is_within(other, one)

  if levels > 0 and item != other and nesting.container_of(item) is some(container) {
    one_way_out_by_levels(nesting, container, one, other, levels - 1)
  }
}

spec fn Nesting.is_within_a_child(self, item: Item, outer: Item) -> Bool {
  any child: Item {
    @container_of(child) == some(outer) and @is_within(item, child)
  }
}

proof fn through_a_child(nesting: Nesting, item: Item, outer: Item) {
  claim nesting.encloses(outer, item) == nesting.is_within_a_child(item, outer)

  if nesting.container_of(item) is some(container) {
    prove every levels: Levels {
      if nesting.leads_out(container, outer, levels.count) {
        nesting.is_within_a_child(item, outer)
      }
    } by {
      through_a_child_by_levels(nesting, item, container, outer, levels.count)
    }
  }

  prove every child: Item {
    if nesting.container_of(child) == some(outer) and nesting.is_within(item, child) {
      nesting.encloses(outer, item)
    }
  } by {
    one_level(nesting, child, outer)
    if nesting.container_of(item) is some(container) {
      transitive(nesting, container, child, outer)
    }
  }
}

proof fn through_a_child_by_levels(
  nesting: Nesting,
  item: Item,
  container: Item,
  outer: Item,
  levels: Int,
) {
  require nesting.container_of(item) == some(container), nesting.leads_out(container, outer, levels)
  claim nesting.is_within_a_child(item, outer)

  one_level(nesting, item, item)
  if levels > 0 and nesting.container_of(container) is some(next) {
    through_a_child_by_levels(nesting, container, next, outer, levels - 1)
  }
}
