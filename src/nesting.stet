// What is inside what, as of the end of the feed.
part proofs/nesting, proofs/walk

import server/store
import ./room { Allowance, item_bytes }
import ./scan { Item, Scan }

// Why a scan is set aside: how it would put a container inside itself.
pub type AsideReason = into_itself | into_own_contents

data NestingIndexes { container: store.Index<Item> }

NestingIndexes is store.Indexes<Text, Item> {
  fn add_keys(edit self, _item: Text, container: Item) { @container.add(container) }
}

pub type Nesting {
  // The container that each item is directly inside. An item that's in none has no row. The keys
  // are Items, but the prover only knows the order of a range if their type is a plain Text.
  containers: store.Table<Text, Item, store.InMemory, NestingIndexes> = store.Table(),

  // The running total of `item_bytes`, which room.stet explains.
  bytes: Int? = none,
}

pub Nesting is store.Tables

pub fn Nesting.new() -> Nesting { Nesting {} }

// ## What the claims mean

pub spec fn Nesting.container_of(self, item: Item) -> Item? { @containers.row(item) }

spec fn total_of(rows: SpecMap<Text, Item>) -> Int {
  rows.entry_list().sum(entry => item_bytes(entry.key, entry.value))
}

pub spec fn Nesting.total_bytes(self) -> Int {
  opaque
  total_of(@containers.contents())
}

pub spec fn Nesting.bytes_of(self, item: Item) -> Int {
  if @container_of(item) is some(container) { item_bytes(item, container) } else { 0 }
}

// Whether the total has followed a change to what holds this item.
pub spec fn Nesting.accounts_for(self, before: Nesting, item: Item) -> Bool {
  @total_bytes() == before.total_bytes() - before.bytes_of(item) + @bytes_of(item)
    and if before.has_right_total() { @has_right_total() }
}

pub spec fn Nesting.has_right_total(self) -> Bool { @bytes is none or @bytes == @total_bytes() }

pub spec fn Nesting.has_room_for(self, scan: Scan, limit: Int) -> Bool {
  scan.action is :move | :unpack
    or @total_bytes() + item_bytes(scan.item(), scan.container()) <= limit
}

// Whether going out by this many levels from `item` leads to `outer`.
spec fn Nesting.leads_out(self, item: Item, outer: Item, levels: Int) -> Bool {
  if levels <= 0 { return item == outer }
  @container_of(item) is some(container) and @leads_out(container, outer, levels - 1)
}

spec data Levels { count: Int }

// Whether `item` is `outer` itself, or is inside it at any depth.
pub spec fn Nesting.is_within(self, item: Item, outer: Item) -> Bool {
  opaque
  any levels: Levels { @leads_out(item, outer, levels.count) }
}

pub spec fn Nesting.encloses(self, outer: Item, item: Item) -> Bool {
  @container_of(item) is some(container) and @is_within(container, outer)
}

pub spec fn Nesting.has_no_loops(self) -> Bool {
  every item: Item { not @encloses(item, item) }
}

pub spec fn Nesting.differs_only_at(self, before: Nesting, item: Item) -> Bool {
  every other: Item {
    other == item or @container_of(other) == before.container_of(other)
  }
}

pub spec fn Nesting.has_same_contents(self, before: Nesting) -> Bool {
  @total_bytes() == before.total_bytes() and every item: Item {
    @container_of(item) == before.container_of(item)
      and every outer: Item { @is_within(item, outer) == before.is_within(item, outer) }
  }
}

// Whether a walk from `root` that has got to `reached` has come to `item`.
pub spec fn Nesting.has_visited(self, root: Item, reached: Item, item: Item) -> Bool {
  opaque
  @encloses(root, item) and not @is_ahead(reached, item)
}

pub spec fn Nesting.count_unvisited(self, root: Item, reached: Item) -> Int {
  @containers.entries().count(((label, _)) => @is_unvisited(root, reached, label))
}

spec fn Nesting.is_unvisited(self, root: Item, reached: Item, label: Text) -> Bool {
  any item: Item { item == label and not @has_visited(root, reached, item) }
}

// ## Room

// Whether the scan packs or lifts an item, and there's no room for one more like it.
pub fn Nesting.would_overfill(self, scan: Scan, allowance: Allowance) -> Bool {
  claim if @has_right_total() {
    result == (allowance.contents is some(limit) and not @has_room_for(scan, limit))
  }

  scan.action is :pack | :lift
    and allowance.contents is some(limit)
    and @used_bytes() + item_bytes(scan.item(), scan.container()) > limit
}

pub fn Nesting.used_bytes(self) -> Int {
  claim if @has_right_total() { result == @total_bytes() }

  if @bytes is some(known) { return known }
  var total = 0
  spec var left = @containers.contents()
  for row in @containers.all() {
    invariant every label: Text { identical(left.get(label), _rest.rows_left().get(label)) }
    invariant total + total_of(left) == @total_bytes()

    total += item_bytes(row.key(), row.value())
    spec left = left.without(row.key())
  }

  total
}

pub fn Nesting.save_total(edit self) {
  claim if (old self).has_right_total() { @has_right_total() }
  claim @has_same_contents(old self)

  if @bytes is none { @bytes = @used_bytes() }
}

fn Nesting.bytes_without(self, item: Item) -> Int {
  @used_bytes() - (@containers.get(item).map(container => item_bytes(item, container)) else 0)
}

// ## Packing

fn Nesting.set_container(edit self, item: Item, container: Item?) {
  claim @container_of(item) == container and @differs_only_at(old self, item)
  claim @accounts_for(old self, item)

  others = @bytes_without(item)
  if container is some(label) {
    @containers.put(item, label)
    @bytes = others + item_bytes(item, label)
  } else {
    @containers.remove(item)
    @bytes = others
  }

  proof same_total((old @containers).contents().without(item), @containers.contents().without(item))
}

// Whether `item` is inside `container`, at any depth.
pub fn Nesting.is_inside(self, item: Item, container: Item) -> Bool {
  claim result == @encloses(container, item)

  // This spares a parcel or an empty bag the climb, however deep it's packed.
  if @first_child(container) is none {
    proof nothing_below(self, container)
    return false
  }

  var outer = @containers.get(item)
  while outer is some(found) {
    invariant @encloses(container, item) == (outer is some(next) and @is_within(next, container))

    proof one_level(self, found, container)
    if found == container { return true }
    outer = @containers.get(found)
  }

  false
}

// Why `item` can't be put into `container`, if it can't.
pub fn Nesting.reason_not_to_pack(self, item: Item, container: Item) -> AsideReason? {
  claim (result is not none) == (container == item or @encloses(item, container))
  claim (result is some(:into_itself)) == (container == item)

  if container == item { return :into_itself }
  if @is_inside(container, item) { :into_own_contents } else { none }
}

// Why `item` can't be lifted out of `container`, if it can't.
pub fn Nesting.reason_not_to_lift(self, item: Item, container: Item) -> AsideReason? {
  claim (result is not none) == @encloses(item, container)
  claim (result is some(:into_itself)) == (@container_of(container) == some(item))

  outer = try @containers.get(container)
  proof one_level(self, outer, item)
  @reason_not_to_pack(item, outer)
}

// Puts `item` into `container`, which takes it out of any other.
pub fn Nesting.pack(edit self, item: Item, container: Item) {
  proved require container != item, not @encloses(item, container)
  claim @container_of(item) == some(container) and @differs_only_at(old self, item)
  claim if (old self).has_no_loops() { @has_no_loops() }
  claim @accounts_for(old self, item)

  @set_container(item, container)
  proof makes_no_loop(old self, self, item)
}

// Leaves `item` in no container. It keeps its own contents.
pub fn Nesting.unpack(edit self, item: Item) {
  claim @container_of(item) is none and @differs_only_at(old self, item)
  claim if (old self).has_no_loops() { @has_no_loops() }
  claim @accounts_for(old self, item)

  @set_container(item, none)
  proof makes_no_loop(old self, self, item)
}

// Puts `item` into whatever directly holds `container`, or leaves it in none if nothing does.
pub fn Nesting.lift(edit self, item: Item, container: Item) {
  proved require not @encloses(item, container)
  claim @container_of(item) == (old self).container_of(container)
    and @differs_only_at(old self, item)
  claim if (old self).has_no_loops() { @has_no_loops() }
  claim @accounts_for(old self, item)

  // A parcel never drops off a truck or a ship that its bag is on.
  claim every around: Item {
    if (old self).encloses(around, container) { @encloses(around, item) }
  }

  outer = @containers.get(container) else return @unpack(item)
  proof one_level(self, outer, item)
  @pack(item, outer)
  proof stays_within(old self, self, item, outer)
}

// ## Contents

// Calls `should_enter` with the label of each item that's directly inside `root`, or directly
// inside an item for which it returned true. Its memory doesn't grow with the width or the depth.
pub fn Nesting.search(self, root: Item, should_enter: fn(Str) -> Bool) {
  var container = copy root, last: Text? = none
  loop {
    rest = @containers.all_with_key(it => it.container, container).after(last)
    if rest.first_where(row => should_enter(row.key())) is some(inner) {
      container = Item(inner.key())
      last = none
    } else if container == root {
      return
    } else {
      last = container
      container = @containers.get(container) else panic("a search stays inside its root")
    }
  }
}

// Takes one step of a depth-first walk through all that's inside `root`, which begins with
// `reached` at the root. A walk's whole state is one item, so it's cheap to save and to resume.
pub fn Nesting.next_inside(self, root: Item, reached: Item) -> Item? {
  spec is_on_course = @has_no_loops() and @is_within(reached, root)

  // It visits just one more item, and ends only when it has visited them all.
  claim if is_on_course and result is some(next) {
    @is_within(next, root) and not @has_visited(root, reached, next) and every item: Item {
      @has_visited(root, next, item) == (item == next or @has_visited(root, reached, item))
    }
  }

  claim if is_on_course and result is none {
    every item: Item { @has_visited(root, reached, item) == @encloses(root, item) }
  }

  if @first_child(reached) is some(child) {
    proof step_down(self, reached, child)
    proof if is_on_course { visits_one_more(self, root, reached, child) }
    return child
  }

  proof nothing_below(self, reached)
  var finished = reached
  while finished != root {
    invariant if is_on_course { @is_within(finished, root) }
    invariant every item: Item {
      @is_ahead(reached, item) == @is_in_later_branch(finished, item)
    }

    proof one_level(self, finished, root)
    spec last = finished

    container = @containers.get(finished) else panic("a walk stays inside its root")
    if @next_sibling(container, finished) is some(sibling) {
      proof step_across(self, container, last, sibling)
      proof if is_on_course { visits_one_more(self, root, reached, sibling) }
      return sibling
    }

    proof step_up(self, container, last)
    finished = container
  }

  proof if is_on_course { nothing_later_within(self, root) }
  none
}

fn Nesting.first_child(self, container: Item) -> Item? {
  claim if result is some(first) { @container_of(first) == some(container) }
  claim every item: Item {
    if @container_of(item) == some(container) { result is some(first) and first <= item }
  }

  Item(try @containers.all_with_key(it => it.container, container).limit(1).keys().first())
}

fn Nesting.next_sibling(self, container: Item, last: Item) -> Item? {
  claim if result is some(next) { @container_of(next) == some(container) and last < next }
  claim every item: Item {
    if @container_of(item) == some(container) and last < item {
      result is some(next) and next <= item
    }
  }

  Item(
    try @containers.all_with_key(it => it.container, container).after(last).limit(1).keys().first()
  )
}
