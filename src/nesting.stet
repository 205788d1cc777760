// What is inside what, as of the end of the feed.
part proofs/nesting

import server/store
import ./scan { Item }

// How a scan would put a container inside itself.
pub type Refusal = into_itself | into_own_contents

data NestingIndexes { container: store.Index<Item> }

NestingIndexes is store.Indexes<Item, Item> {
  fn add_keys(edit self, _item: Item, container: Item) { @container.add(container) }
}

pub type Nesting {
  // The container that each item is directly inside. An item that's in none has no row.
  containers: store.Table<Item, Item, store.InMemory, NestingIndexes> = store.Table(),
}

pub Nesting is store.Tables

pub fn Nesting.new() -> Nesting { Nesting {} }

// ## What the claims mean

pub spec fn Nesting.container_of(self, item: Item) -> Item? { @containers.row(item) }

// Whether going out by this many levels from `item` leads to `outer`.
spec fn Nesting.leads_out(self, item: Item, outer: Item, levels: Int) -> Bool {
  if levels <= 0 { return item == outer }
  @container_of(item) is some(container) and @leads_out(container, outer, levels - 1)
}

spec data Levels { count: Int }

// Whether `item` is `outer` itself, or is inside it at any depth.
pub spec fn Nesting.is_within(self, item: Item, outer: Item) -> Bool {
  opaque
  any levels: Levels { @leads_out(item, outer, levels.count) }
}

pub spec fn Nesting.encloses(self, outer: Item, item: Item) -> Bool {
  @container_of(item) is some(container) and @is_within(container, outer)
}

pub spec fn Nesting.has_no_loops(self) -> Bool {
  every item: Item { not @encloses(item, item) }
}

pub spec fn Nesting.differs_only_at(self, before: Nesting, item: Item) -> Bool {
  every other: Item {
    other == item or @container_of(other) == before.container_of(other)
  }
}

// ## Packing

// Whether `item` is inside `container`, at any depth.
pub fn Nesting.is_inside(self, item: Item, container: Item) -> Bool {
  claim result == @encloses(container, item)

  var outer = @containers.get(item)
  while outer is some(found) {
    invariant @encloses(container, item) == (outer is some(next) and @is_within(next, container))

    proof one_level(self, found, container)
    if found == container { return true }
    outer = @containers.get(found)
  }

  false
}

// Puts `item` into `container`, which takes it out of any other, or returns why it can't.
pub fn Nesting.pack(edit self, item: Item, container: Item) -> Refusal? {
  claim (result is not none) == (container == item or (old self).encloses(item, container))
  claim if result is not none { identical(self, old self) }
  claim if result is none {
    @container_of(item) == some(container) and @differs_only_at(old self, item)
  }

  claim if (old self).has_no_loops() { @has_no_loops() }

  proof one_level(self, container, item)
  if container == item { return :into_itself }
  if @is_inside(container, item) { return :into_own_contents }
  @containers.put(item, container)
  proof makes_no_loop(old self, self, item)
  none
}

// Leaves `item` in no container. It keeps its own contents.
pub fn Nesting.unpack(edit self, item: Item) {
  claim @container_of(item) is none and @differs_only_at(old self, item)
  claim if (old self).has_no_loops() { @has_no_loops() }

  @containers.remove(item)
  proof makes_no_loop(old self, self, item)
}

pub fn Nesting.directly_inside(self, container: Item) -> List<Item> {
  @containers.all_with_key(it => it.container, container).keys()
}

// Takes one step of a depth-first walk through all that's inside `root`, which begins with
// `reached` at the root. A walk's whole state is one item, so it's cheap to save and to resume.
pub fn Nesting.next_inside(self, root: Item, reached: Item) -> Item? {
  if @next_child(reached, none) is some(child) { return child }

  var finished = reached
  while finished != root {
    container = @containers.get(finished) else panic("a walk stays inside its root")
    if @next_child(container, finished) is some(sibling) { return sibling }
    finished = container
  }

  none
}

// The first item that's directly inside `container` and sorts after `previous`.
fn Nesting.next_child(self, container: Item, previous: Item?) -> Item? {
  @containers.all_with_key(it => it.container, container).after(previous).limit(1).keys().first()
}
