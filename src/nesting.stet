// What is inside what, as of the end of the feed.
import server/store
import ./scan { Item }

// How a scan would put a container inside itself.
pub type Refusal = into_itself | into_own_contents

data NestingIndexes { container: store.Index<Item> }

NestingIndexes is store.Indexes<Item, Item> {
  fn add_keys(edit self, _item: Item, container: Item) { @container.add(container) }
}

pub type Nesting {
  // The container that each item is directly inside. An item that's in none has no row.
  containers: store.Table<Item, Item, store.InMemory, NestingIndexes> = store.Table(),
}

pub Nesting is store.Tables

pub fn Nesting.new() -> Nesting { Nesting {} }

// Whether `item` is inside `container`, at any depth.
pub fn Nesting.is_inside(self, item: Item, container: Item) -> Bool {
  var outer = @containers.get(item)
  while outer is some(found) {
    if found == container { return true }
    outer = @containers.get(found)
  }

  false
}

// Puts `item` into `container`, which takes it out of any other, or returns why it can't.
pub fn Nesting.pack(edit self, item: Item, container: Item) -> Refusal? {
  if container == item { return :into_itself }
  if @is_inside(container, item) { return :into_own_contents }
  @containers.put(item, container)
  none
}

// Leaves `item` in no container. It keeps its own contents.
pub fn Nesting.unpack(edit self, item: Item) { @containers.remove(item) }

pub fn Nesting.directly_inside(self, container: Item) -> List<Item> {
  @containers.all_with_key(it => it.container, container).keys()
}

// Takes one step of a depth-first walk through all that's inside `root`, which begins with
// `reached` at the root. A walk's whole state is one item, so it's cheap to save and to resume.
pub fn Nesting.next_inside(self, root: Item, reached: Item) -> Item? {
  if @next_child(reached, none) is some(child) { return child }

  var finished = reached
  while finished != root {
    container = @containers.get(finished) else panic("a walk stays inside its root")
    if @next_child(container, finished) is some(sibling) { return sibling }
    finished = container
  }

  none
}

// The first item that's directly inside `container` and sorts after `previous`.
fn Nesting.next_child(self, container: Item, previous: Item?) -> Item? {
  @containers.all_with_key(it => it.container, container).after(previous).limit(1).keys().first()
}
