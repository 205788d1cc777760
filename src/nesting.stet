// What is inside what, as of the end of the feed.
import server/store
import ./scan { Item }

// How a scan would put a container inside itself.
pub type Refusal = into_itself | into_own_contents

pub type Nesting {
  // The container that each item is directly inside. An item that's in none has no row.
  containers: store.Table<Item, Item> = store.Table(),
}

pub Nesting is store.Tables

pub fn Nesting.new() -> Nesting { Nesting {} }

// Whether `item` is inside `container`, at any depth.
pub fn Nesting.is_inside(self, item: Item, container: Item) -> Bool {
  var outer = @containers.get(item)
  while outer is some(found) {
    if found == container { return true }
    outer = @containers.get(found)
  }

  false
}

// Puts `item` into `container`, which takes it out of any other, or returns why it can't.
pub fn Nesting.pack(edit self, item: Item, container: Item) -> Refusal? {
  if container == item { return :into_itself }
  if @is_inside(container, item) { return :into_own_contents }
  @containers.put(item, container)
  none
}

// Leaves `item` in no container. It keeps its own contents.
pub fn Nesting.unpack(edit self, item: Item) { @containers.remove(item) }
