// What a depot uploads. Each limit is part of a type, so it's checked once, where a scan is read.

const max_links = 16

// A depot chooses each scan's id, so that it can name a scan that the server hasn't seen yet.
pub type ScanId = Text where is_name(it)

// A parcel is "p:" and a name, and a container is "c:" and a name. Since the kind is part of the
// label, two scans can't disagree about it.
pub type Item = Text where (is_parcel(it) or is_container(it)) and is_name(it[2..])

// Whatever the depot has to tell consumers, such as the place and the time. It may be empty.
pub type Note = Text where it.size <= 256 and not it.chars.any(c => c.is_unsafe_to_print())

// An item that a scan touches, and the scan behind its previous event, unless this is its first.
pub data Link { item: Item, previous: ScanId? }

pub type Action = move | pack | unpack | lift

// The first link is the item that's moved, packed, unpacked or lifted. Unless it's moved, the
// second is the container that it enters or leaves. Any others only add predecessors.
pub data Scan { action: Action, links: List<Link>, note: Note } where suits(action, links)

pub data Upload { id: ScanId, scan: Scan }

// An operator's decision to stop waiting for a scan.
pub data WriteOff { id: ScanId, note: Note }

// The requests that can add to the feed.
pub type Submission = upload(Upload) | write_off(WriteOff)

pub fn suits(action: Action, links: [Link]) -> Bool {
  match action {
    :move => 1 <= links.size <= max_links
    :pack | :unpack | :lift => 2 <= links.size <= max_links and is_container(links[1].item)
  }
}

pub fn Scan.item(self) -> Item { @links[0].item }

pub fn Scan.container(self) -> Item {
  require @action is not :move

  @links[1].item
}

// Whether `id` is one of the scan's predecessors.
pub spec fn Scan.names(self, id: ScanId) -> Bool {
  any link in @links { link.previous == some(id) }
}

pub spec fn Scan.moves_container(self) -> Bool { @action is :move and is_container(@links[0].item) }

// Whether the scan packs, unpacks or lifts `item`.
pub spec fn Scan.handles(self, item: Item) -> Bool {
  @action is not :move and @links[0].item == item
}

// The container that a scan leaves the item that it handles in. `outer` is what directly held the
// scan's own container just before.
pub spec fn Scan.destination(self, outer: Item?) -> Item? {
  match @action {
    :pack => @links[1].item
    :lift => outer
    :move | :unpack => none
  }
}

pub fn is_parcel(label: Str) -> Bool { label.starts_with("p:") }

pub fn is_container(label: Str) -> Bool { label.starts_with("c:") }

pub fn is_name(text: Str) -> Bool {
  1 <= text.size <= 64
    and text[0] != '-'
    and text.bytes.all(c => c is 'a'..='z' | 'A'..='Z' | '0'..='9' | '-' | '_' | '.')
}
