// Ranks the scans that hold back others by the number of parcels that are stuck behind each.
import graph { Components, Graph }
import ./backlog { Backlog }
import ./nesting { Nesting }
import ./reach
import ./scan { Item, ScanId, is_container, is_parcel }

pub type Cause =
  | missing   // It's named as a predecessor, but hasn't arrived.
  | aside     // It has been set aside.
  | circular  // It waits for itself, perhaps through other scans. One is listed for each such loop.

pub data Blocker { id: Text, cause: Cause, parcels: Size }

// Returns the `limit` blockers that hold back the most parcels, starting with the worst.
pub fn worst(backlog: Backlog, nesting: Nesting, limit: Size) -> List<Blocker> {
  effects = Effects(backlog, nesting)
  edges = Graph.from_edges(effects.names.size, effects.edges) else panic("each node has a name")
  components = edges.strongly_connected_components()
  causes = effects.causes + loops(effects.names, edges, components).map(node => (node, :circular))
  cause_of = Map.of_pairs(causes)
  is_target = effects.names.map(name => is_parcel(name))

  found = reach.top_sources(edges, components, cause_of.keys(), is_target, limit)
    .map(score => Blocker {
      id: effects.names.key_at(score.source),
      cause: cause_of.get(score.source) else panic("each source has a cause"),
      parcels: score.targets,
    })

  found.sorted_by(blocker => (-blocker.parcels, blocker.id[..]))
}

// A graph of what holds back what. A scan leads to the scans that await it and to the items that it
// names, and a container leads to its contents. An id can't be an item's label, as it has no colon.
type Effects {
  names: Set<Text> = Set(),  // A node's number is its position here.
  edges: List<(Int, Int)> = [],
  causes: List<(Size, Cause)> = [],
}

fn Effects.new(backlog: Backlog, nesting: Nesting) -> Effects {
  var effects = Effects {}
  effects.add_scans(backlog)
  effects.add_contents(nesting)
  effects
}

fn Effects.add_scans(edit self, backlog: Backlog) {
  // These have been delivered, though the queue hasn't yet got to all of the scans that await them.
  released = Set.of(backlog.releases.all().values())

  for row in backlog.held.all() {
    held = row.value()
    node = @node(row.key())
    for link in held.scan.links { @edges.push((node, @node(link.item))) }

    match held.obstacle {
      :refused(_) => @causes.push((node, :aside))
      :awaits(predecessors) => for id in predecessors {
        if released.has(id) { continue }
        if not @names.has(id) and not backlog.held.has(id) { @causes.push((@node(id), :missing)) }
        @edges.push((@node(id), node))
      }
    }
  }
}

// The contents get nodes at the end, so this loop comes to them too.
fn Effects.add_contents(edit self, nesting: Nesting) {
  var node = 0
  while node < @names.size {
    if is_container(@names.key_at(node)) {
      // allow(slow-guard): a label is short.
      container = Item(@names.key_at(node))
      for item in nesting.directly_inside(container) { @edges.push((node, @node(item))) }
    }

    node += 1
  }
}

fn Effects.node(edit self, name: Str) -> Size {
  if @names.position(name) is some(known) { return known }
  @names.add(name)
  @names.size - 1
}

// The scan with the first id in each loop. Containers are never in one.
fn loops(names: Set<Text>, edges: Graph, components: Components) -> List<Size> {
  var firsts = List<Size>()
  for component in 0..components.count {
    first = components.members(component).min_by(node => names.key_at(node)[..])
      else panic("a component isn't empty")
    if edges.is_on_cycle(components, first) { firsts.push(first) }
  }

  firsts
}
