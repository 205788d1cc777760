// Ranks the scans that hold back others by the number of parcels that are stuck behind each.
part proofs/blockers

import graph { Components, Graph }
import ./backlog { Backlog, Pending }
import ./nesting { Nesting }
import ./parcel_spans
import ./reach
import ./scan { Item, ScanId }

pub type Cause =
  | missing   // It's named as a predecessor, but hasn't arrived.
  | aside     // It has been set aside.
  | circular  // It waits for itself, perhaps through other scans. One is listed for each such loop.

pub data Blocker { id: ScanId, cause: Cause, parcels: Size }

// Why this id is a blocker, leaving aside loops of scans.
pub spec fn cause_in(backlog: Backlog, id: ScanId) -> Cause? {
  if backlog.aside_reason(id) is not none { return :aside }
  if backlog.scan(id) is none and backlog.is_awaited(id) and not backlog.is_released(id) {
    :missing
  } else {
    none
  }
}

// Whether the counts go down, with equal ones in the order of their ids, and no id comes twice.
pub spec fn is_ranked(found: [Blocker], limit: Int) -> Bool {
  found.size <= limit and found.all_distinct(blocker => blocker.id) and every i in 1..found.size {
    found[i - 1].parcels > found[i].parcels
      or (found[i - 1].parcels == found[i].parcels and found[i - 1].id <= found[i].id)
  }
}

// Returns the `limit` blockers that hold back the most parcels, starting with the worst.
pub fn worst(backlog: Backlog, nesting: Nesting, limit: Size) -> List<Blocker> {
  claim is_ranked(result, limit)
  claim every blocker in result {
    blocker.cause == (cause_in(backlog, blocker.id) else :circular)
  }

  claim result.size == limit or every id: ScanId {
    cause_in(backlog, id) is none or any blocker in result { blocker.id == id }
  }

  var effects = Effects(backlog)
  edges = effects.take_graph()
  components = edges.strongly_connected_components()
  effects.add_loops(edges, components)
  spans = parcel_spans.of_nodes(effects.names, nesting)

  scores = reach.top_sources(edges, components, effects.causes.keys(), spans, limit)
  proof lists_sources(scores, effects.causes, limit)
  found = scores.map(score => effects.blocker(score))
  found.sorted_by(blocker => (-blocker.parcels, blocker.id[..]))
}

// A graph of what holds back what. A scan leads to the scans that await it and to the items that it
// names. An id can't be an item's label, as it has no colon.
type Effects {
  names: Set<Text> = Set(),  // A node's number is its position here.
  edges: List<(Int, Int)> = [],
  causes: Map<Size, Cause> = Map(),
}
  claim every node, _ in @causes { node < @names.size }

fn Effects.new(backlog: Backlog) -> Effects {
  claim every id: ScanId { result.cause_of(id) == cause_in(backlog, id) }

  released = backlog.released_ids()
  var effects = Effects {}
  for row in backlog.pending.all() {
    invariant effects.is_true_of(backlog)
    invariant every id: ScanId {
      if backlog.pending.row(id) is some(pending) and _rest.rows_left().get(id) is none {
        effects.covers(id, pending, released)
      }
    }

    effects.add_scan(row.key(), row.value(), backlog, released)
  }

  effects
}

fn Effects.add_scan(
  edit self,
  id: ScanId,
  pending: Pending,
  backlog: Backlog,
  released: Set<ScanId>,
) {
  proved require @is_true_of(backlog), backlog.pending.row(id) == some(pending)
  proved require every other: ScanId { released.has(other) == backlog.is_released(other) }
  claim @is_true_of(backlog) and @extends(old self) and @covers(id, pending, released)

  // To save memory, a scan that awaits one id and holds back no other scan shares that id's node.
  node = match pending.obstacle {
    :awaits([only]) if not released.has(only) and not backlog.has_waiter(id) =>
      @predecessor_node(only, backlog)
    else => @scan_node(id, pending, backlog, released)
  }

  for link in pending.scan.links {
    invariant @is_true_of(backlog) and @extends(old self) and @covers(id, pending, released)

    @edges.push((node, @item_node(link.item)))
  }
}

fn Effects.scan_node(
  edit self,
  id: ScanId,
  pending: Pending,
  backlog: Backlog,
  released: Set<ScanId>,
) -> Size {
  proved require @is_true_of(backlog), backlog.pending.row(id) == some(pending)
  proved require every other: ScanId { released.has(other) == backlog.is_released(other) }
  claim @is_true_of(backlog) and @extends(old self) and @covers(id, pending, released)

  node = @node(id)
  match pending.obstacle {
    :aside(_) => @causes[node] = :aside
    :awaits(predecessors) => for at, other in predecessors {
      invariant @is_true_of(backlog) and @extends(old self)
      invariant every seen in predecessors[..at] { released.has(seen) or @names.has(seen) }

      if not released.has(other) { @edges.push((@predecessor_node(other, backlog), node)) }
    }
  }

  node
}

fn Effects.predecessor_node(edit self, id: ScanId, backlog: Backlog) -> Size {
  is_missing = not @names.has(id) and not backlog.pending.has(id)
  node = @node(id)
  if is_missing { @causes[node] = :missing }
  node
}

fn Effects.item_node(edit self, item: Item) -> Size {
  claim every id: ScanId {
    @names.position(id) == (old @names).position(id) and @cause_of(id) == (old self).cause_of(id)
  }

  prove every id: ScanId { id != item }  // A label has a colon, and an id can't.
  @node(item)
}

// This frees the list of edges, which takes more memory than the graph.
fn Effects.take_graph(edit self) -> Graph {
  Graph.from_edges(@names.size, replace(edit @edges, [])) else panic("each node has a name")
}

fn Effects.node(edit self, name: Str) -> Size {
  claim @names.position(name) == some(result) and identical(@causes, old @causes)
  claim every other: Text {
    other == name or @names.position(other) == (old @names).position(other)
  }

  claim every id: ScanId { @cause_of(id) == (old self).cause_of(id) }

  if @names.position(name) is some(known) { return known }
  @names.add(name)
  @names.size - 1
}

// Gives a cause to the scan with the first id in each loop.
fn Effects.add_loops(edit self, edges: Graph, components: Components) {
  claim every id: ScanId {
    (@cause_of(id) else :circular) == ((old self).cause_of(id) else :circular)
  }

  claim @extends(old self)

  for component in 0..components.count {
    first = components.members(component).min_by(node => @names.key_at(node)[..])
      else panic("a component isn't empty")
    if edges.is_on_cycle(components, first) { _ = @causes.get_or_insert(first, :circular) }
  }
}

fn Effects.blocker(self, score: reach.Score) -> Blocker {
  claim @names.position(result.id) == some(score.source)
    and @cause_of(result.id) == some(result.cause)

  Blocker {
    id: ScanId(@names.key_at(score.source)),
    cause: @causes.get(score.source) else panic("each source has a cause"),
    parcels: score.targets,
  }
}
