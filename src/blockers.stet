// Ranks the scans that hold back others by the number of parcels that are stuck behind each.
part proofs/blockers

import graph { Components, Graph }
import ./backlog { Backlog, Obstacle, Pending }
import ./nesting { Nesting }
import ./parcel_spans
import ./reach
import ./scan { Item, ScanId }

pub type Cause =
  | missing   // It's named as a predecessor, but hasn't arrived.
  | aside     // It has been set aside.
  | circular  // It waits for itself, perhaps through other scans. One is listed for each such loop.

pub data Blocker { id: ScanId, cause: Cause, parcels: Size }

// Why this id is a blocker, leaving aside loops of scans.
pub spec fn cause_in(backlog: Backlog, id: ScanId) -> Cause? {
  if backlog.aside_reason(id) is not none { return :aside }
  if backlog.scan(id) is none and backlog.is_awaited(id) and not backlog.is_released(id) {
    :missing
  } else {
    none
  }
}

// Whether the counts go down, with equal ones in the order of their ids, and no id comes twice.
pub spec fn is_ranked(found: [Blocker], limit: Int) -> Bool {
  found.size <= limit and found.all_distinct(blocker => blocker.id) and every i in 1..found.size {
    found[i - 1].parcels > found[i].parcels
      or (found[i - 1].parcels == found[i].parcels and found[i - 1].id <= found[i].id)
  }
}

// Returns the `limit` blockers that hold back the most parcels, starting with the worst.
pub fn worst(backlog: Backlog, nesting: Nesting, limit: Size) -> List<Blocker> {
  claim is_ranked(result, limit)
  claim every blocker in result {
    blocker.cause == (cause_in(backlog, blocker.id) else :circular)
  }

  claim result.size == limit or every id: ScanId {
    cause_in(backlog, id) is none or any blocker in result { blocker.id == id }
  }

  WaitGraph { nodes, edges, components } = WaitGraph(backlog)
  spans = parcel_spans.of_nodes(nodes.names, nesting)

  scores = reach.top_sources(edges, components, nodes.causes.keys(), spans, limit)
  proof lists_sources(scores, nodes.causes, limit)
  found = scores.map(score => nodes.blocker(score))
  found.sorted_by(blocker => (-blocker.parcels, blocker.id[..]))
}

// ## The graph

// What holds back what. A scan leads to the scans that await it and to the items that it names.
type WaitGraph { nodes: Nodes, edges: Graph, components: Components }

fn WaitGraph.new(backlog: Backlog) -> WaitGraph {
  claim every id: ScanId {
    (result.nodes.cause_of(id) else :circular) == (cause_in(backlog, id) else :circular)
  }

  var builder = GraphBuilder { backlog, released: backlog.released_ids() }
  for row in backlog.pending.all() {
    invariant identical(builder.backlog, backlog) and builder.is_right()
    invariant every id: ScanId {
      if backlog.pending.row(id) is some(pending) and _rest.rows_left().get(id) is none {
        builder.covers(id, pending)
      }
    }

    builder.add_scan(row.key(), row.value())
  }

  prove every id: ScanId { builder.nodes.cause_of(id) == cause_in(backlog, id) }
  var (nodes, edges) = builder.finish()
  components = edges.strongly_connected_components()
  nodes.mark_loops(edges, components)
  WaitGraph { nodes, edges, components }
}

type GraphBuilder {
  backlog: read Backlog,
  released: Set<ScanId>,  // These are in the feed, so they hold back nothing.
  nodes: Nodes = Nodes {},
  edges: List<(Int, Int)> = [],
}

fn GraphBuilder.add_scan(edit self, id: ScanId, pending: Pending) {
  proved require @backlog.pending.row(id) == some(pending)
  claim @builds_on(old self) and @covers(id, pending)

  node = match pending.obstacle {
    :aside(_) => @nodes.add_blocker(id, :aside)

    // To save memory, a scan that awaits one id and holds back no other scan shares that id's node.
    :awaits([only]) if not @released.has(only) and not @backlog.has_waiter(id) =>
      @predecessor_node(only)
    :awaits(predecessors) => @waiter_node(id, predecessors)
  }

  for link in pending.scan.links {
    invariant @builds_on(old self) and @covers(id, pending)

    @edges.push((node, @nodes.add_item(link.item)))
  }
}

fn GraphBuilder.waiter_node(edit self, id: ScanId, predecessors: [ScanId]) -> Size {
  proved require @backlog.pending.row(id)?.obstacle is some(:awaits(ids)) and ids == predecessors
  claim @builds_on(old self) and @has_nodes_for(predecessors)

  node = @nodes.add(id)
  for at, other in predecessors {
    invariant @builds_on(old self) and @has_nodes_for(predecessors[..at])

    if not @released.has(other) { @edges.push((@predecessor_node(other), node)) }
  }

  node
}

fn GraphBuilder.predecessor_node(edit self, id: ScanId) -> Size {
  is_missing = not @nodes.names.has(id) and not @backlog.pending.has(id)
  if is_missing { @nodes.add_blocker(id, :missing) } else { @nodes.add(id) }
}

// This frees the list of edges, which takes more memory than the graph.
fn GraphBuilder.finish(take self) -> (Nodes, Graph) {
  edges = Graph.from_edges(@nodes.names.size, @edges) else panic("each node has a name")
  (take @nodes, edges)
}

// ## Its nodes

// The scans and items in the graph. An id can't be an item's label, as it has no colon.
type Nodes {
  names: Set<Text> = Set(),          // A node's number is its position here.
  causes: Map<Size, Cause> = Map(),  // the nodes that are blockers
}
  claim every node, _ in @causes { node < @names.size }

fn Nodes.add(edit self, name: Str) -> Size {
  claim @names.position(name) == some(result) and identical(@causes, old @causes)
  claim every other: Text {
    other == name or @names.position(other) == (old @names).position(other)
  }

  claim every id: ScanId { @cause_of(id) == (old self).cause_of(id) }

  if @names.position(name) is some(known) { return known }
  @names.add(name)
  @names.size - 1
}

fn Nodes.add_blocker(edit self, id: ScanId, cause: Cause) -> Size {
  node = @add(id)
  @causes[node] = cause
  node
}

fn Nodes.add_item(edit self, item: Item) -> Size {
  claim every id: ScanId {
    @names.position(id) == (old @names).position(id) and @cause_of(id) == (old self).cause_of(id)
  }

  prove every id: ScanId { id != item }  // A label has a colon, and an id can't.
  @add(item)
}

// Gives a cause to the scan with the first id in each loop.
fn Nodes.mark_loops(edit self, edges: Graph, components: Components) {
  claim every id: ScanId {
    (@cause_of(id) else :circular) == ((old self).cause_of(id) else :circular)
  }

  claim @extends(old self)

  for component in 0..components.count {
    first = components.members(component).min_by(node => @names.key_at(node)[..])
      else panic("a component isn't empty")
    if edges.is_on_cycle(components, first) { _ = @causes.get_or_insert(first, :circular) }
  }
}

fn Nodes.blocker(self, score: reach.Score) -> Blocker {
  claim @names.position(result.id) == some(score.source)
    and @cause_of(result.id) == some(result.cause)

  Blocker {
    id: ScanId(@names.key_at(score.source)),
    cause: @causes.get(score.source) else panic("each source has a cause"),
    parcels: score.targets,
  }
}
