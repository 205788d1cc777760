// What the proof of `worst` says about the graph as it is built.
part of blockers

spec fn Nodes.cause_of(self, id: ScanId) -> Cause? {
  if @names.position(id) is some(node) { @causes.get(node) } else { none }
}

// Each cause so far is true, and each missing scan that has a node has its cause.
spec fn Nodes.is_true_of(self, backlog: Backlog) -> Bool {
  every id: ScanId {
    (@cause_of(id) is none or @cause_of(id) == cause_in(backlog, id))
      and if @names.has(id) and backlog.scan(id) is none { @cause_of(id) is not none }
  }
}

spec fn GraphBuilder.is_right(self) -> Bool {
  @nodes.is_true_of(@backlog) and every id: ScanId { @released.has(id) == @backlog.is_released(id) }
}

// Whether what holds back this scan has been added.
spec fn GraphBuilder.covers(self, id: ScanId, pending: Pending) -> Bool {
  match pending.obstacle {
    :aside(_) => @nodes.cause_of(id) is not none
    :awaits(ids) => @has_nodes_for(ids)
  }
}

spec fn GraphBuilder.has_nodes_for(self, predecessors: [ScanId]) -> Bool {
  every id in predecessors { @released.has(id) or @nodes.names.has(id) }
}

// Whether all that `before` had has been kept, and only what's true has been added.
spec fn GraphBuilder.builds_on(self, before: GraphBuilder) -> Bool {
  identical(@backlog, before.backlog)
    and @nodes.extends(before.nodes)
    and if before.is_right() { @is_right() }
}

spec fn Nodes.extends(self, before: Nodes) -> Bool {
  every id: ScanId {
    (@names.has(id) or not before.names.has(id))
      and (@cause_of(id) is not none or before.cause_of(id) is none)
  }
}

proof fn lists_sources(scores: [reach.Score], causes: Map<Size, Cause>, limit: Size) {
  require every node: Size {
    reach.count_for(scores, node) <= causes.keys().count_of(node)
      and (scores.size == limit or reach.count_for(scores, node) == causes.keys().count_of(node))
  }

  claim scores.all_distinct(score => score.source)
  claim scores.size == limit or every node, _ in causes {
    any score in scores { score.source == node }
  }

  prove every node: Size { causes.keys().count_of(node) == Int(causes.has(node)) }
}
