// What the proof of `worst` says about the graph as it is built.
part of blockers

spec fn Effects.cause_of(self, id: ScanId) -> Cause? {
  if @names.position(id) is some(node) { @causes.get(node) } else { none }
}

// Each cause so far is true, and each missing scan that has a node has its cause.
spec fn Effects.is_true_of(self, backlog: Backlog) -> Bool {
  every id: ScanId {
    (@cause_of(id) is none or @cause_of(id) == cause_in(backlog, id))
      and if @names.has(id) and backlog.scan(id) is none { @cause_of(id) is not none }
  }
}

// Whether what holds back this scan has been added.
spec fn Effects.covers(self, id: ScanId, pending: Pending, released: Set<ScanId>) -> Bool {
  match pending.obstacle {
    :aside(_) => @cause_of(id) is not none
    :awaits(ids) => every other in ids { released.has(other) or @names.has(other) }
  }
}

spec fn Effects.extends(self, before: Effects) -> Bool {
  every id: ScanId {
    (@names.has(id) or not before.names.has(id))
      and (@cause_of(id) is not none or before.cause_of(id) is none)
  }
}

proof fn lists_sources(scores: [reach.Score], causes: Map<Size, Cause>, limit: Size) {
  require every node: Size {
    reach.count_for(scores, node) <= causes.keys().count_of(node)
      and (scores.size == limit or reach.count_for(scores, node) == causes.keys().count_of(node))
  }

  claim scores.all_distinct(score => score.source)
  claim scores.size == limit or every node, _ in causes {
    any score in scores { score.source == node }
  }

  prove every node: Size { causes.keys().count_of(node) == Int(causes.has(node)) }
}
