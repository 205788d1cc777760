import random

fn count_by_search(successors: [List<Int>], spans: [Span], source: Int) -> Int {
  var found: List<Int> = [source], done = 0
  while done < found.size {
    for next in successors[found[done]] { found.push_unique(next) }
    done += 1
  }

  var targets = Set<Int>()
  for node in found {
    for target in spans[node].start..spans[node].end { targets.add(target) }
  }

  targets.size
}

// Half are empty, and the rest are the parts that come from cutting all the targets in three, again
// and again. So they may be equal, nested or apart.
fn random_span(edit rng: random.Rng) -> Span {
  if rng.below(2) == 0 { return Span {} }
  size = [1, 1, 1, 1, 1, 3, 3, 9, 27][rng.below(9)]
  start = rng.below(243 / size) * size
  Span { start, end: start + size }
}

test "the top sources are those that a search from each one finds" (seed: u64, size: u8) {
  var rng = random.new(seed)
  nodes = Int(size) + 1

  // Most edges lead a little way forward, which makes long paths, and a few make cycles.
  successors = List.filled_by(nodes, node => List.filled_by(rng.below(3), _ => {
    if rng.below(20) == 0 { rng.below(nodes) } else { min(node + 1 + rng.below(9), nodes - 1) }
  }))

  spans = List.filled_by(nodes, _ => random_span(edit rng))
  sources = List.filled_by(nodes, node => Size(node)).filter(_ => rng.below(5) > 0)
  limit = 1 + rng.below([3, nodes][rng.below(2)])

  edges = Graph.of_lists(successors)
  found = top_sources(edges, edges.strongly_connected_components(), sources, spans, limit)

  counts = sources.map(source => count_by_search(successors, spans, source))
  expect found.map(score => Int(score.targets)) == counts.sorted().reversed().first_items(limit)
  expect Set.of(found.map(score => score.source)).size == found.size
  for score in found {
    expect sources.has(score.source)
    expect score.targets == count_by_search(successors, spans, score.source)
  }
}

test "a source can win by reaching what two losers reach separately" {
  // Each source of the first pass leads to a target of its own, by way of one other node.
  successors = List.filled_by(3 * 64 + 1, node => {
    if node < 128 { [node + 64] } else if node < 192 { List<Int>() } else { [140, 150] }
  })

  spans = List.filled_by(successors.size, node => Span {
    start: node,
    end: node + Int(128 <= node < 192),
  })

  sources = List.filled_by(64, node => Size(node)) + [192]

  edges = Graph.of_lists(successors)
  expect top_sources(edges, edges.strongly_connected_components(), sources, spans, 1)
    == [Score { source: 192, targets: 2 }]
}

test "a source isn't ruled out while it has a target of its own, however far away" {
  // Nodes 1 to 3 lead to the target 0, and 3 also begins a path to the target `last`.
  last = 3 + each(1, max_look_ahead - 1, max_look_ahead, 2 * max_look_ahead)
  var successors = List.filled(last + 1, List<Int>())
  for node in 1..=3 { successors[node].push(0) }
  for node in 3..last { successors[node].push(node + 1) }

  var spans = List.filled(last + 1, Span {}), losers = Losers(last + 1)
  spans[0] = Span { start: 0, end: 1 }
  spans[last] = Span { start: 1, end: 2 }
  edges = Graph.of_lists(successors)
  losers.add(edges, 1)
  expect losers.rule_out(edges, spans, 2)
  expect not losers.rule_out(edges, spans, 3)
}
