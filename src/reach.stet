// Finds which nodes of a graph lead to the most targets. Each node stands for a span of targets,
// which may be empty. A target counts once for a node, however many paths lead to it, so the counts
// can't just be added up along the edges.
import graph { Components, Graph }

const sources_per_pass = 64  // Each has one bit of a u64.
const max_look_ahead = 256   // A source that takes more edges than this to rule out is just scored.

// The targets that are numbered `start..end`.
pub data Span { start: Size = 0, end: Size = 0 } where start <= end

fn Span.size(self) -> Size { @end - @start }

pub data Score { source: Size, targets: Size }

pub spec fn count_for(scores: [Score], source: Size) -> Int {
  scores.count(score => score.source == source)
}

// Returns the `limit` sources that reach the most targets, with the highest score first. A tie for
// the last place may go either way. `components` has to be the graph's strongly connected
// components. If two nodes' spans overlap, one has to be within the other.
pub fn top_sources(
  edges: Graph,
  components: Components,
  sources: [Size],
  spans: [Span],
  limit: Size,
) -> List<Score> {
  // Each source is given once at most, and one is left out only if the list is full.
  claim result.size <= limit
  claim every node: Size {
    count_for(result, node) <= sources.count_of(node)
      and (result.size == limit or count_for(result, node) == sources.count_of(node))
  }

  ordered = upstream_first(edges, components, sources)
  var best = List<Score>(), masks = List.filled(components.count, u64(0))
  var losers = Losers(edges.node_count), done: Size = 0
  while done < ordered.size {
    invariant done <= ordered.size
      and best.size <= limit
      and (best.size == limit or losers.is_empty())
    invariant every node: Size {
      count_for(best, node) <= ordered[..done].count_of(node)
        and (best.size == limit or count_for(best, node) == ordered[..done].count_of(node))
    }

    group = ordered[done..].first_items(sources_per_pass)
    done += group.size
    batch = group.filter(source => not losers.rule_out(edges, spans, source))
    if batch.is_empty() { continue }

    spec kept = best
    best += score_batch(edges, components, batch, spans, edit masks)

    best.sort_by(score => -score.targets)
    prove every node: Size {
      count_for(best, node) == count_for(kept, node) + batch.count_of(node)
    }

    spec all = best
    if best.size > limit {
      for score in best.split_off(limit) { losers.add(edges, score.source) }
      prove all == best + all[limit..]
    }
  }

  best
}

// What's reached by the sources that didn't make the top. Without this, a long chain with a source
// at every link would take time in proportion to the square of its length.
type Losers { is_reached: List<Bool>, reached_by: List<Size?> }

spec fn Losers.is_empty(self) -> Bool {
  every loser in @reached_by { loser is none }
}

fn Losers.new(node_count: Size) -> Losers {
  Losers { is_reached: List.filled(node_count, false), reached_by: List.filled(node_count, none) }
}

fn Losers.add(edit self, edges: Graph, source: Size) {
  // allow(slow-guard): there is only one start to check.
  for node in edges.mark_reached(edit @is_reached, [source], (_, _) => true) {
    @reached_by[node] = source
  }
}

// Whether a short search shows that one loser reaches all of this source's targets, so that it
// can't do any better.
fn Losers.rule_out(self, edges: Graph, spans: [Span], source: Size) -> Bool {
  claim if @is_empty() { not result }

  var rival: Size? = none, pending: List<Size> = [source], seen = 0
  while pending.pop() is some(node) {
    if @reached_by[node] is some(loser) {
      if rival is some(other) and other != loser { return false }
      rival = loser
    } else {
      seen += edges.successors(node).size
      if spans[node].size() > 0 or seen > max_look_ahead { return false }
      for next in edges.successors(node) { pending.push(next) }
    }
  }

  rival is not none
}

// Orders the sources by how far down the graph they join it, so that early losers rule out many.
// Of those at one depth, the one with the longest way ahead of it comes first.
fn upstream_first(edges: Graph, components: Components, sources: [Size]) -> List<Size> {
  claim is_permutation(result, sources)

  labels = components.labels
  var depths = List.filled(components.count, 0)
  for node in reverse components.order {
    for next in edges.successors(node) {
      depths[labels[next]] = max(depths[labels[next]], depths[labels[node]] + 1)
    }
  }

  var heights = List.filled(components.count, 0)
  for node in components.order {
    for next in edges.successors(node) {
      heights[labels[node]] = max(heights[labels[node]], heights[labels[next]] + 1)
    }
  }

  var ordered = copy sources
  ordered.sort_by_int(source => -heights[labels[source]])
  ordered.sort_by_int(
    source => edges.successors(source).map(next => depths[labels[next]]).min() else 0
  )
  ordered
}

// Scores a batch in one pass over what it reaches. Each component's mask has a bit for each source
// that leads to it. The masks are all zero before and after the call.
fn score_batch(
  edges: Graph,
  components: Components,
  batch: [Size],
  spans: [Span],
  edit masks: [u64],
) -> List<Score> {
  claim result.map(score => score.source) == batch
  claim every node: Size { count_for(result, node) == batch.count_of(node) }

  labels = components.labels
  for bit, source in batch { masks[labels[source]] |= u64(1) << bit }

  // In this order, a node comes after every other component that leads to it.
  // allow(slow-guard): there are at most 64 starts to check.
  reached = edges.postorder(batch.map(source => Int(source)))
  var marked = List<(Span, u64)>()
  for node in reverse reached {
    mask = masks[labels[node]]
    for next in edges.successors(node) { masks[labels[next]] |= mask }
    if spans[node].size() > 0 { marked.push((spans[node], mask)) }
  }

  for node in reached { masks[labels[node]] = 0 }

  tally = count_targets(marked)
  List.filled_by(batch.size, bit => Score { source: batch[bit], targets: tally.count(bit) })
}

// A span counts for each source in its mask, unless a span around it has counted for that source.
fn count_targets(take marked: List<(Span, u64)>) -> Tally {
  marked.sort_by(((span, _)) => (span.start, -span.end))

  // The spans around the current one, from the outermost, with the sources that have each whole.
  var around = List<(Span, u64)>(), tally = Tally {}
  for (span, mask) in marked {
    while around.last() is some((outer, _)) and outer.end <= span.start { _ = around.pop() }

    counted = if around.last() is some((_, sources)) { sources } else { 0 }
    tally.add(mask & ~counted, span.size())
    around.push((span, mask | counted))
  }

  tally
}

// 64 binary counters side by side. `digits[d]` holds digit d of each of them.
type Tally { digits: [u64; 32] = [0; 32] }

// Adds `amount` to each counter whose bit is set.
fn Tally.add(edit self, mask: u64, amount: Size) {
  var carry: u64 = 0, rest = amount, place = 0
  while carry != 0 or rest > 0 {
    digit = @digits[place]
    added = if rest % 2 == 1 { mask } else { 0 }
    @digits[place] = digit ^ added ^ carry
    carry = (digit & added) | (carry & (digit ^ added))
    rest /= 2
    place += 1
  }
}

fn Tally.count(self, bit: Size) -> Size {
  var total: Size = 0
  for digit in reverse @digits { total = 2 * total + Size((digit >> bit) & 1) }

  total
}
