// Numbers the parcels so that those in any container, at any depth, are consecutive. The ranking
// can then count a container's parcels without visiting them. Only the items that pending scans
// name have nodes, and the other parcels are just counted, so the contents take no memory here.
import graph { Graph }
import ./nesting { Nesting }
import ./reach { Span }
import ./scan { Item, is_container, is_parcel }

// The parcels that each node is or holds. A node's number is the position of its name, and one
// that isn't an item has none.
pub fn of_nodes(names: Set<Text>, nesting: Nesting) -> List<Span> {
  search_containers(names, nesting).number_parcels()
}

// The nesting, cut down to the items that have nodes.
type Outline {
  inside: List<(Int, Int)>,  // from each container to the outermost nodes inside it
  own_parcels: List<Size>,   // for each node, its parcels that no node inside it has
}

fn search_containers(names: Set<Text>, nesting: Nesting) -> Outline {
  var inside = List<(Int, Int)>()
  var own_parcels = List.filled_by(names.size, node => Size(is_parcel(names.key_at(node))))
  for node in 0..names.size {
    if not is_container(names.key_at(node)) { continue }

    // allow(slow-guard): a label is short.
    nesting.search(Item(names.key_at(node)), label => {
      if names.position(label) is some(inner) {
        inside.push((node, inner))
        return false
      }

      if is_parcel(label) { own_parcels[node] += 1 }
      is_container(label)
    })
  }

  Outline { inside, own_parcels }
}

fn Outline.number_parcels(self) -> List<Span> {
  count = @own_parcels.size
  forest = Graph.from_edges(count, @inside) else panic("each edge joins two nodes")
  var is_root = List.filled(count, true)
  for (_, item) in @inside { is_root[item] = false }

  var spans = List.filled(count, Span {}), numbered: Size = 0
  for node in forest.postorder(List.filled_by(count, n => n).filter(n => is_root[n])) {
    start = forest.successors(node).map(item => spans[item].start).min() else numbered
    numbered += @own_parcels[node]
    spans[node] = Span { start, end: numbered }
  }

  spans
}
