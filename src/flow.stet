// Flow graphs, and the spanning trees that decide which of their edges need no counter.

// A way for a run to get from one node to another.
pub data Edge { from: Size, to: Size }

pub fn Edge.touches(self, node: Size) -> Bool { @from == node or @to == node }

// The flow graphs of a program's functions, side by side. Each function has one root, which stands
// for its caller: a call leaves the root, and a return arrives there.
pub data Graph { is_root: List<Bool>, edges: List<Edge> }
  where edges.all(edge => edge.from < is_root.size and edge.to < is_root.size)

// An edge of a tree, and the node that it added to the tree.
pub data Link { edge: Size, node: Size }

// Each link adds a node that isn't a root, and that no earlier link touches. So the links have no
// cycle, and the last one always ends in a leaf.
pub spec fn is_forest(graph: Graph, links: [Link]) -> Bool {
  every at, link in links {
    link.edge < graph.edges.size
      and link.node < graph.is_root.size
      and not graph.is_root[link.node]
      and (graph.edges[link.edge].from == link.node) != (graph.edges[link.edge].to == link.node)
      and every earlier in 0..at {
        links[earlier].edge < graph.edges.size
          and not graph.edges[links[earlier].edge].touches(link.node)
      }
  }
}

// Grows a maximum spanning tree from each root by Prim's algorithm, ignoring the edges' directions.
// The edges that are left out are the lightest that could be.
pub fn spanning_forest(graph: Graph, weights: [Int]) -> List<Link> {
  require weights.size == graph.edges.size
  claim is_forest(graph, result)

  touching = edges_by_node(graph)
  var links = List<Link>(), is_joined = copy graph.is_root, frontier = Heap<Size>()
  for index, edge in graph.edges {
    if is_joined[edge.from] or is_joined[edge.to] {
      frontier.push(index, (a, b) => is_heavier(weights, a, b))
    }
  }

  while frontier.pop((a, b) => is_heavier(weights, a, b)) is some(index) {
    invariant every node, is_root in graph.is_root {
      if is_root { is_joined[node] }
    }

    invariant every link in links {
      is_joined[graph.edges[link.edge].from] and is_joined[graph.edges[link.edge].to]
    }

    decreases (is_joined.count(joined => not joined), frontier.size)

    edge = graph.edges[index]
    if is_joined[edge.from] == is_joined[edge.to] { continue }
    node = if is_joined[edge.from] { edge.to } else { edge.from }
    is_joined[node] = true
    links.push(Link { edge: index, node })
    for next in touching[node] { frontier.push(next, (a, b) => is_heavier(weights, a, b)) }
  }

  links
}

// Among edges of equal weight, the earlier one wins.
fn is_heavier(weights: [Int], a: Size, b: Size) -> Bool { (weights[a], b) > (weights[b], a) }

fn edges_by_node(graph: Graph) -> List<List<Size>> {
  var touching = List.filled(graph.is_root.size, List<Size>())
  for index, edge in graph.edges {
    touching[edge.from].push(index)
    touching[edge.to].push(index)
  }

  touching
}
