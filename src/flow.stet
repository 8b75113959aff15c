// Flow graphs, and the spanning trees that decide which of their edges need no counter.

// A way for a run to get from one node to another.
pub data Edge { from: Size, to: Size }

pub fn Edge.touches(self, node: Size) -> Bool { @from == node or @to == node }

// The flow graphs of a program's functions, side by side. Each function has one root, which stands
// for its caller: a call leaves the root, and a return arrives there.
pub data Graph { is_root: List<Bool>, edges: List<Edge> }
  where edges.all(edge => edge.from < is_root.size and edge.to < is_root.size)

// An edge of a tree, and the node that it added to the tree.
pub data Link { edge: Size, node: Size }

// Each link adds a node that isn't a root, and that no earlier link touches. So the links have no
// cycle, and the last one always ends in a leaf.
pub spec fn is_forest(graph: Graph, links: [Link]) -> Bool {
  every at, link in links {
    link.edge < graph.edges.size
      and link.node < graph.is_root.size
      and not graph.is_root[link.node]
      and (graph.edges[link.edge].from == link.node) != (graph.edges[link.edge].to == link.node)
      and every earlier in 0..at {
        links[earlier].edge < graph.edges.size
          and not graph.edges[links[earlier].edge].touches(link.node)
      }
  }
}

// Whether a node is in the forest once its first `count` links have been added.
pub spec fn is_reached(graph: Graph, links: [Link], count: Int, node: Size) -> Bool {
  graph.is_root.get(node) == true or any at, link in links { at < count and link.node == node }
}

// Whether an edge would then add a node to the forest.
pub spec fn leads_out(graph: Graph, links: [Link], count: Int, edge: Edge) -> Bool {
  is_reached(graph, links, count, edge.from) != is_reached(graph, links, count, edge.to)
}

// Each link was the heaviest edge that led out of the forest so far.
pub spec fn is_greedy(graph: Graph, weights: [Int], links: [Link]) -> Bool {
  weights.size == graph.edges.size and every count, link in links {
    link.edge < graph.edges.size
      and leads_out(graph, links, count, graph.edges[link.edge])
      and every at, edge in graph.edges {
        if leads_out(graph, links, count, edge) { weights[at] <= weights[link.edge] }
      }
  }
}

// Grows a maximum spanning tree from each root by Prim's algorithm, ignoring the edges' directions.
// The edges that are left out are the lightest that could be.
pub fn spanning_forest(graph: Graph, weights: [Int]) -> List<Link> {
  require weights.size == graph.edges.size
  claim is_forest(graph, result)
  claim is_greedy(graph, weights, result)

  // It only stops when no edge leads any further.
  claim every edge in graph.edges { not leads_out(graph, result, result.size, edge) }
  claim if every node in 0..graph.is_root.size { is_reached(graph, result, result.size, node) } {
    result.size == graph.is_root.count(is_root => not is_root)
  }

  touching = edges_by_node(graph)
  var links = List<Link>(), is_joined = copy graph.is_root, frontier = Heap<Size>()
  for index, edge in graph.edges {
    invariant every at in frontier.items() { at < graph.edges.size }
    invariant every at in 0..index {
      if is_joined[graph.edges[at].from] or is_joined[graph.edges[at].to] {
        frontier.items().has(at)
      }
    }

    if is_joined[edge.from] or is_joined[edge.to] {
      frontier.push(index, (a, b) => is_heavier(weights, a, b))
    }
  }

  while frontier.pop((a, b) => is_heavier(weights, a, b)) is some(index) {
    invariant every node, joined in is_joined {
      joined == is_reached(graph, links, links.size, node)
    }

    invariant is_forest(graph, links)
    invariant links.size + is_joined.count(joined => not joined)
      == graph.is_root.count(is_root => not is_root)
    invariant is_greedy(graph, weights, links)
    invariant every at in frontier.items() { at < graph.edges.size }
    invariant is_heap(frontier.items(), (a, b) => is_heavier(weights, a, b))
    invariant every at, edge in graph.edges {
      if is_joined[edge.from] != is_joined[edge.to] { frontier.items().has(at) }
    }

    invariant every link in links {
      is_joined[graph.edges[link.edge].from] and is_joined[graph.edges[link.edge].to]
    }

    decreases (is_joined.count(joined => not joined), frontier.size)

    edge = graph.edges[index]
    if is_joined[edge.from] == is_joined[edge.to] { continue }
    node = if is_joined[edge.from] { edge.to } else { edge.from }
    prove every at, other in graph.edges {
      if is_joined[other.from] != is_joined[other.to] { weights[at] <= weights[index] }
    }

    spec earlier = links
    is_joined[node] = true
    links.push(Link { edge: index, node })
    prove every count in 0..=earlier.size {
      every other in 0..is_joined.size {
        is_reached(graph, links, count, other) == is_reached(graph, earlier, count, other)
      }
    }

    spec waiting = frontier.items()
    for done, next in touching[node] {
      invariant is_heap(frontier.items(), (a, b) => is_heavier(weights, a, b))
      invariant every at in waiting { frontier.items().has(at) }
      invariant every at in touching[node][..done] { frontier.items().has(at) }

      frontier.push(next, (a, b) => is_heavier(weights, a, b))
    }
  }

  links
}

// Among edges of equal weight, the earlier one wins.
fn is_heavier(weights: [Int], a: Size, b: Size) -> Bool { (weights[a], b) > (weights[b], a) }

fn edges_by_node(graph: Graph) -> List<List<Size>> {
  claim result.size == graph.is_root.size
  claim every edges in result {
    every at in edges { at < graph.edges.size }
  }

  claim every at, edge in graph.edges { result[edge.from].has(at) and result[edge.to].has(at) }

  var touching = List.filled(graph.is_root.size, List<Size>())
  for index, edge in graph.edges {
    touching[edge.from].push(index)
    touching[edge.to].push(index)
  }

  touching
}
