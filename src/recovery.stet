// Works out how often the edges of a spanning tree were taken, from the counts of the other edges.
// It rests on Kirchhoff's law: a run leaves each node as often as it arrives there.
import ./flow { Edge, Graph, Link }

// How often a run really took each edge. Only proofs know this.
pub spec data Traffic { by_edge: List<Int> }

// What taking an edge `times` times adds to a node's arrivals less its departures.
pub spec fn gain(edge: Edge, times: Int, node: Int) -> Int {
  (if edge.to == node { times } else { 0 }) - (if edge.from == node { times } else { 0 })
}

// A node's arrivals less its departures.
pub spec fn net_arrivals(edges: [Edge], times: [Int], node: Int) -> Int {
  range_list(0, edges.size).sum(at => gain(edges[at], times.get(at) else 0, node))
}

pub proof fn changing_one_edge(edges: [Edge], times: [Int], at: Int, changed: Int, node: Int) {
  require times.size == edges.size, 0 <= at < edges.size
  claim net_arrivals(edges, times.with_item_at(at, changed), node)
    == net_arrivals(edges, times, node) + gain(edges[at], changed - times[at], node)
}

// Returns how often every edge was taken. `measured` has that for the edges outside the forest, and
// anything at all for the rest. `unfinished` says how many calls arrived at each node and never
// left, because the run was stopped.
pub fn recover(
  graph: Graph,
  forest: [Link],
  measured: [Int],
  unfinished: [Int],
  actual: ProofOnly<Traffic>,
) -> List<Int> {
  require measured.size == graph.edges.size, unfinished.size == graph.is_root.size
  proved require flow.is_forest(graph, forest), actual.by_edge.size == graph.edges.size
  proved require every node, is_root in graph.is_root {
    is_root or net_arrivals(graph.edges, actual.by_edge, node) == unfinished[node]
  }

  proved require every at, times in measured {
    times == actual.by_edge[at] or any link in forest { link.edge == at }
  }

  claim result == actual.by_edge

  var times = copy measured, net = net_arrivals_by_node(graph, measured)

  // Going backward, each link is the only edge at its node whose count is still unknown.
  for done, link in reverse forest {
    invariant every node, arrivals in net { arrivals == net_arrivals(graph.edges, times, node) }
    invariant every at in 0..times.size {
      times[at] == actual.by_edge[at] or any earlier in 0..done { forest[earlier].edge == at }
    }

    edge = graph.edges[link.edge]
    surplus = net[link.node] - unfinished[link.node]
    missing = if edge.from == link.node { surplus } else { -surplus }
    spec before = times
    proof one_unknown_edge(graph.edges, times, actual.by_edge, link.edge, link.node)
    times[link.edge] += missing
    net[edge.from] -= missing
    net[edge.to] += missing
    prove every node, arrivals in net { arrivals == net_arrivals(graph.edges, times, node) } by {
      changing_one_edge(graph.edges, before, link.edge, times[link.edge], node)
    }
  }

  times
}

// If two sets of counts agree on all of a node's edges but one, that edge explains the difference.
proof fn one_unknown_edge(edges: [Edge], a: [Int], b: [Int], unknown: Int, node: Int) {
  require a.size == edges.size, b.size == edges.size, 0 <= unknown < edges.size
  require every at, edge in edges {
    at == unknown or a[at] == b[at] or (edge.from != node and edge.to != node)
  }

  claim net_arrivals(edges, a, node) - net_arrivals(edges, b, node)
    == gain(edges[unknown], a[unknown] - b[unknown], node)

  sum_differs_at(
    range_list(0, edges.size),
    unknown,
    at => gain(edges[at], a.get(at) else 0, node),
    at => gain(edges[at], b.get(at) else 0, node),
  )
}

fn net_arrivals_by_node(graph: Graph, times: [Int]) -> List<Int> {
  require times.size == graph.edges.size
  claim result.size == graph.is_root.size
  claim every node, arrivals in result { arrivals == net_arrivals(graph.edges, times, node) }

  var net = List.filled(graph.is_root.size, 0)
  for done, edge in graph.edges {
    invariant every node, arrivals in net {
      arrivals == range_list(0, done).sum(at => gain(graph.edges[at], times.get(at) else 0, node))
    }

    net[edge.from] -= times[done]
    net[edge.to] += times[done]
  }

  net
}
