// Proves that the forest takes every closed edge, which is one with no opening. A node has at most
// one closed way out, and it leads forward. So those edges form trees, and since they're the
// heaviest, the forest takes all of one such tree before it can reach it by a second way.
part of rewriter

// The forest was grown heaviest edge first, as far as it could go.
spec fn is_grown(program: Program, weights: [Int], forest: [Link]) -> Bool {
  flow.is_forest(program.graph, forest)
    and flow.is_greedy(program.graph, weights, forest)
    and (every edge in program.graph.edges {
      not flow.leads_out(program.graph, forest, forest.size, edge)
    })
    and every at, opening in program.openings {
      weights[at] <= Int.max_value() and (weights[at] == Int.max_value()) == (opening is none)
    }
}

proof fn forest_is_complete(program: Program, weights: [Int], forest: [Link]) {
  require is_grown(program, weights, forest)
  claim every at, opening in program.openings {
    opening is not none or any link in forest { link.edge == at }
  }

  claim every node in 0..program.nodes.size {
    flow.is_reached(program.graph, forest, forest.size, node)
  } by {
    is_reached_in_the_end(program, weights, forest, node)
  }

  takes_closed_edges(program, weights, forest, forest.size)
}

// Going onward from any line leads to its function's root.
proof fn is_reached_in_the_end(program: Program, weights: [Int], forest: [Link], node: Size) {
  require is_grown(program, weights, forest), node < program.nodes.size
  claim flow.is_reached(program.graph, forest, forest.size, node)
  decreases Int.max_value() - program.nodes[node].rank

  if not program.graph.is_root[node] {
    is_reached_in_the_end(
      program,
      weights,
      forest,
      program.graph.edges[program.nodes[node].onward()].to,
    )
  }
}

// After `count` links, no closed edge has been passed over.
spec fn skips_no_closed_edge(program: Program, forest: [Link], count: Int) -> Bool {
  every at, edge in program.graph.edges {
    if program.openings[at] is none
        and flow.is_reached(program.graph, forest, count, edge.from)
        and flow.is_reached(program.graph, forest, count, edge.to) {
      any step, link in forest { step < count and link.edge == at }
    }
  }
}

// At most one closed edge leaves the forest, and any that enter it do so behind that one.
spec fn has_one_front(program: Program, forest: [Link], count: Int) -> Bool {
  graph = program.graph
  every front, leaving in graph.edges {
    every at, edge in graph.edges {
      if at != front
          and program.openings[front] is none
          and program.openings[at] is none
          and flow.is_reached(graph, forest, count, leaving.from)
          and not flow.is_reached(graph, forest, count, leaving.to)
          and flow.leads_out(graph, forest, count, edge) {
        flow.is_reached(graph, forest, count, edge.to)
          and program.nodes[edge.to].rank <= program.nodes[leaving.from].rank
      }
    }
  }
}

proof fn takes_closed_edges(program: Program, weights: [Int], forest: [Link], count: Int) {
  require is_grown(program, weights, forest), 0 <= count <= forest.size
  claim skips_no_closed_edge(program, forest, count)
  claim has_one_front(program, forest, count)
  decreases count

  if count > 0 {
    takes_closed_edges(program, weights, forest, count - 1)
    prove every node in 0..program.nodes.size {
      flow.is_reached(program.graph, forest, count, node)
        == (flow.is_reached(program.graph, forest, count - 1, node)
          or node == forest[count - 1].node)
    }
  }
}
