// Decides where a program's fuel checks and counters go.
part placement

import ./flow { Edge, Link }
import ./program { Opening, Program }

// What the rewriter adds to one edge. A fuel check comes before a counter.
pub data Probe { charges_fuel: Bool, counter: Size? }

pub fn Probe.is_empty(self) -> Bool { not @charges_fuel and @counter is none }

// `probes` has an item for each edge, and `counted_edges` has each counter's edge.
pub type Rewritten {
  pub readonly program: Program,
  pub readonly probes: List<Probe>,
  pub readonly forest: List<Link>,
  pub readonly counted_edges: List<Size>,
}
  claim @probes.size == @program.graph.edges.size
  claim flow.is_forest(@program.graph, @forest)

  // Every call is charged, and without a charge a run can only move on to a higher rank.
  claim every at, edge in @program.graph.edges {
    @probes[at].charges_fuel
      or (not @program.graph.is_root[edge.from]
        and @program.nodes[edge.from].rank < @program.nodes[edge.to].rank)
  }

  // Calls and turns of loops are charged, and nothing else is.
  claim every at, probe in @probes { probe.charges_fuel == @program.is_step(at) }

  // The edges that have counters are just those outside the forest, and no two share one.
  claim every at, probe in @probes {
    (probe.counter is none) == any link in @forest { link.edge == at }
  }
  claim every at, probe in @probes {
    if probe.counter is some(counter) { @counted_edges.get(counter) == at }
  }

  // There's a counter for each function and each condition, and an edge goes without one for each
  // statement.
  claim @counted_edges.size
    == @program.graph.is_root.count(is_root => is_root)
      + @program.nodes.count(node => node.otherwise is not none)
  claim @probes.count(probe => probe.counter is none)
    == @program.graph.is_root.count(is_root => not is_root)

  // A probe only goes where the listing has a place to show it.
  claim every at, probe in @probes {
    if probe.charges_fuel or probe.counter is not none { @program.openings[at] is not none }
  }

pub fn rewrite(take program: Program) -> Rewritten {
  claim identical(result.program, old program)

  weights = program.openings.map(weight)
  forest = flow.spanning_forest(program.graph, weights)
  proof forest_is_complete(program, weights, forest)
  var is_in_forest = List.filled(program.graph.edges.size, false)
  for done, link in forest {
    invariant every at, is_in in is_in_forest {
      is_in == any earlier in 0..done { forest[earlier].edge == at }
    }

    invariant is_in_forest.count(is_in => is_in) == done

    is_in_forest[link.edge] = true
  }

  var probes = List<Probe>(), counted_edges = List<Size>()
  for at, edge in program.graph.edges {
    invariant probes.size == at
    invariant probes.count(probe => probe.counter is none)
      == is_in_forest[..at].count(is_in => is_in)
    invariant counted_edges.size + probes.count(probe => probe.counter is none) == at

    counter: Size? = if is_in_forest[at] { none } else { counted_edges.size }
    if not is_in_forest[at] { counted_edges.push(at) }
    probes.push(Probe { charges_fuel: needs_fuel(program, edge), counter })
  }

  Rewritten { program, probes, forest, counted_edges }
}

// A loop ranks after its body, so the only edge of a loop that goes back is the one into its body.
fn needs_fuel(program: Program, edge: Edge) -> Bool {
  program.graph.is_root[edge.from] or program.nodes[edge.to].rank <= program.nodes[edge.from].rank
}

// The tree prefers busy edges, so that the counters run less often, and then edges that would need
// an `else` to be added. An edge with no opening has no place for a counter, so it comes first of
// all. placement.stet proves that those always fit in the tree.
fn weight(opening: Opening?) -> Int {
  claim (result == Int.max_value()) == (opening is none)

  Opening { site, heat } = opening else return Int.max_value()
  2 * heat - (if site is :new_else(_) { 0 } else { 1 })
}

// Any way of going round within a function passes through a fuel check. A cycle through calls
// does too, since every call is charged.
pub proof fn every_cycle_is_charged(rewritten: Rewritten, cycle: [Size]) {
  require cycle.size > 0, every at in cycle { at < rewritten.probes.size }
  require is_path(rewritten.program.graph.edges, cycle + [cycle[0]])
  claim any at in cycle { rewritten.probes[at].charges_fuel }

  spec edges = rewritten.program.graph.edges
  spec nodes = rewritten.program.nodes
  spec path = cycle + [cycle[0]]
  if every at in cycle { not rewritten.probes[at].charges_fuel } {
    prove every step in 1..path.size {
      nodes[edges[path[0]].from].rank < nodes[edges[path[step]].from].rank
    }
  }
}

pub spec fn is_path(edges: [Edge], path: [Size]) -> Bool {
  (every at in path { at < edges.size })
    and every step in 1..path.size { edges[path[step - 1]].to == edges[path[step]].from }
}
