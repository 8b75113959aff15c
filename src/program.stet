// A student's program, as a flow graph with a node for each line that does something.
import ./flow { Graph }
import ./workspace { Op }

// Lines are counted from 0 here.
pub data Node {
  line: Size,
  rank: Size,  // Its line, or for a loop or a function, the line of its `}`.
  code: List<Op>,
  next: Size,  // The edge that it leaves by, unless it has a condition that's false.
  otherwise: Size?,
  is_loop: Bool = false,
}

// The way out that never leads into a loop's body.
pub fn Node.onward(self) -> Size { @otherwise else @next }

// Where a line can be added to the source so that it runs just when one edge is taken.
pub type Site =
  | after(line: Size)     // At the top of the block that this line opens.
  | new_else(line: Size)  // In an `else` that's added to the `if` that this line closes.

// `heat` guesses how often the edge is taken, as a power of two.
pub data Opening { site: Site, heat: Int }

// A function's root node is its `fn` line.
pub data Function { root: Size, parameter_count: Size, variable_count: Size }

// Only an edge that enters a block has an opening. `max_places` and `max_list_places` are the
// language's limits on what the unfinished calls and the lists hold, which only tests change.
pub data Program {
  graph: Graph,
  nodes: List<Node>,
  openings: List<Opening?>,
  functions: List<Function>,
  main: Size,
  max_places: Size = 10_000_000,
  max_list_places: Size = 2_000_000,
}
  where nodes.size == graph.is_root.size,
    openings.size == graph.edges.size,
    graph.edges.size == nodes.size + nodes.count(node => node.otherwise is not none),
    main < functions.size,
    every function in functions { function.root < nodes.size and graph.is_root[function.root] },
    every index, node in nodes { has_own_exits(graph, index, node) },
    every at in 0..graph.edges.size { has_right_direction(graph, nodes, at) },
    every at, opening in openings { opening is not none or is_onward(graph, nodes, at) }

// What a student pays for: a call, or a turn of a loop.
pub spec fn Program.is_step(self, edge: Size) -> Bool {
  from = @graph.edges[edge].from
  @graph.is_root[from] or (@nodes[from].is_loop and edge == @nodes[from].next)
}

fn has_own_exits(graph: Graph, index: Size, node: Node) -> Bool {
  if not starts_at(graph, node.next, index) { return false }
  otherwise = node.otherwise else return not node.is_loop
  otherwise != node.next and starts_at(graph, otherwise, index) and not graph.is_root[index]
}

// The way into a loop's body goes back, and every other way out of a statement goes forward.
fn has_right_direction(graph: Graph, nodes: [Node], at: Size) -> Bool {
  edge = graph.edges[at]
  from = nodes[edge.from]
  graph.is_root[edge.from]
    or (nodes[edge.to].rank <= from.rank) == (from.is_loop and at == from.next)
}

fn is_onward(graph: Graph, nodes: [Node], at: Size) -> Bool {
  from = graph.edges[at].from
  not graph.is_root[from] and nodes[from].onward() == at
}

fn starts_at(graph: Graph, edge: Size, node: Size) -> Bool {
  edge < graph.edges.size and graph.edges[edge].from == node
}
