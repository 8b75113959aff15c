// Builds a program's flow graph, given its statements in order. The caller checks that they nest.
import ./flow { Edge, Graph }
import ./program { Function, Node, Opening, Program, Site }
import ./workspace { Op }

// A loop is guessed to go round eight times, and a condition to hold half of the time.
const loop_heat = 3
const choice_heat = -1

type Loop { node: Size, breaks: List<Size> = [] }

// An `if` with its `else if`s. `test` is the latest condition's node, until there's an `else`.
type Choice { test: Size?, outer_floor: Size, outer_heat: Int }

// `loose` has the edges that don't have an end yet. Those from `floor` on lead to the next
// statement, and those below it are from earlier arms of an `if`, and wait for it to close.
pub type Builder {
  pub readonly nodes: List<Node> = [],
  pub readonly is_root: List<Bool> = [],
  pub readonly edges: List<Edge> = [],
  openings: List<Opening?> = [],
  functions: List<Function> = [],
  loose: List<Size> = [],
  floor: Size = 0,
  heat: Int = 0,
  root: Size = 0,
  loops: List<Loop> = [],
  choices: List<Choice> = [],
}

pub fn Builder.new() -> Builder { Builder {} }

pub fn Builder.finish(take self, main: Size) -> Program {
  Builder { nodes, is_root, edges, openings, functions, .. } = take self

  // allow(slow-guard): the graph's shape is checked once for each program, in one pass.
  Program { graph: Graph { is_root, edges }, nodes, openings, functions, main }
}

// Makes a node's code begin with this operation.
pub fn Builder.prepend(edit self, node: Size, take op: Op) { @nodes[node].code.insert(0, op) }

pub fn Builder.begin_function(edit self, line: Size) {
  @root = @add_node(line, [])
  @is_root[@root] = true
  @open_block(@nodes[@root].next, :after(line))
}

pub fn Builder.end_function(edit self, line: Size, parameter_count: Size, variable_count: Size) {
  @join_loose(@root)
  @nodes[@root].rank = line
  @functions.push(Function { root: @root, parameter_count, variable_count })
}

pub fn Builder.add_statement(edit self, line: Size, take code: List<Op>) {
  node = @add_node(line, code)
  @loose.push(@nodes[node].next)
}

pub fn Builder.add_return(edit self, line: Size, take code: List<Op>) {
  node = @add_node(line, code)
  @edges[@nodes[node].next].to = @root
}

pub fn Builder.add_break(edit self, line: Size, take code: List<Op>) {
  node = @add_node(line, code)
  @loops[@loops.size - 1].breaks.push(@nodes[node].next)
}

pub fn Builder.add_continue(edit self, line: Size) {
  node = @add_node(line, [])
  @edges[@nodes[node].next].to = @loops[@loops.size - 1].node
}

pub fn Builder.begin_loop(edit self, line: Size, take condition: List<Op>) {
  node = @add_test(line, condition, loop_heat)
  @nodes[node].is_loop = true
  @loops.push(Loop { node })
}

pub fn Builder.end_loop(edit self, line: Size) {
  Loop { node, breaks } = @loops.pop() else panic("a loop is open")
  @join_loose(node)
  @nodes[node].rank = line
  @heat -= loop_heat
  @loose.push(@false_edge(node))
  @loose.extend(breaks)
}

pub fn Builder.begin_if(edit self, line: Size, take condition: List<Op>) {
  outer_heat = @heat
  test = @add_test(line, condition, choice_heat)
  @choices.push(Choice { test, outer_floor: @floor, outer_heat })
}

pub fn Builder.add_else_if(edit self, line: Size, take condition: List<Op>) {
  edge = @end_arm()
  @loose.push(edge)
  test = @add_test(line, condition, choice_heat)
  @choices[@choices.size - 1].test = test
}

pub fn Builder.add_else(edit self, line: Size) {
  edge = @end_arm()
  @open_block(edge, :after(line))
}

pub fn Builder.end_if(edit self, line: Size) {
  choice = @choices.pop() else panic("an `if` is open")
  if choice.test is some(test) { @open_block(@false_edge(test), :new_else(line)) }
  @floor = choice.outer_floor
  @heat = choice.outer_heat
}

// Sets aside the edges that leave an `if`'s arm, and returns the edge that goes past that arm.
fn Builder.end_arm(edit self) -> Size {
  test = @choices[@choices.size - 1].test.take() else panic("no arm follows an `else`")
  @floor = @loose.size
  @false_edge(test)
}

fn Builder.false_edge(self, test: Size) -> Size {
  @nodes[test].otherwise else panic("a condition has two edges")
}

// Adds a condition's node, and opens the block that runs when it's true.
fn Builder.add_test(edit self, line: Size, take condition: List<Op>, added_heat: Int) -> Size {
  node = @add_node(line, condition)
  @nodes[node].otherwise = @add_edge(node)
  @heat += added_heat
  @open_block(@nodes[node].next, :after(line))
  node
}

fn Builder.open_block(edit self, edge: Size, site: Site) {
  @openings[edge] = Opening { site, heat: @heat }
  @loose.push(edge)
}

fn Builder.add_node(edit self, line: Size, take code: List<Op>) -> Size {
  node = @nodes.size
  @join_loose(node)
  next = @add_edge(node)
  @nodes.push(Node { line, rank: line, code, next, otherwise: none })
  @is_root.push(false)
  node
}

// The edge's end is filled in later.
fn Builder.add_edge(edit self, from: Size) -> Size {
  @edges.push(Edge { from, to: from })
  @openings.push(none)
  @edges.size - 1
}

fn Builder.join_loose(edit self, node: Size) {
  for edge in @loose[@floor..] { @edges[edge].to = node }
  @loose.truncate(@floor)
}
