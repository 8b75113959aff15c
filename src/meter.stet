// Follows a run through the rewritten program's flow graph, and runs the probes on the edges that
// it takes. The fuel and the counters are private to this module, which sees no student's values.
import ./program { Node }
import ./recovery { Traffic, net_arrivals }
import ./rewriter { Rewritten }

pub type Move = moved | returned | out_of_fuel(line: Size)

// `calls` has the node that each unfinished call is at, innermost last. Only proofs have the last
// two fields, which count directly: `started` gets a node each time that its line starts to run.
pub type Meter {
  pub readonly rewritten: read Rewritten,
  pub readonly budget: Size,
  pub readonly spent: Size,
  pub readonly calls: List<Size>,
  counters: List<Int>,
  traffic: ProofOnly<Traffic>,
  pub readonly started: ProofOnly<List<Size>>,
}
  claim @spent <= @budget
  claim @counters.size == @rewritten.counted_edges.size
  claim @traffic.by_edge.size == @rewritten.probes.size
  claim every node in @calls { @rewritten.program.graph.is_root.get(node) == false }

  // Whatever the student's code does, a counter holds how often its edge was taken.
  claim every at, probe in @rewritten.probes {
    if probe.counter is some(counter) { @counters[counter] == @traffic.by_edge[at] }
  }

  // A line that was reached has been left again, unless a call is still at it.
  claim every index, is_root in @rewritten.program.graph.is_root {
    is_root
      or net_arrivals(@rewritten.program.graph.edges, @traffic.by_edge, index)
        == @calls.count_of(index)
  }
  claim every index, node in @rewritten.program.nodes {
    @started.count_of(index) == departures(node, @traffic.by_edge) + @calls.count_of(index)
  }

  // Each run of a line is paid for by a step of its own, and so is each run that's still to come.
  claim every index in 0..@rewritten.program.nodes.size {
    @started.count_of(index) + @calls.count(node => is_ahead(@rewritten.program, node, index))
      <= @spent
  }

spec fn departures(node: Node, times: [Int]) -> Int {
  (times.get(node.next) else 0)
    + (if node.otherwise is some(edge) { times.get(edge) else 0 } else { 0 })
}

// Whether a call that's at one node might reach `target` with no more fuel.
spec fn is_ahead(program: program.Program, node: Int, target: Int) -> Bool {
  0 <= node < program.nodes.size
    and 0 <= target < program.nodes.size
    and not program.graph.is_root[target]
    and program.nodes[node].rank < program.nodes[target].rank
}

pub fn Meter.new(rewritten: Rewritten, budget: Size) -> Meter {
  Meter {
    rewritten,
    budget,
    spent: 0,
    calls: [],
    counters: List.filled(rewritten.counted_edges.size, 0),
    traffic: proof_only(Traffic { by_edge: rewritten.probes.map(_ => 0) }),
    started: proof_only([]),
  }
}

// The line that the innermost call is at, or none if no call is under way.
pub fn Meter.current(self) -> read Node? { @rewritten.program.nodes[try @calls.last()] }

// Begins a call of the function that has this index.
pub fn Meter.call(edit self, function: Size) -> Move {
  claim @has_tried(
    old self,
    @rewritten.program.nodes[@rewritten.program.functions[function].root].next,
    result,
  )

  root = @rewritten.program.functions[function].root
  @follow(root, @rewritten.program.nodes[root].next)
}

// Leaves the current line, by its second edge if it has a condition that turned out false. It's
// inline because main has two copies of the machine's loop, which would otherwise be a sixth
// slower.
pub inline fn Meter.advance(edit self, condition_failed: Bool) -> Move {
  claim (old self).current() is some(node)
    and (if condition_failed { node.otherwise } else { node.next }) is some(edge)
    and @has_tried(old self, edge, result)

  from = @calls.last() else panic("a call is under way")
  node = @rewritten.program.nodes[from]
  if not condition_failed { return @follow(from, node.next) }
  @follow(from, node.otherwise else panic("a line with a condition has two edges"))
}

// Whether this is what trying to take an edge makes of `earlier`.
pub spec fn Meter.has_tried(self, earlier: Meter, at: Size, move: Move) -> Bool {
  program = earlier.rewritten.program
  edge = program.graph.edges.get(at) else return false
  if program.is_step(at) and earlier.spent == earlier.budget {
    return identical(self, earlier) and move == :out_of_fuel(program.nodes[edge.from].line)
  }

  is_call = program.graph.is_root[edge.from]
  is_return = program.graph.is_root[edge.to]
  if not is_call and earlier.calls.is_empty() { return false }
  waiting = if is_call { earlier.calls[..] } else { earlier.calls[..earlier.calls.size - 1] }
  called = if is_call { earlier.started + [edge.from] } else { earlier.started[..] }
  identical(@rewritten, earlier.rewritten)
    and @budget == earlier.budget
    and @spent == earlier.spent + (if program.is_step(at) { 1 } else { 0 })
    and if is_return {
      move is :returned and @calls == waiting and @started == called
    } else {
      move is :moved and @calls == waiting + [edge.to] and @started == called + [edge.to]
    }
}

fn Meter.follow(edit self, from: Size, edge: Size) -> Move {
  proved require @rewritten.program.nodes.get(from) is some(node)
    and (edge == node.next or node.otherwise == edge)
  proved require @rewritten.program.graph.is_root[from] or @calls.last() == from
  claim @has_tried(old self, edge, result)

  graph = @rewritten.program.graph
  probe = @rewritten.probes[edge]
  if probe.charges_fuel {
    if @spent == @budget { return :out_of_fuel(@rewritten.program.nodes[from].line) }
    @spent += 1
  }

  if probe.counter is some(counter) { @counters[counter] += 1 }
  spec before = @traffic.by_edge
  @traffic = proof_only(Traffic { by_edge: before.with_item_at(edge, before[edge] + 1) })
  prove every node in 0..graph.is_root.size {
    net_arrivals(graph.edges, @traffic.by_edge, node)
      == net_arrivals(graph.edges, before, node) + recovery.gain(graph.edges[edge], 1, node)
  } by {
    recovery.changing_one_edge(graph.edges, before, edge, before[edge] + 1, node)
  }

  // A `fn` line runs when it's called, and any other line when it's reached.
  if graph.is_root[from] { @started = proof_only(@started + [from]) } else { _ = @calls.pop() }
  to = graph.edges[edge].to
  if graph.is_root[to] { return :returned }
  @calls.push(to)
  @started = proof_only(@started + [to])
  :moved
}

// Works out how often each node's line has started, from the counters and the unfinished calls.
pub fn Meter.counts(self) -> List<Int> {
  claim result.size == @rewritten.program.nodes.size
  claim every index, count in result { count == @started.count_of(index) and count <= @spent }

  nodes = @rewritten.program.nodes
  var unfinished = List.filled(nodes.size, 0)
  for done, node in @calls {
    invariant every index, count in unfinished { count == @calls[..done].count_of(index) }

    unfinished[node] += 1
  }

  measured =
    @rewritten.probes.map(probe => if probe.counter is some(at) { @counters[at] } else { 0 })
  times =
    recovery.recover(@rewritten.program.graph, @rewritten.forest, measured, unfinished, @traffic)
  List.filled_by(nodes.size, index => {
    node = nodes[index]
    times[node.next]
      + (if node.otherwise is some(edge) { times[edge] } else { 0 })
      + unfinished[index]
  })
}
