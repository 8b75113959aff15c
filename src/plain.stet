// What a student's program does if it isn't rewritten. Only proofs run this. It has no budget, no
// probes and no counters, so a run that matches it can't depend on any of them.
import ./program { Node, Program }
import ./workspace { Op, Outcome, Workspace }

pub type Status = running | finished | fault(line: Size, message: Text)

// `steps` counts the calls and the turns of loops. `started` gets a function's root when it's
// called, and any other node when the workspace runs that node's code from its beginning.
pub spec data State {
  status: Status,
  calls: List<Size>,
  space: Workspace,
  outcome: Outcome,
  steps: Int,
  started: List<Size>,
  output: List<Text>,
}

// The state after some rounds, each of which takes an edge and then runs the code that it leads
// to. This is none if the program is malformed in a way that makes the real machine panic.
pub spec fn after(program: Program, rounds: Int) -> State? {
  if rounds <= 0 {
    return State {
      status: :running,
      calls: [],
      space: Workspace.new(),
      outcome: :call(program.main),
      steps: 0,
      started: [],
      output: [],
    }
  }

  state = try after(program, rounds - 1)
  if state.status is not :running { return state }
  worked(program, try moved(program, state))
}

// Whether the next thing that the program does is to call the function, or enter the loop, on a
// line.
pub spec fn waits_for_a_step(program: Program, state: State, line: Size) -> Bool {
  state.status is :running
    and next_edge(program, state) is some(at)
    and program.graph.edges.get(at) is some(edge)
    and program.is_step(at)
    and line == program.nodes[edge.from].line
}

spec fn next_edge(program: Program, state: State) -> Size? {
  match state.outcome {
    :call(function) => program.nodes[(try program.functions.get(function)).root].next
    :done | :printed(_) => (try current(program, state)).next
    :condition_false => (try current(program, state)).otherwise
  }
}

pub spec fn current(program: Program, state: State) -> Node? {
  try program.nodes.get(try state.calls.last())
}

pub spec fn moved(program: Program, state: State) -> State? {
  at = try next_edge(program, state)
  edge = try program.graph.edges.get(at)
  var next = state
  if program.is_step(at) { next.steps += 1 }
  if state.outcome is :call(index) {
    function = program.functions[index]
    next.space = try entered(next.space, function.parameter_count, function.variable_count)
    next.started = next.started + [function.root]
  } else {
    next.calls = next.calls[..next.calls.size - 1]
  }

  if program.graph.is_root[edge.to] {
    next.space = try left(next.space)
  } else {
    next.calls = next.calls + [edge.to]
  }

  next
}

spec fn worked(program: Program, state: State) -> State? {
  index = state.calls.last() else return State { ..state, status: :finished }
  node = try program.nodes.get(index)
  var next = state
  if not state.space.is_mid_line() { next.started = next.started + [index] }
  match try ran(state.space, node.code) {
    :faulted(message) => next.status = :fault(node.line, message)
    :went_on(space, outcome) => {
      next.space = space
      next.outcome = outcome
      if outcome is :printed(text) { next.output = next.output + [text] }
    }
  }

  next
}

// These give the workspace's methods a form that a spec can call. To a proof, a panic gives none.

type Ran = went_on(Workspace, Outcome) | faulted(message: Text)

fn entered(space: Workspace, parameter_count: Size, variable_count: Size) -> Workspace? {
  var next = copy space
  next.enter(parameter_count, variable_count)
  next
}

fn left(space: Workspace) -> Workspace? {
  var next = copy space
  next.leave()
  next
}

fn ran(space: Workspace, code: [Op]) -> Ran? {
  var next = copy space
  outcome = next.run(code) catch fault { return :faulted(fault.message) }
  :went_on(next, outcome)
}
