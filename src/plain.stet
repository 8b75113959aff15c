// What a student's program does if it isn't rewritten. Only proofs run this. It has no budget, no
// probes and no counters, so a run that matches it can't depend on any of them.
import ./parts { Part }
import ./program { Node, Program }
import ./workspace { Op, Outcome, Workspace }

pub type Status = running | finished | out_of_places(line: Size) | fault(line: Size, message: Text)

// `steps` counts the calls and the turns of loops. `started` gets a function's root when it's
// called, and any other node when the workspace runs that node's code from its beginning.
pub spec data State {
  status: Status,
  calls: List<Size>,
  space: Workspace,
  outcome: Outcome,
  steps: Int,
  started: List<Size>,
  output: List<Part>,
}

// The state after some rounds, each of which takes an edge and then runs the code that it leads
// to. This is none if the program is malformed in a way that makes the real machine panic.
pub spec fn after(program: Program, rounds: Int) -> State? {
  if rounds <= 0 {
    return State {
      status: :running,
      calls: [],
      space: Workspace.new(program.max_list_places),
      outcome: :call(program.main),
      steps: 0,
      started: [],
      output: [],
    }
  }

  state = try after(program, rounds - 1)
  if state.status is not :running { return state }
  if refused_call(program, state) is some(line) {
    return State { ..state, status: :out_of_places(line) }
  }

  worked(program, try moved(program, state))
}

// If the program's next move is a call that would go above the limit, this is that function's line.
pub spec fn refused_call(program: Program, state: State) -> Size? {
  :call(index) = state.outcome else return none
  function = try program.functions.get(index)
  space = try entered(state.space, function.parameter_count, function.variable_count)
  if space.places() > program.max_places { program.nodes[function.root].line } else { none }
}

// If the program's next move is a call or a turn of a loop, this is that function's or loop's line.
pub spec fn next_step(program: Program, state: State) -> Size? {
  at = try next_edge(program, state)
  edge = try program.graph.edges.get(at)
  if state.status is :running and program.is_step(at) {
    program.nodes[edge.from].line
  } else {
    none
  }
}

spec fn next_edge(program: Program, state: State) -> Size? {
  match state.outcome {
    :call(function) => program.nodes[(try program.functions.get(function)).root].next
    :done | :printed(_) => (try current(program, state)).next
    :condition_false => (try current(program, state)).otherwise
  }
}

pub spec fn current(program: Program, state: State) -> Node? {
  try program.nodes.get(try state.calls.last())
}

pub spec fn moved(program: Program, state: State) -> State? {
  at = try next_edge(program, state)
  edge = try program.graph.edges.get(at)
  var next = state
  if program.is_step(at) { next.steps += 1 }
  if state.outcome is :call(index) {
    function = program.functions[index]
    next.space = try entered(next.space, function.parameter_count, function.variable_count)
    next.started = next.started + [function.root]
  } else {
    next.calls = next.calls[..next.calls.size - 1]
  }

  if program.graph.is_root[edge.to] {
    next.space = try left(next.space)
  } else {
    next.calls = next.calls + [edge.to]
  }

  next
}

spec fn worked(program: Program, state: State) -> State? {
  index = state.calls.last() else return State { ..state, status: :finished }
  node = try program.nodes.get(index)
  var next = state
  if not state.space.is_mid_line() { next.started = next.started + [index] }
  match try ran(state.space, node.code) {
    :faulted(message) => next.status = :fault(node.line, message)
    :went_on(space, outcome) => {
      next.space = space
      next.outcome = outcome
      if outcome is :printed(part) { next.output = next.output + [part] }
    }
  }

  next
}

// Whether the program has finished or made a mistake by then, with at most `budget` calls and
// turns. A call that's refused costs no step, but it has to find one left.
pub spec fn ends_within(program: Program, rounds: Int, budget: Int) -> Bool {
  after(program, rounds) is some(state)
    and state.status is not :running
    and state.steps + (if state.status is :out_of_places(_) { 1 } else { 0 }) <= budget
}

// A run is only stopped just before a step, with its whole budget spent (machine.run). So a program
// that can end within its budget is never stopped.
pub proof fn needs_another_step(program: Program, so_far: Int, rounds: Int) {
  require so_far >= 0
  claim if after(program, so_far) is some(state) and next_step(program, state) is not none {
    not ends_within(program, rounds, state.steps)
  }

  only_goes_on(program, rounds, so_far)
  only_goes_on(program, so_far + 1, rounds)
}

// Steps are never given back, and a program that has ended stays ended.
proof fn only_goes_on(program: Program, earlier: Int, later: Int) {
  claim if earlier <= later and after(program, later) is some(last) {
    after(program, earlier) is some(first)
      and first.steps <= last.steps
      and (first.status is :running or last.status == first.status)
  }

  decreases max(later, 0)

  if later > max(earlier, 0) { only_goes_on(program, earlier, later - 1) }
}

// These give the workspace's methods a form that a spec can call. To a proof, a panic gives none.

type Ran = went_on(Workspace, Outcome) | faulted(message: Text)

fn entered(space: Workspace, parameter_count: Size, variable_count: Size) -> Workspace? {
  var next = copy space
  next.enter(parameter_count, variable_count)
  next
}

fn left(space: Workspace) -> Workspace? {
  var next = copy space
  next.leave()
  next
}

fn ran(space: Workspace, code: [Op]) -> Ran? {
  var next = copy space
  outcome = next.run(code) catch fault { return :faulted(fault.message) }
  :went_on(next, outcome)
}
