// Runs a rewritten program. The meter says which line is next, and the workspace runs that line.
// All that passes between them is which function is called and whether a condition held.
import ./meter { Meter }
import ./parts { Part }
import ./plain { State }
import ./program { Program }
import ./rewriter { Rewritten }
import ./workspace { Op, Outcome, Workspace }

pub type Ending =
  | finished
  | out_of_fuel(line: Size)
  | out_of_places(line: Size)
  | fault(line: Size, message: Text)

// `counts` says how often each node's line started. `started` is the direct record that only proofs
// have, with a node for each time that its line started.
pub data Run { ending: Ending, spent: Size, counts: List<Int>, started: ProofOnly<List<Size>> }

pub fn run<E>(rewritten: Rewritten, budget: Size, print: fn(Part) fails E) -> Run {
  claim if succeeds { result.spent <= budget }
  claim if succeeds and result.ending is :out_of_fuel(_) { result.spent == budget }
  claim if succeeds and result.ending is :out_of_places(_) { result.spent < budget }

  // The workspace runs just the code that the plain program would, with just the same values, and
  // the output is the same too. So none of that depends on the fuel or the counters.
  claim before Workspace.run(space, code) { is_next_line(rewritten.program, space, code) }
  claim before show(printed, _) { is_next_output(rewritten.program, printed) }

  // It ends as the plain program does, or else just before one of its calls or turns. By then that
  // has made `spent` of those, started the same lines and printed nothing more.
  claim if succeeds {
    is_plain_ending(rewritten.program, result.ending, result.spent, result.started)
  }

  // A program that can end within the budget is never stopped.
  claim every rounds: Int {
    if succeeds and plain.ends_within(rewritten.program, rounds, budget) {
      result.ending is not :out_of_fuel(_)
    }
  }

  // Whatever the budget, no line runs while unfinished calls have piled up beyond the limit.
  claim before Workspace.run(space, _) { space.fits_in(rewritten.program.max_places) }

  // However the run ends, each line's count is what counting it directly gives.
  claim if succeeds {
    result.counts.size == rewritten.program.nodes.size
      and every node, count in result.counts { count == result.started.count_of(node) }
  }

  // No arrangement of loops and calls runs a line more often than the budget.
  claim if succeeds {
    every count in result.counts { 0 <= count <= budget }
  }

  var meter = Meter.new(rewritten, budget)
  ending = run_to_end(edit meter, print)
  prove every rounds: Int {
    if plain.ends_within(rewritten.program, rounds, budget) { ending is not :out_of_fuel(_) }
  } by {
    plain.needs_another_step(rewritten.program, Workspace.run.calls.size, rounds)
  }

  Run { ending, spent: meter.spent, counts: meter.counts(), started: meter.started }
}

fn run_to_end<E>(edit meter: Meter, print: fn(Part) fails E) -> Ending {
  proved require meter.spent == 0 and meter.calls.is_empty() and meter.started.is_empty()
  claim meter.budget == old meter.budget and identical(meter.rewritten, old meter.rewritten)
  claim if succeeds and result is :out_of_fuel(_) { meter.spent == meter.budget }
  claim if succeeds and result is :out_of_places(_) { meter.spent < meter.budget }
  claim before Workspace.run(space, code) {
    is_next_line((old meter).rewritten.program, space, code)
  }

  claim before Workspace.run(space, _) { space.fits_in((old meter).rewritten.program.max_places) }
  claim before show(printed, _) { is_next_output((old meter).rewritten.program, printed) }
  claim if succeeds {
    is_plain_ending(meter.rewritten.program, result, meter.spent, meter.started)
  }

  program = meter.rewritten.program
  var space = Workspace.new(program.max_list_places), outcome = Outcome.call(program.main)
  loop {
    invariant meter.budget == old meter.budget and identical(meter.rewritten, old meter.rewritten)
    invariant plain_state(program) is some(state)
      and keeps_pace(state, meter, space)
      and state.started == meter.started
      and identical(state.outcome, outcome)
      and state.output.size == show.calls.size + (if outcome is :printed(_) { 1 } else { 0 })
      and if outcome is :printed(printed) { identical(state.output[show.calls.size], printed) }
    invariant space.has_calls(meter.calls.size) and space.fits_in(program.max_places)
    invariant if meter.calls.is_empty() {
      outcome is :call(_)
    } else {
      space.is_mid_line() == (outcome is :call(_))
    }

    // Each move spends fuel, returns from a call, or goes on to a line of a higher rank.
    decreases (meter.budget - meter.spent, meter.calls.size, ranks_ahead(meter))

    move = match outcome {
      :call(index) => {
        function = program.functions[index]
        space.enter(function.parameter_count, function.variable_count)

        // A call that doesn't fit is neither charged nor counted. With no fuel, the meter stops it.
        if space.places() > program.max_places and meter.spent < meter.budget {
          line = program.nodes[function.root].line
          prove is_plain_ending(program, :out_of_places(line), meter.spent, meter.started)
          return :out_of_places(line)
        }

        meter.call(index)
      }
      :printed(printed) => {
        show(printed, print)

        // The part shares its lists, so it has to go before they can be changed without a copy.
        outcome = :done
        meter.advance(condition_failed: false)
      }
      :done => meter.advance(condition_failed: false)
      :condition_false => meter.advance(condition_failed: true)
    }

    match move {
      :out_of_fuel(line) => return :out_of_fuel(line)
      :returned => space.leave()
      :moved => {}
    }

    prove plain_state(program) is some(state)
      and plain.moved(program, state) is some(next)
      and keeps_pace(next, meter, space)
      and next.output.size == show.calls.size
      and meter.started
        == if meter.calls.last() is some(line) and not space.is_mid_line() {
          next.started + [line]
        } else {
          next.started[..]
        }

    prove plain_state(program) is some(state) and plain.refused_call(program, state) is none
    prove space.has_calls(meter.calls.size)

    node = meter.current() else {
      prove is_plain_ending(program, :finished, meter.spent, meter.started)
      return :finished
    }

    outcome = space.run(node.code) catch fault {
      prove is_plain_ending(program, :fault(node.line, fault.message), meter.spent, meter.started)
      return :fault(node.line, fault.message)
    }
  }
}

// A claim can name this function's calls, but not a parameter's, so all output goes through here.
fn show<E>(printed: Part, print: fn(Part) fails E) { print(printed) }

// Where the plain program is, once it has run code as many times as the real workspace has.
spec fn plain_state(program: Program) -> State? { plain.after(program, Workspace.run.calls.size) }

spec fn keeps_pace(state: State, meter: Meter, space: Workspace) -> Bool {
  state.status is :running
    and state.calls == meter.calls
    and state.steps == meter.spent
    and identical(state.space, space)
}

spec fn is_next_line(program: Program, space: Workspace, code: [Op]) -> Bool {
  plain_state(program) is some(state)
    and state.status is :running
    and plain.moved(program, state) is some(next)
    and identical(space, next.space)
    and plain.current(program, next) is some(node)
    and identical(code, node.code[..])
}

spec fn is_next_output(program: Program, printed: Part) -> Bool {
  plain_state(program) is some(state)
    and state.output.size == show.calls.size + 1
    and identical(state.output[show.calls.size], printed)
}

// The round that finishes a program, or refuses a call, runs no code.
spec fn is_plain_ending(program: Program, ending: Ending, spent: Int, started: [Size]) -> Bool {
  rounds = Workspace.run.calls.size + (if ending is :finished | :out_of_places(_) { 1 } else { 0 })
  plain.after(program, rounds) is some(state)
    and state.steps == spent
    and state.started == started
    and state.output.size == show.calls.size
    and match ending {
      :finished => state.status is :finished
      :out_of_places(line) => state.status == :out_of_places(line)
      :fault(line, message) => state.status == :fault(line, message)
      :out_of_fuel(line) => plain.next_step(program, state) == line
    }
}

spec fn ranks_ahead(meter: Meter) -> Int {
  node = meter.calls.last() else return 0
  Int.max_value() - meter.rewritten.program.nodes[node].rank
}
