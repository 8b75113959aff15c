// Runs a rewritten program. The meter says which line is next, and the workspace runs that line.
// All that passes between them is which function is called and whether a condition held.
import ./meter { Meter }
import ./rewriter { Rewritten }
import ./workspace { Outcome, Workspace }

pub type Ending = finished | out_of_fuel(line: Size) | fault(line: Size, message: Text)

// `counts` says how often each node's line started. `started` is the direct record that only proofs
// have, with a node for each time that its line started.
pub data Run { ending: Ending, spent: Size, counts: List<Int>, started: ProofOnly<List<Size>> }

pub fn run<E>(rewritten: Rewritten, budget: Size, print: fn(Str) fails E) -> Run {
  claim if succeeds { result.spent <= budget }
  claim if succeeds and result.ending is :out_of_fuel(_) { result.spent == budget }

  // However the run ends, each line's count is what counting it directly gives.
  claim if succeeds {
    result.counts.size == rewritten.program.nodes.size
      and every node, count in result.counts { count == result.started.count_of(node) }
  }

  // No arrangement of loops and calls runs a line more often than the budget.
  claim if succeeds {
    every count in result.counts { 0 <= count <= budget }
  }

  var meter = Meter.new(rewritten, budget)
  ending = run_to_end(edit meter, print)
  Run { ending, spent: meter.spent, counts: meter.counts(), started: meter.started }
}

fn run_to_end<E>(edit meter: Meter, print: fn(Str) fails E) -> Ending {
  claim meter.budget == old meter.budget and identical(meter.rewritten, old meter.rewritten)
  claim if succeeds and result is :out_of_fuel(_) { meter.spent == meter.budget }

  program = meter.rewritten.program
  var space = Workspace.new(), outcome = Outcome.call(program.main)
  loop {
    invariant meter.budget == old meter.budget and identical(meter.rewritten, old meter.rewritten)

    // Each move spends fuel, returns from a call, or goes on to a line of a higher rank.
    decreases (meter.budget - meter.spent, meter.calls.size, ranks_ahead(meter))

    move = match outcome {
      :call(index) => {
        function = program.functions[index]
        space.enter(function.parameter_count, function.variable_count)
        meter.call(index)
      }
      :printed(text) => {
        print(text)
        meter.advance(condition_failed: false)
      }
      :done => meter.advance(condition_failed: false)
      :condition_false => meter.advance(condition_failed: true)
    }

    match move {
      :out_of_fuel(line) => return :out_of_fuel(line)
      :returned => space.leave()
      :moved => {}
    }

    node = meter.current() else return :finished
    outcome = space.run(node.code) catch fault { return :fault(node.line, fault.message) }
  }
}

spec fn ranks_ahead(meter: Meter) -> Int {
  node = meter.calls.last() else return 0
  Int.max_value() - meter.rewritten.program.nodes[node].rank
}
