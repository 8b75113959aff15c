import ./sources

// The meter ignores the lines' code, so each test decides the conditions itself.
const source = """
  fn main() \{
    while true \{
      if true \{
        main()
      }
    }
  }
  """

test "a call and a turn of a loop each cost one step" {
  rewritten = sources.rewritten(source)
  var meter = Meter.new(rewritten, 2)
  expect meter.call(0) == :moved and meter.spent == 1
  expect meter.advance(condition_failed: false) == :moved and meter.spent == 2
  expect meter.advance(condition_failed: true) == :moved and meter.current()?.line == 1
  expect meter.advance(condition_failed: false) == :out_of_fuel(1)
  expect meter.call(0) == :out_of_fuel(0)

  // Leaving is free.
  expect meter.advance(condition_failed: true) == :returned and meter.current() is none
  expect meter.counts() == [1, 2, 1, 0] and meter.spent == 2
}

type Step = call | go_on | fail_condition

test "the counts are right at every point of any run" (steps: List<Step>, budget: u8) {
  rewritten = sources.rewritten(source)
  var meter = Meter.new(rewritten, budget), direct = List.filled(4, 0)
  for step in steps {
    line = meter.current()?.line
    is_call = step == :call or line is none
    move = if is_call {
      meter.call(0)
    } else {
      meter.advance(condition_failed: step == :fail_condition and line != 3)
    }

    if is_call and move is not :out_of_fuel(_) { direct[0] += 1 }
    if move is :moved { direct[try meter.current()?.line] += 1 }
    expect meter.counts() == direct
  }
}
