const too_large = "the result is too large for a 64-bit number"

fn on_numbers(left: Int, operator: Operator, right: Int) -> Value {
  operator.apply(:number(left), :number(right))
}

test "division rounds down, and a remainder has the divisor's sign" {
  expect on_numbers(7, :divide, 2) == :number(3)
  expect on_numbers(-7, :divide, 2) == :number(-4)
  expect on_numbers(7, :divide, -1) == :number(-7)
  expect on_numbers(-7, :remainder, 2) == :number(1)
  expect on_numbers(7, :remainder, -2) == :number(-1)
  expect on_numbers(Int.min_value(), :remainder, -1) == :number(0)
  expect on_numbers(1, each(:divide, :remainder), 0) fails Fault { message: "division by zero" }
}

test "a result that doesn't fit is a fault, and never wraps" {
  expect on_numbers(Int.max_value(), each(:plus, :times), 2) fails Fault { message: too_large }
  expect on_numbers(Int.min_value(), :minus, 1) fails Fault { message: too_large }
  expect on_numbers(Int.min_value(), :divide, -1) fails Fault { message: too_large }
  expect Value.number(Int.min_value()).negated() fails Fault { message: too_large }
}

test "only values of one kind can be compared" {
  expect Operator.equal.apply(:text(Frozen.of("a")), :text(Frozen.of("a"))) == :truth(true)
  expect Operator.unequal.apply(:truth(true), :truth(false)) == :truth(true)
  expect Operator.equal.apply(:number(1), :nothing) fails Fault {
    message: "can't compare a number with nothing",
  }

  expect Operator.less.apply(:number(1), :truth(true)) fails Fault {
    message: "expected a number, but got true or false",
  }
}

test "no operator panics" (operator: Operator, left: Int, right: Int) {
  _ = on_numbers(left, operator, right) catch _ { :nothing }
}
