// A plain version of the teaching language, for tests. It makes up programs as trees, and runs them
// by walking those trees and counting every line directly. It uses none of the real code.
import random { Rng }

const function_count = 3
const variable_names: List<Text> = ["a", "b"]

type Number =
  | literal(Int)
  | variable(Size)
  | sum(Number, Number)
  | difference(Number, Number)
  | remainder(Number, Number)
  | call(function: Size, Number, Number)

type Condition =
  | always
  | less(Number, Number)
  | negation(Condition)
  | both(Condition, Condition)
  | either(Condition, Condition)

data Arm { line: Size, condition: Condition, body: List<Line> }

// With no `else`, `last_line` is the closing `}`, and `last_body` is empty.
type Statement =
  | assign(variable: Size, Number)
  | print(Number)
  | choose(arms: List<Arm>, last_line: Size, last_body: List<Line>)
  | repeat(Condition, List<Line>)
  | leave_loop
  | next_turn
  | give(Number)

data Line { number: Size, statement: Statement }
data Definition { line: Size, body: List<Line> }

// Every function takes `a` and `b`, and ends with a `return`. The last definition is `main`.
pub type Sample { pub readonly lines: List<Text>, definitions: List<Definition>, rng: Rng }

pub fn Sample.new(seed: u64) -> Sample {
  var sample = Sample { lines: [], definitions: [], rng: random.new(seed) }
  for function in 0..function_count {
    line = sample.write("fn f{function}(a, b) \{")
    var body = sample.block(function, depth: 0, is_in_loop: false)
    body.push(Line { number: sample.write("return a"), statement: :give(:variable(0)) })
    _ = sample.write("}")
    sample.definitions.push(Definition { line, body })
  }

  line = sample.write("fn main() \{")
  start = Number.call(0, :literal(1), :literal(5))
  body = [Line { number: sample.write("print({start.source()})"), statement: :print(start) }]
  _ = sample.write("}")
  sample.definitions.push(Definition { line, body: copy body })
  sample
}

fn Sample.write(edit self, text: Str) -> Size {
  @lines.push(text)
  @lines.size - 1
}

fn Sample.block(edit self, function: Size, depth: Int, is_in_loop: Bool) -> List<Line> {
  var body = List<Line>()
  for _ in 0..@rng.below(if depth == 0 { 6 } else { 4 }) {
    if @rng.below(10) == 0 { _ = @write("# A comment") }
    number = @lines.size
    body.push(Line { number, statement: @statement(function, depth, is_in_loop) })
  }

  body
}

fn Sample.statement(edit self, function: Size, depth: Int, is_in_loop: Bool) -> Statement {
  match @rng.below(14) {
    0..=2 if depth < 3 => @choice(function, depth, is_in_loop)
    3..=4 if depth < 3 => {
      condition = @condition(function, 0)
      _ = @write("while {condition.source()} \{")
      body = @block(function, depth + 1, is_in_loop: true)
      _ = @write("}")
      :repeat(condition, body)
    }
    5..=6 if is_in_loop => {
      _ = @write("break")
      :leave_loop
    }
    7 if is_in_loop => {
      _ = @write("continue")
      :next_turn
    }
    8 if depth > 0 => {
      value = @number(function, 0)
      _ = @write("return {value.source()}")
      :give(value)
    }
    9 => {
      value = @number(function, 0)
      _ = @write("print({value.source()})")
      :print(value)
    }
    else => {
      variable = @rng.below(2)
      value = Number.sum(:variable(variable), @number(function, 1))
      _ = @write("{variable_names[variable]} = {value.source()}")
      :assign(variable, value)
    }
  }
}

fn Sample.choice(edit self, function: Size, depth: Int, is_in_loop: Bool) -> Statement {
  var arms = List<Arm>()
  while arms.is_empty() or @rng.below(3) == 0 {
    condition = @condition(function, 0)
    line = @write("{if arms.is_empty() { "if" } else { "} else if" }} {condition.source()} \{")
    arms.push(Arm { line, condition, body: @block(function, depth + 1, is_in_loop) })
  }

  if @rng.below(2) == 0 { return :choose(arms, @write("}"), []) }
  last_line = @write("} else \{")
  last_body = @block(function, depth + 1, is_in_loop)
  _ = @write("}")
  :choose(arms, last_line, last_body)
}

// Most calls go to a later function, so that many programs finish.
fn Sample.number(edit self, function: Size, depth: Int) -> Number {
  callee = if @rng.below(8) == 0 { @rng.below(function_count) } else { function + 1 }
  match if depth < 2 { @rng.below(12) } else { 11 - @rng.below(6) } {
    0 => :sum(@number(function, depth + 1), @number(function, depth + 1))
    1 => :difference(@number(function, depth + 1), @number(function, depth + 1))
    2 => :remainder(@number(function, depth + 1), :literal(@rng.below(12)))
    3..=5 if callee < function_count =>
      :call(callee, @number(function, depth + 1), @number(function, depth + 1))
    6..=8 => :variable(@rng.below(2))
    else => :literal(@rng.below(9))
  }
}

fn Sample.condition(edit self, function: Size, depth: Int) -> Condition {
  match @rng.below(12) {
    0 if depth < 2 => :negation(@condition(function, depth + 1))
    1 if depth < 2 => :both(@condition(function, depth + 1), @condition(function, depth + 1))
    2 if depth < 2 => :either(@condition(function, depth + 1), @condition(function, depth + 1))
    3 => :always
    else => :less(:variable(@rng.below(2)), @number(function, 1))
  }
}

fn Number.source(self) -> Text {
  match self {
    :literal(value) => "{value}"
    :variable(variable) => variable_names[variable]
    :sum(a, b) => "({a.source()} + {b.source()})"
    :difference(a, b) => "({a.source()} - {b.source()})"
    :remainder(a, b) => "({a.source()} % {b.source()})"
    :call(function, a, b) => "f{function}({a.source()}, {b.source()})"
  }
}

fn Condition.source(self) -> Text {
  match self {
    :always => "true"
    :less(a, b) => "{a.source()} < {b.source()}"
    :negation(a) => "(not {a.source()})"
    :both(a, b) => "({a.source()} and {b.source()})"
    :either(a, b) => "({a.source()} or {b.source()})"
  }
}

pub type Stop = no_fuel(line: Size) | error(line: Size)

// `entries` counts how often each line's block was entered. An `if` with no `else` has an empty one
// at its `}`.
pub data Tally {
  budget: Int,
  spent: Int = 0,
  counts: List<Int>,
  entries: List<Int>,
  output: List<Text> = [],
  stop: Stop? = none,
}

type Flow = onward | broke | continued | returned(Int)

pub fn Sample.run(self, budget: Int) -> Tally {
  zeros = List.filled(@lines.size, 0)
  var tally = Tally { budget, counts: zeros, entries: zeros }
  _ = tally.call(self, function_count, [0, 0]) catch stop {
    tally.stop = stop
    0
  }

  tally
}

fn Tally.charge(edit self, line: Size) {
  if @spent == @budget { fail Stop.no_fuel(line) }
  @spent += 1
  @entries[line] += 1
}

fn Tally.call(edit self, sample: Sample, function: Size, take variables: [Int; 2]) -> Int {
  definition = sample.definitions[function]
  @charge(definition.line)
  @counts[definition.line] += 1
  if @block(sample, definition.body, edit variables) is :returned(value) { value } else { 0 }
}

fn Tally.block(edit self, sample: Sample, body: [Line], edit variables: [Int; 2]) -> Flow {
  for line in body {
    flow = @statement(sample, line, edit variables)
    if flow is not :onward { return flow }
  }

  :onward
}

fn Tally.statement(edit self, sample: Sample, line: Line, edit variables: [Int; 2]) -> Flow {
  at = line.number
  @counts[at] += 1
  match line.statement {
    :assign(variable, value) => variables[variable] = @value(sample, value, at, variables)
    :print(value) => {
      printed = @value(sample, value, at, variables)
      @output.push("{printed}")
    }
    :leave_loop => return :broke
    :next_turn => return :continued
    :give(value) => return :returned(@value(sample, value, at, variables))
    :choose(arms, last_line, last_body) => {
      for index, arm in arms {
        if index > 0 { @counts[arm.line] += 1 }
        if not @holds(sample, arm.condition, arm.line, variables) { continue }
        @entries[arm.line] += 1
        return @block(sample, arm.body, edit variables)
      }

      @entries[last_line] += 1
      return @block(sample, last_body, edit variables)
    }
    :repeat(condition, body) => while @holds(sample, condition, at, variables) {
      @charge(at)
      match @block(sample, body, edit variables) {
        :broke => break
        :returned(value) => return :returned(value)
        :onward | :continued => @counts[at] += 1
      }
    }
  }

  :onward
}

fn Tally.holds(edit self, sample: Sample, test: Condition, at: Size, variables: [Int; 2]) -> Bool {
  match test {
    :always => true
    :less(a, b) => @value(sample, a, at, variables) < @value(sample, b, at, variables)
    :negation(a) => not @holds(sample, a, at, variables)
    :both(a, b) => @holds(sample, a, at, variables) and @holds(sample, b, at, variables)
    :either(a, b) => @holds(sample, a, at, variables) or @holds(sample, b, at, variables)
  }
}

fn Tally.value(edit self, sample: Sample, number: Number, at: Size, variables: [Int; 2]) -> Int {
  (first, second) = match number {
    :literal(value) => return value
    :variable(variable) => return variables[variable]
    :sum(a, b) | :difference(a, b) | :remainder(a, b) | :call(_, a, b) =>
      (@value(sample, a, at, variables), @value(sample, b, at, variables))
  }

  exact = match number {
    :sum(_, _) => first.checked_add(second)
    :difference(_, _) => first.checked_sub(second)
    :call(function, _, _) => @call(sample, function, [first, second])
    else => if second == 0 { none } else { (first % second + second) % second }
  }

  exact else fail Stop.error(at)
}
