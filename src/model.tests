// A plain version of the teaching language, for tests. It makes up programs as trees, and runs them
// by walking those trees and counting every line directly. It uses none of the real code.
import random { Rng }

const function_count = 4

// There are few names, so that a later block often declares one again.
const variable_names: List<Text> = ["a", "b", "fuel", "count", "iffy", "f0", "pop", "write"]
const texts: List<Text> = ["", "tea", `} # é {`]
const arithmetic: List<Text> = ["+", "-", "*", "/", "%"]
const orderings: List<Text> = ["<", "<=", ">", ">="]

type Kind = number | truth | text | nothing | list
type Value = number(Int) | truth(Bool) | text(Text) | nothing | list(Size)

type Expression =
  | literal(Value)
  | variable(Text)
  | prefix(Text, Expression)
  | infix(Expression, Text, Expression)
  | call(function: Size, List<Expression>)
  | list(List<Expression>)
  | item(Expression, position: Expression)
  | builtin(Text, List<Expression>)

data Arm { line: Size, condition: Expression, body: List<Line> }

// With no `else`, `last_line` is the closing `}`, and `last_body` is empty.
type Statement =
  | assign(variable: Text, Expression)
  | replace(variable: Text, position: Expression, Expression)
  | evaluate(Expression)
  | print(List<Expression>)
  | write(List<Expression>)
  | choose(arms: List<Arm>, last_line: Size, last_body: List<Line>)
  | repeat(Expression, List<Line>)
  | for_each(variable: Text, operands: List<Expression>, List<Line>)  // Over `xs`, or `a..b`.
  | leave_loop
  | next_turn
  | give(Expression)

data Line { number: Size, statement: Statement }
data Variable { name: Text, kind: Kind }

data Definition {
  name: Text,
  parameters: List<Variable>,
  gives: Kind,
  line: Size = 0,
  most_variables: Size = 0,
  body: List<Line> = [],
}

// The first definition is `main`. `function` is the one that's being written, and `scope` has its
// variables.
pub type Sample {
  pub readonly lines: List<Text> = [],
  definitions: List<Definition> = [],
  function: Size = 0,
  scope: List<Variable> = [],
  rng: Rng,
}

pub fn Sample.new(seed: u64) -> Sample {
  var sample = Sample { rng: random.new(seed) }
  sample.definitions.push(Definition { name: "main", parameters: [], gives: :nothing })
  for function in 1..function_count {
    names = variable_names[..sample.rng.below(4)]
    parameters = names.map(name => Variable { name, kind: sample.kind() })
    gives: Kind = if sample.rng.below(4) == 0 { :nothing } else { sample.kind() }
    sample.definitions.push(Definition { name: "f{function}", parameters, gives })
  }

  var order = List.filled_by(function_count, function => function)
  sample.rng.shuffle(edit order)
  for function in order { sample.define(function) }
  sample
}

pub fn Sample.text(self) -> Text { @lines.join("\n") }

fn Sample.write(edit self, text: Str) -> Size {
  @lines.push(text)
  @lines.size - 1
}

fn Sample.pick(edit self, choices: [Text]) -> Text { choices[@rng.below(choices.size)] }

fn Sample.kind(edit self) -> Kind {
  match @rng.below(8) {
    0 => :truth
    1 => :text
    2..=3 => :list
    else => :number
  }
}

// A function that should give a value usually ends with a `return`. The rest end with anything.
fn Sample.define(edit self, function: Size) {
  Definition { name, parameters, gives, .. } = @definitions[function]
  (@function, @scope) = (function, parameters)
  line = @write("fn {name}({parameters.map(parameter => parameter.name).join(", ")}) \{")
  var body = @statements(depth: 0, is_in_loop: false)
  if gives != :nothing and @rng.below(8) > 0 {
    body.push(Line { number: @lines.size, statement: @give() })
  }

  _ = @write("}")
  (@definitions[function].line, @definitions[function].body) = (line, body)
}

fn Sample.block(edit self, depth: Int, is_in_loop: Bool) -> List<Line> {
  outer_variables = @scope.size
  body = @statements(depth, is_in_loop)
  @scope.truncate(outer_variables)
  body
}

fn Sample.statements(edit self, depth: Int, is_in_loop: Bool) -> List<Line> {
  var body = List<Line>()
  for _ in 0..@rng.below(if depth == 0 { 9 } else { 4 }) {
    if @rng.below(10) == 0 { _ = @write(@pick(["", "# A comment"])) }
    number = @lines.size
    body.push(Line { number, statement: @statement(depth, is_in_loop) })
  }

  // A block's variables are all in scope at its end.
  edit definition = @definitions[@function]
  definition.most_variables = max(definition.most_variables, @scope.size)
  body
}

fn Sample.statement(edit self, depth: Int, is_in_loop: Bool) -> Statement {
  match @rng.below(29) {
    0..=2 if depth < 3 => @choice(depth, is_in_loop)
    3..=4 if depth < 3 => {
      condition = @expression(:truth, 0)
      _ = @write("while {@source(condition)} \{")
      body = @block(depth + 1, is_in_loop: true)
      _ = @write("}")
      :repeat(condition, body)
    }
    5..=7 if is_in_loop => {
      _ = @write("break")
      :leave_loop
    }
    8 if is_in_loop => {
      _ = @write("continue")
      :next_turn
    }
    9 if depth > 0 or @rng.below(4) == 0 => @give()
    10..=11 => {
      items = List.filled_by(@rng.below(4), _ => @expression(@kind(), 0))
      _ = @write("print({@sources(items)})")
      :print(items)
    }
    12..=14 if @callee() is some(callee) => {
      call = @call(callee, 0)
      _ = @write(@source(call))
      :evaluate(call)
    }
    15..=17 if @operand(:list) is :variable(name) => @list_change(name)
    18..=20 if depth < 3 and @unused_name() is some(name) => @for_each(name, depth)
    21..=23 => {
      items = List.filled_by(@rng.below(4), _ => @expression(@kind(), 0))
      _ = @write("write({@sources(items)})")
      :write(items)
    }
    else => @assignment()
  }
}

fn Sample.unused_name(edit self) -> Text? {
  name = @pick(variable_names)
  if @scope.any(variable => variable.name == name) { none } else { name }
}

fn Sample.for_each(edit self, name: Text, depth: Int) -> Statement {
  kinds: List<Kind> = if @rng.below(2) == 0 { [:list] } else { [:number, :number] }
  operands = kinds.map(kind => @expression(kind, 0))
  _ = @write("for {name} in {operands.map(operand => @source(operand)).join("..")} \{")

  // It counts as three variables, and no expression asks for one that holds `nothing`.
  outer_variables = @scope.size
  @scope.grow_by(2, Variable { name: "", kind: :nothing })
  @scope.push(Variable { name, kind: :number })
  body = @block(depth + 1, is_in_loop: true)
  @scope.truncate(outer_variables)
  _ = @write("}")
  :for_each(name, operands, body)
}

fn Sample.list_change(edit self, name: Text) -> Statement {
  if @rng.below(3) == 0 {
    (position, item) = (@position(0), @item(0))
    _ = @write("{name}[{@source(position)}] = {@source(item)}")
    return :replace(name, position, item)
  }

  list = @expression(:list, 0)
  call: Expression = if @rng.below(3) == 0 {
    :builtin("pop", [list])
  } else {
    :builtin("push", [list, @item(0)])
  }

  _ = @write(@source(call))
  :evaluate(call)
}

// Most items are numbers, and most positions are low, so that many programs go on.
fn Sample.item(edit self, depth: Int) -> Expression {
  @expression(if @rng.below(12) == 0 { @kind() } else { :number }, depth + 1)
}

fn Sample.position(edit self, depth: Int) -> Expression {
  match @rng.below(8) {
    0 => @expression(:number, depth + 1)
    1..=2 => :infix(@expression(:number, depth + 1), "%", :literal(:number(2)))
    else => :literal(:number(0))
  }
}

fn Sample.give(edit self) -> Statement {
  kind = @definitions[@function].gives
  if kind == :nothing {
    _ = @write("return")
    return :give(:literal(:nothing))
  }

  value = @expression(kind, 0)
  _ = @write("return {@source(value)}")
  :give(value)
}

// Declares the name that it picks, unless that's in scope already.
fn Sample.assignment(edit self) -> Statement {
  name = @pick(variable_names)
  declared: Kind? = @scope.first_where(variable => variable.name == name)?.kind
  kind = declared else @kind()
  var value = @expression(kind, 0)

  // A number often moves on from its last value, so that loops can end.
  if declared == :number and @rng.below(2) == 0 { value = :infix(:variable(name), "+", value) }
  if declared is none { @scope.push(Variable { name, kind }) }
  _ = @write("{if declared is none { "let " } else { "" }}{name} = {@source(value)}")
  :assign(name, value)
}

fn Sample.choice(edit self, depth: Int, is_in_loop: Bool) -> Statement {
  var arms = List<Arm>()
  while arms.is_empty() or @rng.below(3) == 0 {
    condition = @expression(:truth, 0)
    line = @write("{if arms.is_empty() { "if" } else { "} else if" }} {@source(condition)} \{")
    arms.push(Arm { line, condition, body: @block(depth + 1, is_in_loop) })
  }

  if @rng.below(2) == 0 { return :choose(arms, @write("}"), []) }
  last_line = @write("} else \{")
  last_body = @block(depth + 1, is_in_loop)
  _ = @write("}")
  :choose(arms, last_line, last_body)
}

// Most calls go to a later function, so that many programs finish.
fn Sample.callee(edit self) -> Size? {
  callee = @rng.below(function_count)
  if callee > @function or @rng.below(6) == 0 { callee } else { none }
}

fn Sample.call(edit self, callee: Size, depth: Int) -> Expression {
  kinds = @definitions[callee].parameters.map(parameter => parameter.kind)
  :call(callee, kinds.map(kind => @expression(kind, depth + 1)))
}

// Now and then it gives the wrong kind of value, as a student might.
fn Sample.expression(edit self, wanted: Kind, depth: Int) -> Expression {
  is_mistake = @rng.below(150) == 0
  kind = if is_mistake { @kind() } else { wanted }
  if depth >= 3 { return @operand(kind) }
  if @rng.below(2) == 0 and @callee() is some(callee) {
    if is_mistake or @definitions[callee].gives == kind { return @call(callee, depth) }
  }

  match (kind, @rng.below(12)) {
    (:number, 0) => :prefix("-", @expression(:number, depth + 1))
    (:number, 1..=4) => @infix(@pick(arithmetic), :number, depth)
    (:number, 5) => :item(@expression(:list, depth + 1), @position(depth))
    (:number, 6) => :builtin(@pick(["len", "len", "pop"]), [@expression(:list, depth + 1)])
    (:list, 0..=2) => :list(List.filled_by(@rng.below(5), _ => @item(depth)))
    (:truth, 0) => :prefix("not ", @expression(:truth, depth + 1))
    (:truth, 1..=2) => @infix(@pick(["and", "or"]), :truth, depth)
    (:truth, 3..=4) => @infix(@pick(["==", "!="]), @kind(), depth)
    (:truth, 5..=9) => @infix(@pick(orderings), :number, depth)
    else => @operand(kind)
  }
}

fn Sample.infix(edit self, operator: Text, kind: Kind, depth: Int) -> Expression {
  :infix(@expression(kind, depth + 1), operator, @expression(kind, depth + 1))
}

fn Sample.operand(edit self, kind: Kind) -> Expression {
  names = @scope.filter(variable => variable.kind == kind).map(variable => variable.name)
  if not names.is_empty() and @rng.below(3) > 0 { return :variable(@pick(names)) }
  if kind == :list {
    return :list(List.filled_by(1 + @rng.below(3), _ => @operand(:number)))
  }

  :literal(match kind {
    :truth => :truth(@rng.below(2) == 0)
    :text => :text(@pick(texts))
    else => :number(if @rng.below(60) == 0 { Int.max_value() } else { @rng.below(12) })
  })
}

// This follows README.md's list of operators, loosest first.
table tightness(operator: Str) -> Int {
  "or"              => 1
  "and"             => 2
  "+" or "-"        => 5
  "*" or "/" or "%" => 6
  else              => 4
}

// Writes only the parentheses that are needed where nothing looser than `floor` may stand.
fn Sample.source(self, expression: Expression, floor: Int = 0) -> Text {
  (level, text) = match expression {
    :literal(:text(text)) => return "\"{text}\""
    :literal(value) => return value.printed([])
    :variable(name) => return name
    :call(function, arguments) => return "{@definitions[function].name}({@sources(arguments)})"
    :list(items) => return "[{@sources(items)}]"
    :item(list, position) => return "{@source(list, 8)}[{@source(position)}]"
    :builtin(name, arguments) => return "{name}({@sources(arguments)})"
    :prefix(operator, operand) => {
      level = if operator == "-" { 7 } else { 3 }
      (level, "{operator}{@source(operand, level)}")
    }
    :infix(left, operator, right) => {
      level = tightness(operator)
      left_floor = if level == tightness("==") { level + 1 } else { level }
      (level, "{@source(left, left_floor)} {operator} {@source(right, level + 1)}")
    }
  }

  if level < floor { "({text})" } else { text }
}

fn Sample.sources(self, items: [Expression]) -> Text { items.map(item => @source(item)).join(", ") }

fn Value.printed(self, lists: [List<Value>]) -> Text {
  match self {
    :number(number) => "{number}"
    :truth(truth) => "{truth}"
    :text(text) => text
    :nothing => "nothing"
    :list(id) => {
      words = lists[id].map(item => {
        if item is :text(text) { "\"{text}\"" } else { item.printed(lists) }
      })

      "[{words.join(", ")}]"
    }
  }
}

pub type Stop = no_fuel(line: Size) | error(line: Size)

// `entries` counts how often each line's block was entered. An `if` with no `else` has an empty one
// at its `}`. `places` is how many the unfinished calls hold. `lists` has every list that was ever
// made, and `held` has all values in use but the innermost call's variables.
pub data Tally {
  budget: Int,
  max_places: Int,
  max_list_places: Int,
  spent: Int = 0,
  places: Int = 0,
  lists: List<List<Value>> = [],
  held: List<Value> = [],
  counts: List<Int>,
  entries: List<Int>,
  output: List<Text> = [],
  unfinished_line: Text = "",
  ended_mid_line: Bool = false,
  stop: Stop? = none,
}

type Flow = onward | broke | continued | returned(Value)
type Variables = Map<Text, Value>

pub fn Sample.run(
  self,
  budget: Int,
  max_places: Int = 10_000_000,
  max_list_places: Int = 2_000_000,
) -> Tally {
  zeros = List.filled(@lines.size, 0)
  var tally = Tally { budget, max_places, max_list_places, counts: zeros, entries: zeros }
  _ = tally.call(self, 0, []) catch stop {
    tally.stop = stop
    :nothing
  }

  tally.ended_mid_line = tally.unfinished_line != ""
  if tally.ended_mid_line { tally.end_line() }
  tally
}

fn Tally.end_line(edit self) { @output.push(replace(edit @unfinished_line, "")) }

fn Tally.charge(edit self, line: Size) {
  if @spent == @budget { fail Stop.no_fuel(line) }
  @spent += 1
  @entries[line] += 1
}

fn Tally.call(edit self, sample: Sample, function: Size, arguments: [Value]) -> Value {
  definition = sample.definitions[function]
  held = 1 + definition.most_variables
  if @spent == @budget { fail Stop.no_fuel(definition.line) }
  if @places + held > @max_places { fail Stop.error(definition.line) }
  @places += held
  @charge(definition.line)
  @counts[definition.line] += 1
  var variables = Map<Text, Value>()
  for at, parameter in definition.parameters { variables[parameter.name] = arguments[at] }
  flow = @block(sample, definition.body, edit variables)
  @places -= held
  :returned(value) = flow else return :nothing
  value
}

fn Tally.block(edit self, sample: Sample, body: [Line], edit variables: Variables) -> Flow {
  outer_names = variables.keys()
  var flow = Flow.onward
  for line in body {
    flow = @statement(sample, line, edit variables)
    if flow is not :onward { break }
  }

  variables.retain((name, _) => outer_names.has(name))
  flow
}

fn Tally.statement(edit self, sample: Sample, line: Line, edit variables: Variables) -> Flow {
  at = line.number
  @counts[at] += 1
  match line.statement {
    :assign(name, expression) => {
      value = @value(sample, expression, at, variables)
      variables[name] = value
    }
    :replace(name, position, item) => {
      operands = @values(sample, [:variable(name), position, item], at, variables)
      [:list(id), :number(index), value] = operands else fail Stop.error(at)
      if @lists[id].get(index) is none or value is :list(_) { fail Stop.error(at) }
      @lists[id][index] = value
    }
    :evaluate(call) => _ = @value(sample, call, at, variables)
    :print(items) | :write(items) => {
      printed = @values(sample, items, at, variables).map(value => value.printed(@lists))
      @unfinished_line.add(printed.join(" "))
      if line.statement is :print(_) { @end_line() }
    }
    :leave_loop => return :broke
    :next_turn => return :continued
    :give(value) => return :returned(@value(sample, value, at, variables))
    :choose(arms, last_line, last_body) => {
      for index, arm in arms {
        if index > 0 { @counts[arm.line] += 1 }
        if not @holds(sample, arm.condition, arm.line, variables) { continue }
        @entries[arm.line] += 1
        return @block(sample, arm.body, edit variables)
      }

      @entries[last_line] += 1
      return @block(sample, last_body, edit variables)
    }
    :repeat(condition, body) => while @holds(sample, condition, at, variables) {
      @charge(at)
      match @block(sample, body, edit variables) {
        :broke => break
        :returned(value) => return :returned(value)
        :onward | :continued => @counts[at] += 1
      }
    }
    :for_each(name, operands, body) => {
      over = @values(sample, operands, at, variables)
      @held.push(over[0])
      var turn = 0, flow = Flow.onward
      while @value_for_turn(over, turn, at) is some(value) {
        @charge(at)
        variables[name] = value
        flow = @block(sample, body, edit variables)
        _ = variables.swap_remove(name)
        if flow is :broke | :returned(_) { break }
        @counts[at] += 1
        turn += 1
      }

      _ = @held.pop()
      if flow is :returned(_) { return flow }
    }
  }

  :onward
}

fn Tally.value_for_turn(self, over: [Value], turn: Int, at: Size) -> Value? {
  match over {
    [:list(id)] => @lists[id].get(turn)
    [:number(first), :number(end)] => if first + turn < end { :number(first + turn) } else { none }
    else => fail Stop.error(at)
  }
}

fn Tally.holds(
  edit self,
  sample: Sample,
  test: Expression,
  at: Size,
  variables: Variables,
) -> Bool {
  :truth(truth) = @value(sample, test, at, variables) else fail Stop.error(at)
  truth
}

fn Tally.value(edit self, sample: Sample, of: Expression, at: Size, variables: Variables) -> Value {
  match of {
    :literal(value) => value
    :variable(name) => variables[name]
    :call(function, arguments) => {
      passed = @values(sample, arguments, at, variables)
      @held.extend(variables.values())
      value = @call(sample, function, passed)
      @held.truncate(@held.size - variables.size)
      value
    }
    :list(items) => {
      values = @values(sample, items, at, variables)
      if values.any(value => value is :list(_)) { fail Stop.error(at) }
      @lists.push(values)
      @check_list_places(@lists.size - 1, at, variables)
      :list(@lists.size - 1)
    }
    :item(list, position) => {
      operands = @values(sample, [list, position], at, variables)
      [:list(id), :number(index)] = operands else fail Stop.error(at)
      @lists[id].get(index) else fail Stop.error(at)
    }
    :builtin(name, arguments) =>
      @builtin(name, @values(sample, arguments, at, variables), at, variables)
    :prefix("-", operand) =>
      combine(:number(0), "-", @value(sample, operand, at, variables)) else fail Stop.error(at)
    :prefix(_, operand) => :truth(not @holds(sample, operand, at, variables))
    :infix(left, "and", right) =>
      :truth(@holds(sample, left, at, variables) and @holds(sample, right, at, variables))
    :infix(left, "or", right) =>
      :truth(@holds(sample, left, at, variables) or @holds(sample, right, at, variables))
    :infix(left, operator, right) => {
      sides = @values(sample, [left, right], at, variables)
      combine(sides[0], operator, sides[1]) else fail Stop.error(at)
    }
  }
}

fn Tally.builtin(edit self, name: Str, operands: [Value], at: Size, variables: Variables) -> Value {
  :list(id) = operands[0] else fail Stop.error(at)
  if name == "len" { return :number(@lists[id].size) }
  if name == "pop" { return @lists[id].pop() else fail Stop.error(at) }
  if operands[1] is :list(_) { fail Stop.error(at) }
  @lists[id].push(operands[1])
  @check_list_places(id, at, variables)
  :nothing
}

// Looks for every list that's still held, now that one has been made or has grown.
fn Tally.check_list_places(self, grown: Size, at: Size, variables: Variables) {
  var ids = Set.of([grown])
  for value in @held + variables.values() {
    if value is :list(id) { ids.add(id) }
  }

  if ids.keys().sum(id => 1 + @lists[id].size) > @max_list_places { fail Stop.error(at) }
}

// Each value holds a place while the later ones are worked out.
fn Tally.values(
  edit self,
  sample: Sample,
  items: [Expression],
  at: Size,
  variables: Variables,
) -> List<Value> {
  for item in items {
    value = @value(sample, item, at, variables)
    @held.push(value)
    @places += 1
  }

  @places -= items.size
  @held.split_off(@held.size - items.size)
}

// Returns none for an error.
fn combine(left: Value, operator: Str, right: Value) -> Value? {
  if operator is "==" | "!=" {
    are_alike =
      (left, right) is (:number(_), :number(_)) | (:truth(_), :truth(_)) | (:text(_), :text(_))
    return if are_alike { :truth((left == right) == (operator == "==")) } else { none }
  }

  (:number(first), :number(second)) = (left, right) else return none
  (a, b) = (i128(first), i128(second))
  exact = match operator {
    "<" => return :truth(a < b)
    "<=" => return :truth(a <= b)
    ">" => return :truth(a > b)
    ">=" => return :truth(a >= b)
    "+" => a + b
    "-" => a - b
    "*" => a * b
    "/" if b != 0 => (a - (a % b + b) % b) / b
    "%" if b != 0 => (a % b + b) % b
    else => return none
  }

  :number(try Int.of(exact))
}
