// Reads an expression, and compiles it to a workspace's operations.
import scan { Scanner }
import ./values { Level, Operator }
import ./workspace { Builtin, Op }

const digits = ascii_set("0123456789")

pub const name_chars = ascii_set_where(c => c is 'a'..='z' | 'A'..='Z' | '0'..='9' | '_')

const keywords: List<Text> = [
  "and", "break", "continue", "else", "false", "fn", "for", "if", "in", "let", "not", "or", "print",
  "return", "true", "while",
]

pub data Signature { index: Size, parameter_count: Size }

// All that a line may name. A variable's slot is its place in the order of declaration.
pub data Names { functions: Map<Text, Signature> = Map(), slots: Map<Text, Size> = Map() }

// Returns where the next token starts.
pub fn token_start(edit input: Scanner) -> Size {
  _ = input.skip_to_token()
  input.offset()
}

pub fn expect_symbol(edit input: Scanner, symbol: Str) {
  if not input.eat_token(symbol) { fail input.error("expected `{symbol}`") }
}

// Reads the name of a variable or a function. The rewriter's names start with `$`, which is in no
// name that this accepts.
pub fn read_name(edit input: Scanner, expected: Str = "a name") -> Text {
  start = token_start(edit input)
  if input.peek_byte() == '$' { fail input.error("`$` is only for what the rewriter adds") }
  name = input.eat_word(name_chars)
  if name.is_empty() or name[0].is_digit() { fail input.error_at(start, "expected {expected}") }
  if keywords.has(name) {
    fail input.error_at(start, "expected {expected}, but `{name}` is a keyword")
  }

  name
}

// Reads the parameters, arguments or items after a `(` or `[` that has been read, and then `end`.
// Returns how many there were.
pub fn read_comma_separated<E>(
  edit input: Scanner,
  end: Str,
  read_item: fn(edit Scanner) fails E,
) -> Size {
  claim if succeeds { input.remaining() <= (old input).remaining() }

  if input.eat_token(end) { return 0 }
  var count = 0
  loop {
    decreases input.remaining()

    read_item(edit input)
    count += 1
    if input.eat_token(end) { return count }
    if not input.eat_token(",") { fail input.error("expected `,` or `{end}`") }
  }
}

pub fn Names.slot(self, name: Str, input: Scanner, start: Size) -> Size {
  @slots.get(name) else fail input.error_at(start, "there's no variable `{name}` here")
}

// Whether a call of this name is the statement `write`, which a student's own function replaces.
pub fn Names.is_write(self, name: Str) -> Bool { name == "write" and not @functions.has(name) }

// The operation that a call of this name stands for, and how many arguments it takes. A student's
// own function comes first.
fn Names.callee(self, name: Str) -> (Op, Size)? {
  if @functions.get(name) is some(own) { return (:call(own.index), own.parameter_count) }
  builtin = try Builtin.from_name(name)
  (:builtin(builtin), builtin.parameter_count)
}

pub fn compile(edit input: Scanner, names: Names, edit code: List<Op>) {
  claim if succeeds { input.remaining() <= (old input).remaining() }

  compile_tighter_than(0, edit input, names, edit code)
}

// Compiles as much as is joined by operators that bind tighter than `floor`.
fn compile_tighter_than(floor: Int, edit input: Scanner, names: Names, edit code: List<Op>) {
  max_depth 500
  claim if succeeds { input.remaining() <= (old input).remaining() }

  compile_operand(edit input, names, edit code)
  while input.eat_token("[") {
    decreases input.remaining()

    compile_position(edit input, names, edit code)
    code.push(:read_item)
  }

  var has_compared = false
  loop {
    decreases input.remaining()

    start = token_start(edit input)
    if Level.either.tightness > floor and input.eat_keyword("or", name_chars) {
      compile_unless(true, :either, edit input, names, edit code)
    } else if Level.both.tightness > floor and input.eat_keyword("and", name_chars) {
      compile_unless(false, :both, edit input, names, edit code)
    } else {
      operator = eat_operator(floor, edit input) else return
      if operator.level == :comparison {
        if has_compared {
          fail input.error_at(start, "join two comparisons with `and`")
        }

        has_compared = true
      }

      compile_tighter_than(operator.level.tightness, edit input, names, edit code)
      code.push(:apply(operator))
    }
  }
}

fn eat_operator(floor: Int, edit input: Scanner) -> Operator? {
  for operator in Operator.all {
    if operator.level.tightness > floor and input.eat_token(operator.symbol) { return operator }
  }

  none
}

// Compiles the right side of an `and` or an `or`, which is skipped if the left side is `decisive`.
fn compile_unless(
  decisive: Bool,
  level: Level,
  edit input: Scanner,
  names: Names,
  edit code: List<Op>,
) {
  claim if succeeds { input.remaining() <= (old input).remaining() }

  skip_at = code.size
  code.push(:skip_if(decisive, 0))
  compile_tighter_than(level.tightness, edit input, names, edit code)
  code.push(:require_truth)
  code[skip_at] = :skip_if(decisive, code.size - skip_at - 1)
}

fn compile_operand(edit input: Scanner, names: Names, edit code: List<Op>) {
  claim if succeeds { input.remaining() <= (old input).remaining() }

  start = token_start(edit input)
  if input.eat("(") {
    compile(edit input, names, edit code)
    expect_symbol(edit input, ")")
  } else if input.eat("[") {
    count =
      read_comma_separated(edit input, "]", (edit rest) => compile(edit rest, names, edit code))
    code.push(:make_list(count))
  } else if eat_literal(edit input) is some(value) {
    code.push(:push(value))
  } else if input.eat("-") {
    compile_tighter_than(Level.product.tightness, edit input, names, edit code)
    code.push(:negate)
  } else if input.eat_keyword("not", name_chars) {
    compile_tighter_than(Level.both.tightness, edit input, names, edit code)
    code.push(:invert)
  } else {
    name = read_name(edit input, expected: "a value")
    if input.eat_token("(") {
      compile_call(name, start, edit input, names, edit code)
    } else {
      code.push(:load(names.slot(name, input, start)))
    }
  }
}

// Compiles a position whose `[` has been read, and reads its `]`.
pub fn compile_position(edit input: Scanner, names: Names, edit code: List<Op>) {
  claim if succeeds { input.remaining() <= (old input).remaining() }

  compile(edit input, names, edit code)
  expect_symbol(edit input, "]")
}

fn eat_literal(edit input: Scanner) -> values.Value? {
  start = input.offset()
  if input.eat_keyword("true", name_chars) { return :truth(true) }
  if input.eat_keyword("false", name_chars) { return :truth(false) }
  if input.eat("\"") {
    text: Text = input.eat_until('"')
    if not input.eat("\"") { fail input.error_at(start, "this text has no closing quote") }
    return :text(Frozen.of(text))
  }

  :number(try eat_number(edit input))
}

// A minus sign is read with its digits, since the lowest number's digits alone are too large.
fn eat_number(edit input: Scanner) -> Int? {
  var rest = copy input
  sign = if rest.eat("-") { "-" } else { "" }
  start = token_start(edit rest)
  if not digits.has(try rest.peek_byte()) { return none }
  word = rest.eat_while(name_chars)
  if not word.bytes.all(byte => digits.has(byte)) {
    fail rest.error_at(start, "a number has only digits")
  }

  input = rest
  "{sign}{word}".to_int() else fail input.error_at(start, "this is too large for a 64-bit number")
}

// Compiles a call whose name, at `start`, and `(` have been read.
pub fn compile_call(
  name: Str,
  start: Size,
  edit input: Scanner,
  names: Names,
  edit code: List<Op>,
) {
  claim if succeeds { input.remaining() <= (old input).remaining() }

  if names.is_write(name) { fail input.error_at(start, "`write` doesn't give a value") }
  (op, parameter_count) =
    names.callee(name) else fail input.error_at(start, "there's no function `{name}`")
  count = compile_arguments(edit input, names, edit code)
  if count != parameter_count {
    expected = parameter_count.with_noun("argument")
    fail input.error_at(start, "`{name}` takes {expected}, but gets {count}")
  }

  code.push(op)
}

// Compiles the arguments after a `(` that has been read, and returns how many there were.
pub fn compile_arguments(edit input: Scanner, names: Names, edit code: List<Op>) -> Size {
  claim if succeeds { input.remaining() <= (old input).remaining() }

  read_comma_separated(edit input, ")", (edit rest) => compile(edit rest, names, edit code))
}
