// Reads a student's program. Each statement has a line to itself, so that a line has one count.
import scan { Scanner }
import ./builder { Builder }
import ./expressions {
  Names, Signature, expect_symbol, name_chars, read_comma_separated, read_name, token_start,
}
import ./program { Program }
import ./slots { Loop, Scope, break_code, for_code, forget_closed_variables }
import ./workspace { ForSlots, Op }

// Why a program can't be run. Only a missing `main` has no position.
pub data Mistake { position: scan.Position?, message: Text }

type BlockKind = function(parameter_count: Size) | loop_body | if_arm | else_arm

// `outer_variables` is how many variables were in scope when the block opened at `position`.
type Block { kind: BlockKind, position: scan.Position, outer_variables: Size }

// `variables` has the name in each slot that's in scope, and `scopes` has an item for each node.
type Parser {
  names: Names = Names {},
  variables: List<Text?> = [],
  most_variables: Size = 0,
  blocks: List<Block> = [],
  loops: List<Loop> = [],
  scopes: List<Scope> = [],
  builder: Builder = Builder.new(),
}

pub fn parse(lines: [Str]) -> Program {
  var parser = Parser {}

  // Functions are declared first, so that one can call another that comes later.
  for_each_line(lines, (_, edit input) => parser.declare_function(edit input))
  for_each_line(lines, (line, edit input) => parser.read_line(line, edit input))
  if parser.blocks.last() is some(block) {
    fail Mistake { position: block.position, message: "this block is never closed by a `}`" }
  }

  main = parser.names.functions.get("main")
    else fail Mistake { position: none, message: "there's no `fn main()` to start at" }
  forget_closed_variables(edit parser.builder, parser.scopes)
  parser.builder.finish(main.index)
}

// Passes on each line that isn't blank or a comment.
fn for_each_line(lines: [Str], handle: fn(Size, edit Scanner) fails scan.ParseError | TooDeep) {
  for line, text in lines {
    var input = scan.new(text, scan.Comments { line: "#" })
    if input.skip_to_token() is none { continue }
    handle(line, edit input) catch failure {
      error = match failure {
        scan.ParseError(error) => error
        TooDeep(_) => input.error("this expression is nested too deeply")
      }

      position = scan.Position { line: line + 1, column: error.column }
      fail Mistake { position, message: error.message }
    }
  }
}

fn Parser.declare_function(edit self, edit input: Scanner) {
  if not input.eat_keyword("fn", name_chars) { return }
  start = token_start(edit input)
  name = read_name(edit input)
  expect_symbol(edit input, "(")
  parameter_count = read_comma_separated(edit input, ")", (edit rest) => _ = read_name(edit rest))
  if @names.functions.has(name) {
    fail input.error_at(start, "there's already a function `{name}`")
  }

  if name == "main" and parameter_count > 0 {
    fail input.error_at(start, "`main` can't have parameters")
  }

  @names.functions[name] = Signature { index: @names.functions.size, parameter_count }
}

fn Parser.read_line(edit self, line: Size, edit input: Scanner) {
  before = @variables.size
  if @blocks.is_empty() {
    @read_function(line, edit input)
  } else if input.peek_byte() == '}' {
    @read_closing(line, edit input)
  } else {
    @read_statement(line, edit input)
  }

  if input.skip_to_token() is not none {
    fail input.error("expected the end of the line, since each statement has a line to itself")
  }

  has_node = @builder.nodes.size > @scopes.size
  if has_node { @scopes.push(Scope { before, after: @variables.size }) }
}

fn Parser.read_function(edit self, line: Size, edit input: Scanner) {
  if not input.eat_keyword("fn", name_chars) {
    fail input.error("expected `fn`, since all code goes inside a function")
  }

  _ = read_name(edit input)
  expect_symbol(edit input, "(")
  @most_variables = 0
  parameter_count =
    read_comma_separated(edit input, ")", (edit rest) => _ = @declare(@read_new_name(edit rest)))
  @open_block(:function(parameter_count), line, edit input)
  @builder.begin_function(line)
}

fn Parser.read_statement(edit self, line: Size, edit input: Scanner) {
  start = input.offset()
  before_word = copy input
  var code = List<Op>()
  word = input.eat_while(name_chars)
  match word {
    "if" => {
      @builder.begin_if(line, @read_condition(edit input))
      @open_block(:if_arm, line, edit input)
    }
    "while" => @open_loop(:while_loop, line, @read_condition(edit input), edit input)
    "for" => @read_for(line, edit input)
    "break" if @loops.last() is some(innermost) => @builder.add_break(line, break_code(innermost))
    "continue" if not @loops.is_empty() => @builder.add_continue(line)
    "break" | "continue" => fail input.error_at(start, "this isn't inside a loop")
    "return" => {
      if input.skip_to_token() is not none {
        expressions.compile(edit input, @names, edit code)
        code.push(:set_result)
      }

      @builder.add_return(line, code)
    }
    "let" => {
      name = @read_new_name(edit input)
      expect_symbol(edit input, "=")
      expressions.compile(edit input, @names, edit code)
      code.push(:store(@declare(name)))
      @builder.add_statement(line, code)
    }
    "print" => @builder.add_statement(line, @read_print(edit input, ends_line: true))
    "write" if @names.is_write(word) and input.skip_to_token() == '(' =>
      @builder.add_statement(line, @read_print(edit input, ends_line: false))
    "else" => fail input.error_at(start, "`else` goes on the same line as the `}` before it")
    "fn" => fail input.error_at(start, "the function above this one is missing a `}`")
    else => {
      input = before_word
      @builder.add_statement(line, @read_call_or_assignment(edit input))
    }
  }
}

fn Parser.read_for(edit self, line: Size, edit input: Scanner) {
  name = @read_new_name(edit input)
  if not input.eat_keyword("in", name_chars) { fail input.error("expected `in`") }
  slots = ForSlots { source: @variables.size }
  var begin = List<Op>()
  expressions.compile(edit input, @names, edit begin)
  if input.eat_token("..") {
    expressions.compile(edit input, @names, edit begin)
    begin.push(:begin_range(slots))
  } else {
    begin.push(:begin_list(slots))
  }

  @open_loop(:for_loop(slots), line, for_code(slots, begin), edit input)

  // The slots before the variable's have no names.
  @variables.grow_to(slots.variable(), none)
  _ = @declare(name)
}

// Reads the rest of a `print` or a `write`.
fn Parser.read_print(self, edit input: Scanner, ends_line: Bool) -> List<Op> {
  expect_symbol(edit input, "(")
  var code = List<Op>()
  count = expressions.compile_arguments(edit input, @names, edit code)
  code.push(:print(count, ends_line))
  code
}

fn Parser.read_call_or_assignment(self, edit input: Scanner) -> List<Op> {
  start = token_start(edit input)
  name = read_name(edit input, expected: "a statement")
  var code = List<Op>()
  if input.eat_token("(") {
    expressions.compile_call(name, start, edit input, @names, edit code)
    code.push(:discard)
  } else if input.eat_token("[") {
    code.push(:load(@names.slot(name, input, start)))
    expressions.compile_position(edit input, @names, edit code)
    expect_symbol(edit input, "=")
    expressions.compile(edit input, @names, edit code)
    code.push(:replace_item)
  } else {
    expect_symbol(edit input, "=")
    slot = @names.slot(name, input, start)
    expressions.compile(edit input, @names, edit code)
    code.push(:store(slot))
  }

  code
}

fn Parser.read_condition(self, edit input: Scanner) -> List<Op> {
  var code = List<Op>()
  expressions.compile(edit input, @names, edit code)
  if input.skip_to_token() == '=' { fail input.error("to compare two values, write `==`") }
  code.push(:test)
  code
}

// Reads a `}`, and the `else` that may follow it.
fn Parser.read_closing(edit self, line: Size, edit input: Scanner) {
  expect_symbol(edit input, "}")
  kind = @close_block()
  start = token_start(edit input)
  if not input.eat_keyword("else", name_chars) {
    match kind {
      :function(parameter_count) => @builder.end_function(line, parameter_count, @most_variables)
      :loop_body => @close_loop(line)
      :if_arm | :else_arm => @builder.end_if(line)
    }
  } else if kind is not :if_arm {
    fail input.error_at(start, "this `else` has no `if`")
  } else if input.eat_keyword("if", name_chars) {
    @builder.add_else_if(line, @read_condition(edit input))
    @open_block(:if_arm, line, edit input)
  } else {
    @builder.add_else(line)
    @open_block(:else_arm, line, edit input)
  }
}

fn Parser.open_loop(edit self, kind: Loop, line: Size, take code: List<Op>, edit input: Scanner) {
  @builder.begin_loop(line, code)
  @loops.push(kind)
  @open_block(:loop_body, line, edit input)
}

fn Parser.close_loop(edit self, line: Size) {
  @builder.end_loop(line)
  _ = @loops.pop()
}

fn Parser.open_block(edit self, kind: BlockKind, line: Size, edit input: Scanner) {
  column = scan.position(input.text, token_start(edit input)).column
  expect_symbol(edit input, "\{")
  outer_variables = if kind is :function(_) { 0 } else { @variables.size }
  @blocks.push(Block { kind, position: scan.Position { line: line + 1, column }, outer_variables })
}

fn Parser.close_block(edit self) -> BlockKind {
  block = @blocks.pop() else panic("a block is open")
  for variable in @variables.split_off(block.outer_variables) {
    if variable is some(name) { _ = @names.slots.swap_remove(name) }
  }

  block.kind
}

fn Parser.read_new_name(self, edit input: Scanner) -> Text {
  start = token_start(edit input)
  name = read_name(edit input)
  if @names.slots.has(name) {
    fail input.error_at(start, "there's already a variable `{name}`")
  }

  name
}

// Brings a variable into scope, and returns its slot.
fn Parser.declare(edit self, name: Str) -> Size {
  slot = @variables.size
  @variables.push(name)
  @names.slots[name] = slot
  @most_variables = max(@most_variables, @variables.size)
  slot
}
