import ./printing { text_of }
import ./values { Fault }
import ./workspace { Workspace }

// Here `x` is 10, and `pair` is a function with two parameters.
fn compiled(text: Str) -> List<Op> {
  names = Names {
    functions: Map.of_pairs([("pair", Signature { index: 4, parameter_count: 2 })]),
    slots: Map.of_pairs([("x", 0)]),
  }

  var input = scan.new(text), code = List<Op>()
  compile(edit input, names, edit code)
  input.expect_end()
  code
}

fn value_of(text: Str) -> Text {
  var space = Workspace.new(max_list_places: 99)
  space.enter(0, 1)
  _ = space.run([:push(:number(10)), :store(0)])
  :printed(part) =
    space.run(compiled(text) + [:print(1, ends_line: true)]) else panic("it made a call")
  text_of(part)
}

fn complaint(text: Str) -> Text {
  _ = compiled(text) catch scan.ParseError(e) { return "{e.column}: {e.message}" }
  "none"
}

test "operators bind as they do in Python" {
  expect value_of("1 + 2 * 3") == "7"
  expect value_of("(1 + 2) * 3") == "9"
  expect value_of("x - 3 - 2") == "5"
  expect value_of("100 / x / 5") == "2"
  expect value_of("-x % 3") == "2"
  expect value_of("1 - -x") == "11"
  expect value_of("x + 1 <= 11") == "true"
  expect value_of("not x < 3 and x >= 11") == "false"
  expect value_of("true == not false") == "true"
  expect value_of("true or true and false") == "true"
  expect value_of("1 < x and x < 3 or x != 10") == "false"
  expect value_of(`"a # b" == "a # b"`) == "true"
}

test "`and` and `or` skip their right side when the left one decides" {
  expect value_of("x == 0 and 1 / 0 == 1") == "false"
  expect value_of("x == 10 or 1 / 0 == 1") == "true"
  expect value_of("true and 1") fails Fault { .. }
}

test "the lowest number can be written" {
  expect value_of("-9223372036854775808") == "-9223372036854775808"
}

test "a number is read exactly if it fits in 64 bits, and else refused" (drawn: Int, offset: i8) {
  number = i128(each(drawn, Int.min_value(), Int.max_value())) + offset
  written = "{number}".replace("-", each("-", "- "))
  if Int.of(number) is none {
    expect complaint(written).ends_with(": this is too large for a 64-bit number")
  } else {
    expect value_of(written) == "{number}"
  }
}

test "a list is printed with its texts in quotes" {
  expect value_of("[]") == "[]"
  expect value_of(`[x - 9, 1 < 2, "a b"]`) == `[1, true, "a b"]`
  expect value_of("[1, []]") fails Fault { message: "a list can't hold a list" }
}

test "a position can follow any value, and binds tighter than any operator" {
  expect value_of("-[7, 8][1]") == "-8"
  expect value_of("2 * ([7, 8])[x - 10] + 1") == "15"
  expect value_of("not [true, false][[1][0]]") == "true"
  expect value_of(each("x[0]", "-5[0]", "[1][0][0]", "len([])[0]")) fails Fault {
    message: "expected a list, but got a number",
  }
}

test "no operator takes a list" {
  expect value_of("[] {each("==", "!=")} []") fails Fault {
    message: "can't compare a list with a list",
  }

  expect value_of(each("[] + []", "1 < [1]", "1 / []", "-[]")) fails Fault {
    message: "expected a number, but got a list",
  }

  expect value_of(each("not []", "[] or true", "true and []")) fails Fault {
    message: "expected true or false, but got a list",
  }
}

test "a call comes after its arguments" {
  expect compiled("pair(x, 2)") == [:load(0), :push(:number(2)), :call(4)]
}

test "a mistake is reported with its column" {
  expect complaint("1 +") == "4: expected a value"
  expect complaint("(1 2") == "4: expected `)`"
  expect complaint("1 + notx") == "5: there's no variable `notx` here"
  expect complaint("x(1)") == "1: there's no function `x`"
  expect complaint("pair(1)") == "1: `pair` takes 2 arguments, but gets 1"
  expect complaint("pair(1 2)") == "8: expected `,` or `)`"
  expect complaint("[1 2]") == "4: expected `,` or `]`"
  expect complaint("[1,]") == "4: expected a value"
  expect complaint("x[1, 2]") == "4: expected `]`"
  expect complaint("push([])") == "1: `push` takes 2 arguments, but gets 1"
  expect complaint("1 < x < 3") == "7: join two comparisons with `and`"
  expect complaint("while") == "1: expected a value, but `while` is a keyword"
  expect complaint(`"abc`) == "1: this text has no closing quote"
  expect complaint("12ab") == "1: a number has only digits"
  expect complaint("9223372036854775808") == "1: this is too large for a 64-bit number"
  expect complaint("1 + $count[0]") == "5: `$` is only for what the rewriter adds"
}

test "an expression can be long, but not endlessly deep" {
  expect value_of("0" + " + 1".repeat(100_000)) == "100000"
  expect value_of("(".repeat(499) + "1" + ")".repeat(499)) == "1"
  expect compiled("[".repeat(499) + "1" + "]".repeat(499)).size == 500
  expect compiled("x[".repeat(499) + "1" + "]".repeat(499) + "[0]".repeat(1000)).size == 2999
  expect compiled(
    each("(", "-", "not ", "pair(", "[", "x[", "len(").repeat(500) + "x"
  ) fails TooDeep {}
}
