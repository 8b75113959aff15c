import ./sources { parsed }

fn complaint(source: Str) -> Text {
  _ = parsed(source) catch mistake {
    position = mistake.position else return mistake.message
    return "{position.line}:{position.column}: {mistake.message}"
  }

  "none"
}

fn complaint_in_main(body: Str) -> Text { complaint("fn main() \{;{body};}") }

test "only the lines that do something are nodes" {
  found = parsed(`# A comment;fn main() {;;  if true { # Another;f();} else {;};};fn f() {;}`)
  expect found.nodes.map(node => node.line) == [1, 3, 4, 8]
  expect found.main == 0 and found.functions.map(function => function.root) == [0, 3]
}

test "a variable lasts until its block closes" {
  found = parsed(`fn f(a) {;if a {;let b = a;} else {;let b = a;};let c = a;};fn main() {;}`)
  expect found.functions.map(function => function.variable_count) == [2, 0]
  expect complaint_in_main(`if true {;let a = true;} else if a {;}`)
    == "4:11: there's no variable `a` here"
  expect complaint(`fn f(a) {;};fn main() {;a = 1;}`) == "4:1: there's no variable `a` here"
  expect complaint_in_main("let a = a") == "2:9: there's no variable `a` here"
  expect complaint_in_main("let a = 1;let a = 2") == "3:5: there's already a variable `a`"
  expect complaint(`fn f(a, a) {;}`) == "1:9: there's already a variable `a`"
}

test "a mistake in a function's declaration" {
  expect complaint("") == "there's no `fn main()` to start at"
  expect complaint(`fn main(a) {;}`) == "1:4: `main` can't have parameters"
  expect complaint(`fn f() {;};fn f() {;}`) == "3:4: there's already a function `f`"
  expect complaint(`fn print() {;}`) == "1:4: expected a name, but `print` is a keyword"
  expect complaint(each("print(1)", "}"))
    == "1:1: expected `fn`, since all code goes inside a function"
}

test "a mistake in how blocks nest" {
  expect complaint(`fn main() {;while true {`) == "2:12: this block is never closed by a `}`"
  expect complaint_in_main(`fn f() {`) == "2:1: the function above this one is missing a `}`"
  expect complaint_in_main(each("break", "continue")) == "2:1: this isn't inside a loop"
  expect complaint_in_main(`while true {;} else {`) == "3:3: this `else` has no `if`"
  expect complaint_in_main(`if true {;} else {;} else {`) == "4:3: this `else` has no `if`"
  expect complaint_in_main(`if true {;};else {`)
    == "4:1: `else` goes on the same line as the `}` before it"
}

test "a mistake in a statement" {
  expect complaint_in_main("if true") == "2:8: expected `\{`"
  expect complaint_in_main(`if 1 = 1 {`) == "2:6: to compare two values, write `==`"
  expect complaint_in_main("xs[0] = 1") == "2:1: there's no variable `xs` here"
  expect complaint_in_main("let xs = [];xs[0][0] = 1") == "3:6: expected `=`"
  expect complaint_in_main("[1][0] = 1") == "2:1: expected a statement"
  expect complaint_in_main("1 + 1") == "2:1: expected a statement"
  expect complaint_in_main(`if true { return }`)
    == "2:11: expected the end of the line, since each statement has a line to itself"
  expect complaint_in_main("print({"(".repeat(600)}")
    == "2:507: this expression is nested too deeply"
}

test "a `for` is three variables in its block, of which the student can name one" {
  found = parsed(`fn main() {;let a = 1;for i in 0..a {;let b = i;};for i in [] {;};}`)
  expect found.functions[0].variable_count == 5
  expect complaint_in_main(`for i in 0..i {;}`) == "2:13: there's no variable `i` here"
  expect complaint_in_main(`for i in 0..3 {;};print(i)`) == "4:7: there's no variable `i` here"
  expect complaint_in_main(`let i = 0;for i in [] {;}`) == "3:5: there's already a variable `i`"
  expect complaint_in_main(`for i in [] {;let i = 0;}`) == "3:5: there's already a variable `i`"
  expect complaint_in_main(`for i in [] {;print($cursor1);}`)
    == "3:7: `$` is only for what the rewriter adds"
}

test "a mistake in a `for`" {
  expect complaint_in_main(`for i 0..3 {`) == "2:7: expected `in`"
  expect complaint_in_main(`for i in 0.. {`) == "2:14: expected a value"
  expect complaint_in_main(`for i in 0..3..5 {`) == "2:14: expected `\{`"
  expect complaint_in_main(`for i in [] {;} else {`) == "3:3: this `else` has no `if`"
  word = each("for", "in")
  expect complaint_in_main("let {word} = 1") == "2:5: expected a name, but `{word}` is a keyword"
}

test "`write` is a statement, and isn't a reserved word" {
  expect complaint_in_main(`write (1, "a");let write = [1];write[0] = 2;write = 3;write(write)`)
    == "none"
  expect complaint_in_main("write(1 2)") == "2:9: expected `,` or `)`"
  expect complaint_in_main("print(write)") == "2:7: there's no variable `write` here"
  before = each("return ", "if ", "print(", "write(", "len(", "let x = [1, ", "for i in 0..")
  expect complaint_in_main("{before}write(unknown)")
    == "2:{before.size + 1}: `write` doesn't give a value"
}

test "a student's own `write` is like any function, even if it comes later" {
  expect complaint(`fn main() {;let x = write(1);};fn write(a) {;}`) == "none"
  expect complaint(`fn main() {;write(1, 2);};fn write(a) {;}`)
    == "2:1: `write` takes 1 argument, but gets 2"
}

test "a student can't name a counter or the fuel" {
  line = each("$count[0] += 1", "$fuel()", "let $fuel = 9", "print($count[0])", "fn $fuel() \{")
  expect complaint_in_main(line).ends_with("`$` is only for what the rewriter adds")
}
