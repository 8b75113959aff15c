import ./model { Sample }
import ./printing { text_and_end_of }
import ./sources { parsed }

data Seen { ending: Ending, spent: Size, counts: List<Int>, output: Text = "" }

fn run_source(source: Str, budget: Size, max_list_places: Size = 2_000_000) -> Seen {
  rewritten = rewriter.rewrite(Program { ..parsed(source), max_list_places })
  var output = ""
  ran = run(rewritten, budget, part => output.add(text_and_end_of(part)))
  Seen { ending: ran.ending, spent: ran.spent, counts: ran.counts, output }
}

const fibonacci = `fn fib(n) {;if n < 2 {;return n;};return fib(n - 1) + fib(n - 2);};fn main() {;print("fib", fib(10));}`

test "a budget that's just enough lets a run finish, and one step less doesn't" {
  expect run_source(fibonacci, 178)
    == Seen { ending: :finished, spent: 178, counts: [177, 177, 89, 88, 1, 1], output: "fib 55\n" }
  expect run_source(fibonacci, 177).ending == :out_of_fuel(0)
}

test "with no fuel, nothing runs" {
  expect run_source(`fn main() {;print(1);}`, 0)
    == Seen { ending: :out_of_fuel(0), spent: 0, counts: [0, 0] }
}

test "an endless loop is stopped, and keeps its output and its counts" {
  expect run_source(`fn main() {;while true {;print(1);};print(2);}`, 3)
    == Seen { ending: :out_of_fuel(1), spent: 3, counts: [1, 3, 2, 0], output: "1\n1\n" }
}

test "endless recursion is stopped, however deep it gets" {
  expect run_source(`fn ping() {;pong();};fn pong() {;ping();};fn main() {;ping();}`, 100_001)
    == Seen {
      ending: :out_of_fuel(0),
      spent: 100_001,
      counts: [50_000, 50_000, 50_000, 50_000, 1, 1],
    }
}

test "calls that double at each level are stopped, though they have no cycle" {
  var source = `fn main() {;f0();};fn f60() {;}`
  for level in 0..60 {
    source += ";fn f{level}() \{;f{level + 1}();f{level + 1}();}"
  }

  expect run_source(source, 1000).ending is :out_of_fuel(_)
}

test "a fault stops the run, and the lines after it aren't counted" {
  expect run_source(`fn f() {;return 1 / 0;};fn main() {;f();print(1);}`, 9)
    == Seen { ending: :fault(1, "division by zero"), spent: 2, counts: [1, 1, 1, 1, 0] }
}

test "variables that are named like the rewriter's are only variables" {
  source = `fn main() {;let fuel = 0;let count = 0;while true {;fuel = 99;count = -1;};}`
  expect run_source(source, 5)
    == Seen { ending: :out_of_fuel(3), spent: 5, counts: [1, 1, 1, 5, 4, 4] }
}

test "a change to a list shows through all that share it, and costs no fuel" {
  source = `fn set(ys) {;ys[0] = 9;};fn main() {;let xs = [1, 2];let same = xs;set(xs);`
    + `print(xs, push(same, len(xs)), xs[2]);print(pop(xs), same);}`
  expect run_source(source, 2) == Seen {
    ending: :finished,
    spent: 2,
    counts: [1, 1, 1, 1, 1, 1, 1, 1],
    output: "[9, 2, 2] nothing 2\n2 [9, 2]\n",
  }
}

test "`[]` makes a new list each time" {
  source = `fn made() {;return [];};fn main() {;let xs = made();push(xs, 1);print(xs, made());}`
  expect run_source(source, 9).output == "[1] []\n"
}

test "a student's function replaces the one of its name, and a variable doesn't" {
  source = `fn main() {;let pop = [4];print(push(), pop(pop), pop);};fn push() {;return 1;}`
  expect run_source(source, 9).output == "1 4 []\n"
}

test "a `write` costs no fuel, and is counted as a `print` is" {
  (name, output) = each(("write", "11"), ("print", "1\n1\n"))
  expect run_source("fn main() \{;while true \{;{name}(1);};{name}(2);}", 3)
    == Seen { ending: :out_of_fuel(1), spent: 3, counts: [1, 3, 2, 0], output }
}

test "a `write` adds nothing if the run ends while its values are being worked out" {
  source = `fn f() {;write("in");main();};fn main() {;write("a");write("b", f());}`
  expect run_source(source, 1).output == "a"
  expect run_source(source, 3).output == "aina"
}

fn output_of(body: Str) -> Text {
  run_source("fn main() \{;{body};}", 99).output.replace("\n", ";")
}

test output_of {
  `for i in 3..1 {;print(i);}`                                     => ""
  `for i in 9223372036854775806..9223372036854775807 {;print(i);}` => "9223372036854775806;"
  `let xs = [1, 2];for x in xs {;xs[1] = 7;print(x);}`             => "1;7;"
  `let xs = [1, 2, 3];for x in xs {;print(x, pop(xs), pop(xs));}`  => "1 3 2;"

  // A loop starts afresh, whatever was in its slots.
  `for i in 0..9 {;break;};for j in 5..7 {;print(j);}`             => "5;6;"
  `for i in 0..2 {;};for j in 5..7 {;print(j);}`                   => "5;6;"
  `for i in 0..2 {;for j in 5..9 {;print(j);break;};}`             => "5;5;"
  `if true {;let a = 9;let b = 0;};for j in 5..7 {;print(j);}`     => "5;6;"
}

test "a `for` over every number is stopped, and is counted as a `while` is" {
  header = each("for i in -9223372036854775808..9223372036854775807", "while true")
  expect run_source("fn main() \{;{header} \{;print();};print();}", 3)
    == Seen { ending: :out_of_fuel(1), spent: 3, counts: [1, 3, 2, 0], output: "\n\n" }
}

// Here `xs` is `[1]`, and `n` is 5.
fn error_in(statement: Str) -> Text {
  ending = run_source("fn main() \{;let xs = [1];let n = 5;{statement};}", 9).ending
  if ending is :fault(3, message) { message } else { "none" }
}

// All operands are worked out, and then checked from left to right.
test error_in {
  "print([xs, 1 / 0])"      => "division by zero"
  "print(n[1 / 0])"         => "division by zero"
  "print(n[true])"          => "expected a list, but got a number"
  "print(xs[xs])"           => "expected a number, but got a list"
  "print(xs[pop(xs) - 1])"  => "position 0 is outside a list of length 0"
  "n[true] = 1 / 0"         => "division by zero"
  "n[true] = xs"            => "expected a list, but got a number"
  "xs[true] = xs"           => "expected a number, but got true or false"
  "xs[1] = xs"              => "position 1 is outside a list of length 1"
  "xs[0] = xs"              => "a list can't hold a list"
  "xs[1] = push(xs, 2)"     => "none"
  "push(n, 1 / 0)"          => "division by zero"
  "push(n, xs)"             => "expected a list, but got a number"
  "push(xs, xs)"            => "a list can't hold a list"
  `len("abc")`              => "expected a list, but got text"
  "pop(true)"               => "expected a list, but got true or false"
  `for x in n {;}`          => "expected a list, but got a number"
  `for i in xs..1 / 0 {;}`  => "division by zero"
  `for i in xs..true {;}`   => "expected a number, but got a list"
  `for i in n..true {;}`    => "expected a number, but got true or false"
  "print(pop(xs), pop(xs))" => "can't pop from an empty list"
}

// The lowest limit on the lists' places at which this body of `main` finishes.
fn places_for(body: Str) -> Int {
  source = `fn same(x) {;return x;};fn drop(x) {;x = 0;return [1, 2];};fn main() {;` + body + ";}"
  for limit in 0..99 {
    ending = run_source(source, 99, limit).ending
    if ending is :finished { return limit }
    expect ending is :fault(_, "the lists need too much memory")
  }

  panic("it never finishes")
}

// A list keeps its places only while a variable in scope, a `for` or an operand holds it.
test places_for {
  `let a = [1, 2];let b = a;let c = same(b)`       => 3
  `let a = [1, 2];pop(a);let b = []`               => 3
  `let a = [1, 2];a = [3, 4]`                      => 6
  `let a = [1, 2];a = 0;a = [3, 4]`                => 3
  `print([1, 2]);same([1, 2]);len([1, 2]);print([1, 2][0], pop([1, 2]), [1, 2])` => 3
  `print([1, 2], [3, 4])`                          => 6
  `write([1, 2]);write([3, 4])`                    => 3
  `push([1, 2], 3);let a = [1, 2, 3]`              => 4
  `print([1, 2][len([3]) - 1])`                    => 5
  `for x in [1, 2] {;let a = [x];}`                => 5
  `let a = [1, 2];for x in a {;a = 0;let b = [];}` => 4
  `for x in [1, 2] {;};for x in [3, 4] {;break;};for x in [5, 6] {;}` => 3
  `for i in 0..2 {;i = [1, 2];};let a = [3, 4]`    => 3
  `if true {;let a = [];let b = [];let c = [];let d = [];};for x in [1, 2, 3] {;}` => 4
  `drop([1, 2])`                                   => 3
  `let a = [1, 2];drop(a)`                         => 6
  `if true {;let a = [1, 2];};let b = [3, 4]`      => 3
  `if false {;} else if true {;let a = 0;let b = [1, 2];} else {;};drop(0)` => 3
  `let a = 0;if true {;let b = [1, 2];a = b;};let c = []` => 4
  `while true {;if true {;let a = [1, 2];break;};};let b = [3, 4]` => 3
  `let n = 0;while n < len([1, 2]) {;n = n + 1;let a = [1, 2];}` => 3
  `let n = 0;while n < len([1, 2]) {;n = n + 1;if true {;let a = [1, 2];continue;};}` => 3
}

// Compares all that a student sees of a made-up program's run with the model's.
fn compare_with_model(
  seed: u64,
  budget: Size,
  max_places: Size = 10_000_000,
  max_list_places: Size = 2_000_000,
) -> Ending {
  sample = Sample.new(seed)
  expected = sample.run(budget, max_places, max_list_places)
  rewritten = rewriter.rewrite(Program { ..parsed(sample.text()), max_places, max_list_places })
  var output = ""
  ran = run(rewritten, budget, part => output.add(text_and_end_of(part)))
  var counts = List.filled(sample.lines.size, 0)
  for index, node in rewritten.program.nodes { counts[node.line] = ran.counts[index] }
  stop: model.Stop? = match ran.ending {
    :finished => none
    :out_of_fuel(line) => :no_fuel(line)
    :out_of_places(line) | :fault(line, _) => :error(line)
  }

  expect stop == expected.stop and ran.spent == expected.spent
  expect output.lines().map(line => Text(line)) == expected.output
  expect counts == expected.counts
  ran.ending
}

test "a run matches a model that counts every line directly" (seed: u64, budget: u8) {
  _ = compare_with_model(seed, budget)
}

// A small budget often runs out at the same call as the places do.
test "a run matches the model at every small limit on places" (seed: u64, budget: u8) {
  fuel = each(budget, budget % 8)
  for max_places in 0..40 { _ = compare_with_model(seed, fuel, max_places) }
}

test "a run matches the model at every small limit on the lists' places" (seed: u64, budget: u8) {
  for max_list_places in 0..30 {
    _ = compare_with_model(seed, budget, max_list_places: max_list_places)
  }
}

test "the made-up programs end in every way" {
  endings = List.filled_by(1000, seed => compare_with_model(u64(seed), 200))
  expect endings.count(ending => ending is :finished) > 300
  expect endings.count(ending => ending is :out_of_fuel(_)) > 100
  expect endings.count(ending => ending is :fault(_, _)) > 10

  cramped = List.filled_by(1000, seed => compare_with_model(u64(seed), 200, max_places: 12))
  expect cramped.count(ending => ending is :out_of_places(_)) > 50

  crowded = List.filled_by(1000, seed => compare_with_model(u64(seed), 200, max_list_places: 8))
  expect crowded.count(ending => ending is :fault(_, "the lists need too much memory")) > 50
}

// These are the programs that the test above compares, and only the lines that really run count.
test "the made-up programs use the whole language" {
  var ran = "", endings = Set<Text>()
  for seed in 0..1000 {
    sample = Sample.new(u64(seed))
    counts = sample.run(200).counts
    for at, line in sample.lines {
      if counts[at] > 0 { ran.add("{line}\n") }
      if at > 1 and line.starts_with("fn ") { endings.add(sample.lines[at - 2]) }
    }
  }

  starts = [
    "let ", "a = ", "f1(", "main()", "print()", "return\n", "return ", "if ", "} else if ",
    "while ", "break", "continue", "fn f1()", "fn f1(a, b, fuel)", "a[", "for ", "push(", "pop(",
    "write()", "write(\"\")", "write([", "write(f", "write = ", "write[",
  ]
  for start in starts { expect ran.contains("\n{start}") }

  for operator in ["or", "and", "not", "==", "!=", "<", "<=", ">", ">=", "+", "-", "*", "/", "%"] {
    expect ran.contains(" {operator} ")
  }

  for part in ["[]", "][", ")[", " len(", " pop(", "return [", "..", " in [", " in a \{"] {
    expect ran.contains(part)
  }

  expect ran.contains("(-") and ran.contains(`"tea"`)

  // A function can end with a block, with a bare `return`, or with no statement at all.
  expect endings.has("}") and endings.has("return") and endings.has(`fn main() {`)
}
