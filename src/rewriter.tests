import ./parser

// Lists the edges that get probes, by the lines at their ends. Here `;` stands for a line break.
fn probes_in(source: Str) -> List<Text> {
  text = source.replace(";", "\n")
  rewritten = rewrite(parser.parse(text.lines()))
  nodes = rewritten.program.nodes
  var found = List<Text>()
  for at, edge in rewritten.program.graph.edges {
    probe = rewritten.probes[at]
    added = (if probe.charges_fuel { " fuel" } else { "" })
      + (if probe.counter is not none { " count" } else { "" })
    if not added.is_empty() {
      found.push("{nodes[edge.from].line}>{nodes[edge.to].line}{added}")
    }
  }

  found
}

test "a function with no conditions needs one counter" {
  expect probes_in(`fn main() {;print(1);print(2);main();}`) == ["0>1 fuel count"]
}

test "every loop is charged, even an empty one or one that only continues" {
  expect probes_in(`fn main() {;while true {;};}`) == ["0>1 fuel count", "1>1 fuel count"]
  expect probes_in(`fn main() {;while true {;continue;};}`) == ["0>1 fuel count", "1>2 fuel count"]
}

test "the counters go on a loop's arms, and not on its busier top" {
  expect probes_in(`fn main() {;while true {;if true {;print(1);} else {;print(2);};};}`)
    == ["0>1 fuel count", "1>2 fuel", "2>3 count", "2>5 count"]
}

test "of two `if`s in a loop, only one needs an `else` added" {
  expect probes_in(`fn main() {;while true {;if true {;print(1);};if true {;print(2);};};}`)
    == ["0>1 fuel count", "1>2 fuel", "2>3 count", "5>6 count", "5>1 count"]
}
