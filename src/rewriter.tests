import ./sources

// Lists the edges that get probes, by the lines at their ends.
fn probes_in(source: Str) -> List<Text> {
  rewritten = sources.rewritten(source)
  nodes = rewritten.program.nodes
  var found = List<Text>()
  for at, edge in rewritten.program.graph.edges {
    probe = rewritten.probes[at]
    added = (if probe.charges_fuel { " fuel" } else { "" })
      + (if probe.counter is not none { " count" } else { "" })
    if not added.is_empty() {
      found.push("{nodes[edge.from].line}>{nodes[edge.to].line}{added}")
    }
  }

  found
}

test "a function with no conditions needs one counter" {
  expect probes_in(`fn main() {;print(1);print(2);main();}`) == ["0>1 fuel count"]
}

test "every loop is charged, even an empty one or one that only continues" {
  expect probes_in(`fn main() {;while true {;};}`) == ["0>1 fuel count", "1>1 fuel count"]
  expect probes_in(`fn main() {;while true {;continue;};}`) == ["0>1 fuel count", "1>2 fuel count"]
}

test "the counters go on a loop's arms, and not on its busier top" {
  expect probes_in(`fn main() {;while true {;if true {;print(1);} else {;print(2);};};}`)
    == ["0>1 fuel count", "1>2 fuel", "2>3 count", "2>5 count"]
}

test "of two `if`s in a loop, only one needs an `else` added" {
  expect probes_in(`fn main() {;while true {;if true {;print(1);};if true {;print(2);};};}`)
    == ["0>1 fuel count", "1>2 fuel", "2>3 count", "5>6 count", "5>1 count"]
}

// Each function and each condition needs a counter, so here most edges or most arms have one.
test "a function that's nearly all conditions saves few counters" {
  expect probes_in(`fn main() {;}`) == ["0>0 fuel count"]
  expect probes_in(`fn main() {;if true {;};}`) == ["0>1 fuel", "1>0 count", "1>0 count"]
  expect probes_in(`fn main() {;if true {;print(1);} else {;print(2);};}`)
    == ["0>1 fuel", "1>2 count", "1>4 count"]
}

// Lists every block of just this many lines, each ending in `;`.
fn blocks(size: Int, is_in_loop: Bool) -> List<Text> {
  if size == 0 { return [""] }
  var found = List<Text>()
  for first_size in 1..=size {
    rests = blocks(size - first_size, is_in_loop)
    for first in statements(first_size, is_in_loop) {
      found.append(rests.map(rest => first + rest))
    }
  }

  found
}

fn statements(size: Int, is_in_loop: Bool) -> List<Text> {
  if size == 1 and is_in_loop { return ["print();", "return;", "break;", "continue;"] }
  if size == 1 { return ["print();", "return;"] }
  blocks(size - 2, is_in_loop: true).map(body => "while true \{;{body}};")
    + arms(size - 1, is_in_loop).map(rest => "if true \{;{rest}")
}

// Lists what can follow the line that opens an arm of an `if`, up to its last `}`.
fn arms(size: Int, is_in_loop: Bool) -> List<Text> {
  var found = blocks(size - 1, is_in_loop).map(body => "{body}};")
  for body_size in 0..size - 1 {
    left = size - body_size - 1
    rests = arms(left, is_in_loop).map(rest => "} else if true \{;{rest}")
      + blocks(left - 1, is_in_loop).map(last => "} else \{;{last}};")
    for body in blocks(body_size, is_in_loop) { found.append(rests.map(rest => body + rest)) }
  }

  found
}

// The proofs start from a Program's shape, which is only checked as it's built.
test "every small function has the right shape, and the probes that it needs" {
  set_time_limit(120s)
  for body in blocks(each(0..=8), is_in_loop: false) {
    text = sources.with_line_breaks("fn main() \{;{body}}")
    lines = text.lines()
    rewritten = sources.rewritten(text)
    var charged = List<Str>()
    for at, edge in rewritten.program.graph.edges {
      node = rewritten.program.nodes[edge.from]
      if rewritten.probes[at].charges_fuel { charged.push(lines[node.line]) }
    }

    expect charged == lines.filter(line => line.starts_with("fn") or line.starts_with("while"))

    conditions = lines.count(line => line.contains("true"))
    others = lines.count(line => line is "print()" | "return" | "break" | "continue")
    counters = rewritten.counted_edges.size
    expect counters == conditions + 1 and rewritten.probes.size - counters == conditions + others

    // A `for` is rewritten just as a `while` in its place is.
    for_lines = List.filled_by(lines.size, at => lines[at].replace("while true", "for i{at} in []"))
    with_for = sources.rewritten(for_lines.join(";"))
    expect with_for.program.graph == rewritten.program.graph
    expect with_for.program.openings == rewritten.program.openings
    expect with_for.probes == rewritten.probes
  }
}
