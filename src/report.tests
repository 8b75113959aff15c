import ./sources

fn counts_and_verdict(source: Str, budget: Size) -> Text {
  rewritten = sources.rewritten(source)
  run = machine.run(rewritten, budget, _ => {})
  (count_rows(rewritten, run, source.lines()) + [verdict(run, budget)]).join("\n")
}

const endless = """
  fn main() \{
    # Oops.
    while true \{
    }

    print(1)
  }
  """

test "each line that does something has a count, and the one that was stopped is marked" {
  expect counts_and_verdict(endless, 1200)
    == """
          1 #          1 | fn main() \{
                       2 |   # Oops.
      1,200 ########## 3 >   while true \{
                       4 |   }
                       5 |
          0            6 |   print(1)
                       7 | }
      """.lines()
        .map(row => "  {row}")
        .join("\n")
      + "\nOut of fuel at line 3, after 1,200 of 1,200 steps."
}

test "a run in which no line ran has no bars" {
  expect counts_and_verdict("fn main() \{\n}", 0)
    == "  0            1 > fn main() \{\n               2 | }\nOut of fuel at line 1, after 0 of 0 steps."
}

test "a fault's verdict says what went wrong" {
  expect counts_and_verdict("fn main() \{\nprint(1 / 0)\n}", 5)
    .ends_with("\nError at line 2, after 1 of 5 steps: division by zero.")
}

test "control characters are replaced, apart from tabs" {
  expect quoted("é\t\u{1b}[2J\r") == "  é\t\u{fffd}[2J\u{fffd}"
}

test "the 128 private-use characters from U+10FE80 are replaced, and their neighbors aren't" {
  expect quoted("\u{10fe7f}\u{10fe80}\u{10feff}\u{10ff00}")
    == "  \u{10fe7f}\u{fffd}\u{fffd}\u{10ff00}"
}

test "a line of output is quoted as its whole text would be" (drawn: List<Text>) {
  start = each("", "\u{1b}é")
  texts = drawn + each([], ["é\r".repeat(5000), ""]) + drawn
  values = texts.map(text => parts.Printed.single(:text(Frozen.of(text))))
  var written = ""
  write_output_line(start, Part { values, ends_line: true }, piece => written.add(piece))
  expect written == "{quoted(start + texts.join(" "))}\n"
}

test "a complaint points at the mistake" {
  lines: List<Str> = ["fn main() \{", "\tprint(\"é\", x)", "}"]
  _ = parser.parse(lines) catch mistake {
    expect complaint(mistake, lines)
      == "line 2: there's no variable `x` here\n  \tprint(\"é\", x)\n  \t           ^"
    return
  }

  expect false
}
