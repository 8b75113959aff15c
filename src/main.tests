// These tests run the real main on a simulated machine.
import server/scenarios { CommandResult, run_command, start_command }
import ./model { Sample }
import ./sources

const collatz: [u8] = embed "../examples/collatz.step"
const collatz_report: [u8] = embed "../examples/collatz.out"
const runaway: [u8] = embed "../examples/runaway.step"
const cases = embed "../cases/"
const cut_notice = "The last line is cut short (see --output)"
const no_room = "the unfinished calls need too much memory"

fn with_tool(scene: fn()) {
  scenarios.run(main, autostart: false, files: [("collatz", collatz), ("runaway", runaway)], scene)
}

test "a program is rewritten, run and counted" with scenarios {
  with_tool(() => {
    expected = CommandResult { stdout: collatz_report.utf8_lossy() }
    expect run_command("collatz --fuel 1000") == expected

    // This is how Windows' Notepad saves it.
    saved = "\u{feff}" + collatz.utf8_lossy().replace("\n", "\r\n")
    expect run_command("--fuel 1000", input: saved) == expected
  })
}

fn case_file(name: Str) -> Text {
  (_, bytes) = cases.first_where(((file, _)) => file == name) else panic("there's no such case")
  bytes.utf8_lossy()
}

// Each NAME.step in cases/ has its whole report in NAME.out. The scripts in test/ run the long
// ones, since a simulated machine copies a Frozen value each time that it's changed.
test "the programs in cases/ get their reports" with scenarios {
  (name, options, exit_code) = each(
    ("parity", "--fuel 7", 0),
    ("no_fuel", "--fuel 0", 3),
    ("arithmetic", "", 1),

    // Lists and `for`
    ("sort", "", 0),
    ("turns", "", 0),
    ("search", "", 1),
    ("own_len", "", 1),
    ("order", "", 1),
    ("leaving_loops", "", 0),

    // `write`
    ("triangle", "", 0),
    ("times_table", "", 0),
    ("parts", "", 0),
    ("counting", "--fuel 8", 3),
    ("half_a_line", "", 1),
    ("empty_writes", "", 0),
    ("own_write", "", 0),
    ("cut_by_error", "--output 10", 1),
    ("cut_in_a_char", "--output 9", 0),
    ("no_char_fits", "--output 6", 0),
    ("already_left_out", "--fuel 50 --output 10", 3),
    ("long_but_fits", "--fuel 11 --output 101", 3),
    ("cut_in_recursion", "--output 8", 1),
    ("unsafe_text", "--output 12", 0),
  )
  source = case_file("{name}.step")
  expected = CommandResult { exit_code, stdout: case_file("{name}.out") }
  with_tool(() => {
    expect run_command(options, input: source) == expected
    scenarios.write_file("{name}.step", source)
    expect run_command("{name}.step {options}") == expected
  })
}

test "nothing runs if a `write` is used as a value" with scenarios {
  source = "fn main() \{\n  print(\"start\")\n  let x = write(1)\n}\n"
  with_tool(() => {
    expect run_command("", input: source) == CommandResult {
      exit_code: 1,
      stderr: "stepbudget: line 3: `write` doesn't give a value\n    let x = write(1)\n            ^\n",
    }
  })
}

test "a line that the run leaves unfinished is cut short if its end doesn't fit" with scenarios {
  source = "fn main() \{\nprint(1)\nwhile true \{\nwrite(\"é\")\n}\n}\n"
  (limit, section) = each(
    (9, "  1\n  ééé\n"),
    (8, "  1\n  éé\n{cut_notice}\n"),
    (5, "  1\n  é\n{cut_notice}\n"),
    (4, "  1\nLines left out: 1 (see --output)\n"),
    (1, "Lines left out: 2 (see --output)\n"),
  )
  with_tool(() => {
    ran = run_command("--fuel 4 --output {limit}", input: source)
    expect ran.exit_code == 3 and ran.stdout.contains("\nOutput:\n{section}\nTimes ")
  })
}

test "nothing runs if the program names a counter" with scenarios {
  source = "fn main() \{\n  print(\"start\")\n  $count[0] = 0\n}\n"
  with_tool(() => {
    expect run_command("", input: source) == CommandResult {
      exit_code: 1,
      stderr: "stepbudget: line 3: `$` is only for what the rewriter adds\n    $count[0] = 0\n    ^\n",
    }
  })
}

test "a `for`'s variable ends with its block" with scenarios {
  source = "fn main() \{\n  for i in 0..3 \{\n    print(i)\n  }\n  print(i)\n}\n"
  with_tool(() => {
    expect run_command("", input: source) == CommandResult {
      exit_code: 1,
      stderr: "stepbudget: line 5: there's no variable `i` here\n    print(i)\n          ^\n",
    }
  })
}

test "a runaway program exits with 3, and still gets its counts" with scenarios {
  with_tool(() => {
    ran = run_command("runaway --fuel 100")
    expect ran.exit_code == 3 and ran.stderr == ""
    expect ran.stdout.contains("\n   98 ##########  7 |       continue\n")
    expect ran.stdout.ends_with("\n\nOut of fuel at line 5, after 100 of 100 steps.\n")
  })
}

// The other comparisons with the model stop short of the text that a student reads.
test "the report has the model's output, counts and ending" (seed: u64, budget: u8) with scenarios {
  sample = Sample.new(seed)
  expected = sample.run(budget)
  with_tool(() => {
    ran = run_command("--fuel {budget}", input: sample.text())
    lines = ran.stdout.lines()
    output_at = lines.find("Output:") else panic("the report has no output section")
    rows_at = lines.size - sample.lines.size - 2
    expect lines[output_at + 1..rows_at - 2].map(line => Text(line.trim_prefix("  ")))
      == expected.output

    used = "{expected.spent} of {Int(budget).with_noun("step")}"
    (exit_code, stopped_at, verdict): (Int, Size?, Text) = match expected.stop {
      none => (0, none, "Finished, using {used}.")
      some(:no_fuel(at)) => (3, at, "Out of fuel at line {at + 1}, after {used}.")
      some(:error(at)) => (1, at, "Error at line {at + 1}, after {used}: ")
    }

    expect ran.exit_code == exit_code and lines[lines.size - 1].starts_with(verdict)
    for at, text in sample.lines {
      row = lines[rows_at + at]
      expect row.ends_with(" {at + 1} {if stopped_at == at { ">" } else { "|" }} {text}".trim_end())
      has_count = text is not "" | "# A comment" | "}" | `} else {`
      words = row[..row.size - text.size].replace("#", "").words().map(word => Text(word))
      expect words[..words.size - 2].join(" ")
        == if has_count { "{expected.counts[at]}" } else { "" }
    }
  })
}

// The report's output section, for a program that printed these lines.
fn section_for(printed: [Text], ended_mid_line: Bool, limit: Int) -> Text {
  var shown = copy printed
  while shown.sum(line => line.size + 1) > limit { _ = shown.pop() }
  missing = printed.size - shown.size
  var notice = if missing > 0 {
    "Lines left out: {missing.with_commas()} (see --output)\n"
  } else {
    ""
  }

  if missing == 1 and ended_mid_line {
    room = limit - shown.sum(line => line.size + 1)
    var start = ""
    for char in printed[shown.size].chars {
      size = start.size + char.utf8_size()
      if size > 80 or size + 1 > room { break }
      start.push_char(char)
    }

    if start != "" {
      shown.push(start)
      notice = "{cut_notice}\n"
    }
  }

  shown.map(line => if line.is_empty() { "\n" } else { "  {line}\n" }).join("") + notice
}

test "a limit on output keeps the lines that fit, and changes nothing else" (
  seed: u64,
  budget: u8,
  line_count: u8,
) with scenarios {
  sample = Sample.new(seed)
  expected = sample.run(budget)
  printed = expected.output

  // The limits are all near the end of some line.
  edge = printed.first_items(line_count % (printed.size + 1)).sum(line => line.size + 1)
  source = sample.text()
  with_tool(() => {
    whole = run_command("--fuel {budget} --output 1000000000", input: source)
    (head, some(rest)) =
      whole.stdout.cut_text("\nOutput:\n") else panic("there's no output section")
    (_, some(tail)) = rest.cut_text("\nTimes that") else panic("there are no counts")
    for limit in max(edge - 1, 0)..=edge + 1 {
      section = section_for(printed, expected.ended_mid_line, limit)
      expect run_command("--fuel {budget} --output {limit}", input: source)
        == CommandResult { ..whole, stdout: "{head}\nOutput:\n{section}\nTimes that{tail}" }
    }
  })
}

// Checks a made-up program's output at limits all round the ends of its lines, when little of a
// line can be held. Returns whether any line was put off.
fn compare_put_off_lines(seed: u64, budget: Size, max_held: Size) -> Bool {
  sample = Sample.new(seed)
  expected = sample.run(budget)
  printed = expected.output
  lines = sample.lines.map(line => line[..])
  rewritten = sources.rewritten(sample.text())
  var was_put_off = false
  for line_count in [0, 1, printed.size / 2, printed.size] {
    edge = printed.first_items(line_count).sum(line => line.size + 1)
    for limit in max(edge - 1, 0)..=edge + 1 {
      var shown = Output.new(limit, max_held), text = ""
      _ = run_and_report(rewritten, lines, budget, edit shown, piece => text.add(piece))
      section = section_for(printed, expected.ended_mid_line, limit)
      expect text.contains("\nOutput:\n{section}\nTimes that")
      if shown.put_off > 0 { was_put_off = true }
    }
  }

  was_put_off
}

test "lines that are put off are shown just as held ones are" (seed: u64, budget: u8) {
  _ = compare_put_off_lines(seed, budget, each(0, 8))
}

test "many of the made-up programs have lines that are put off" {
  expect List.filled_by(500, seed => compare_put_off_lines(u64(seed), 50, 2)).count(was => was) > 50
}

type Piece = stars(u8) | wide(u8) | list(u8) | line_end
type Finish = finished | error | no_fuel

// A piece's statement, and the text that it adds.
fn Piece.source_and_text(self) -> (Text, Text) {
  text = match self {
    :stars(count) => "*".repeat(count % 90)
    :wide(count) =>
      List.filled_by(count % 40, at => ["😀", "€", "a", "é"][(count + at) % 4]).join("")
    :list(count) => {
      list =
        "[{List.filled_by(count % 20, at => if at % 2 == 0 { `"é"` } else { "-7" }).join(", ")}]"
      return ("write({list}, 1)", "{list} 1")
    }
    :line_end => return ("print()", "\n")
  }

  ("write(\"{text}\")", text)
}

// The made-up programs seldom end in a long line, so these do nothing but write.
test "at any limit, the output is the start of what was printed, and says what's missing" (
  pieces: List<Piece>,
  finish: Finish,
) {
  written = pieces.last_items(8).map(piece => piece.source_and_text())
  ending = match finish {
    :finished => ""
    :error => "write(1, 1 / 0)"
    :no_fuel => "main()"
  }

  source = "fn main() \{\n{written.map(piece => piece.0).join("\n")}\n{ending}\n}"
  whole = written.map(piece => piece.1).join("")
  lines = source.lines()
  rewritten = sources.rewritten(source)
  printed = whole.lines().map(line => Text(line))
  max_held = each(0, 85, 1_000_000)
  for limit in 0..=whole.size + 1 {
    var shown = Output.new(limit, max_held), text = ""
    _ = run_and_report(rewritten, lines, 1, edit shown, piece => text.add(piece))
    section = section_for(printed, whole != "" and not whole.ends_with("\n"), limit)
    expect text.contains("\nOutput:\n{section}\nTimes that")
  }
}

// The made-up programs have short texts and small budgets, so they never get this far.
test "a report keeps long output, large counts and the results of deep calls" with scenarios {
  text = " wide ".repeat(2000)
  source = """
    fn sum(n) \{
    if n == 0 \{
    return 0
    }
    return n + sum(n - 1)
    }
    fn main() \{
    print("{text}", sum(70000))
    }
    """
  with_tool(() => {
    ran = run_command("", input: source)
    expect ran.exit_code == 0
    expect ran.stdout.contains("\nOutput:\n  {text} 2450035000\n\n")
    expect ran.stdout.contains("\n  70,001 ########## 2 | if n == 0 \{\n")
    expect ran.stdout.contains("\n  70,000 ########## 5 | return n + sum(n - 1)\n")
    expect ran.stdout.ends_with("\nFinished, using 70,002 of 1,000,000 steps.\n")
  })
}

test "endless recursion ends with an error and its counts, unless fuel ends too" with scenarios {
  line = "print({"1, ".repeat(99)}main())"
  source = "fn main() \{\n  {line}\n}\n"
  report = """
    Rewritten program, with 1 fuel check and 1 counter:
      fn main() \{
        $fuel()
        $count[0] += 1
        {line}
      }

    Output:

    Times that each line ran:
      100,000 ########## 1 > fn main() \{
      100,000 ########## 2 |   {line}
                         3 | }
    """
  with_tool(() => {
    expect run_command("", input: source) == CommandResult {
      exit_code: 1,
      stdout: "{report}\n\nError at line 1, after 100,000 of 1,000,000 steps: {no_room}.\n",
    }

    expect run_command("--fuel 100000", input: source) == CommandResult {
      exit_code: 3,
      stdout: "{report}\n\nOut of fuel at line 1, after 100,000 of 100,000 steps.\n",
    }
  })
}

// Each `sink` holds 13 places: its own, ten variables, and the `0` and the `1` that wait.
test "a call holds places for its variables and for the values that wait on it" with scenarios {
  source = """
    fn sink(n, a, b, c, d, e, f, g) \{
      if n < 0 \{
        let p = 1
        let q = 2
      } else \{
        let r = 3
      }
      return n > 0 and 0 < 1 + sink(n + 1, a, b, c, d, e, f, g)
    }
    fn main() \{
      print("going down")
      print(sink(1, 0, 0, 0, 0, 0, 0, 0))
    }
    """
  ending = """
    Output:
      going down

    Times that each line ran:
      769,230 ##########  1 > fn sink(n, a, b, c, d, e, f, g) \{
      769,230 ##########  2 |   if n < 0 \{
            0             3 |     let p = 1
            0             4 |     let q = 2
                          5 |   } else \{
      769,230 ##########  6 |     let r = 3
                          7 |   }
      769,230 ##########  8 |   return n > 0 and 0 < 1 + sink(n + 1, a, b, c, d, e, f, g)
                          9 | }
            1 #          10 | fn main() \{
            1 #          11 |   print("going down")
            1 #          12 |   print(sink(1, 0, 0, 0, 0, 0, 0, 0))
                         13 | }

    Error at line 1, after 769,231 of 1,000,000 steps: {no_room}.
    """
  with_tool(() => {
    ran = run_command("", input: source)
    expect ran.exit_code == 1 and ran.stdout.ends_with("\n\n{ending}\n")
  })
}

test "an endless loop's output is cut short, and the loop runs on" with scenarios {
  source = """
    fn main() \{
      let n = 8
      while true \{
        print("n is", n)
        n = n + 1
      }
    }
    """
  ending = """
    Output:
      n is 8
      n is 9
      n is 10
    Lines left out: 1,996 (see --output)

    Times that each line ran:
          1 #          1 | fn main() \{
          1 #          2 |   let n = 8
      2,000 ########## 3 >   while true \{
      1,999 ########## 4 |     print("n is", n)
      1,999 ########## 5 |     n = n + 1
                       6 |   }
                       7 | }

    Out of fuel at line 3, after 2,000 of 2,000 steps.
    """
  with_tool(() => {
    ran = run_command("--fuel 2000 --output 22", input: source)
    expect ran.exit_code == 3 and ran.stdout.ends_with("\n\n{ending}\n")
  })
}

test "once a line's bytes don't fit, even a shorter one is left out" with scenarios {
  source = "fn main() \{\n  print(\"é\")\n  print()\n  print(\"éé\")\n  print(1)\n}\n"
  with_tool(() => {
    ran = run_command("--output 8", input: source)
    expect ran.exit_code == 0
    expect ran.stdout.contains("\nOutput:\n  é\n\nLines left out: 2 (see --output)\n\nTimes ")
  })
}

// The long line takes just 100,000 bytes, so it would fit by itself.
test "the default limit counts the lines that came before" with scenarios {
  source = """
    fn main() \{
      let s = "{"x".repeat(499)}"
      print("start")
      print({"s, ".repeat(199)}s)
      print(1 / 0)
    }
    """
  with_tool(() => {
    ran = run_command("", input: source)
    expect ran.exit_code == 1
    expect ran.stdout.contains("\nOutput:\n  start\nLines left out: 1 (see --output)\n\nTimes ")
    expect ran.stdout.ends_with("Error at line 5, after 1 of 1,000,000 steps: division by zero.\n")
  })
}

test "a mistake in the program exits with 1" with scenarios {
  with_tool(() => {
    expect run_command("", input: "fn main() \{\n$count[0] = 0\n}") == CommandResult {
      exit_code: 1,
      stderr: "stepbudget: line 2: `$` is only for what the rewriter adds\n  $count[0] = 0\n  ^\n",
    }

    expect run_command("", input: "")
      == CommandResult { exit_code: 1, stderr: "stepbudget: there's no `fn main()` to start at\n" }

    ran = run_command("", input: "fn main() \{\nprint(1 / 0)\n}")
    expect ran.exit_code == 1
    expect ran.stdout.ends_with("Error at line 2, after 1 of 1,000,000 steps: division by zero.\n")
  })
}

test "a program's output can't pass for the report" with scenarios {
  with_tool(() => {
    ran = run_command("", input: "fn main() \{\nprint(\"\rFinished\")\n}")
    expect ran.stdout.contains("\nOutput:\n  \u{fffd}Finished\n")
    cut = run_command("--output 5", input: "fn main() \{\nwrite(\"\rFinished\")\n}")
    expect cut.stdout.contains("\nOutput:\n  \u{fffd}Fin\n{cut_notice}\n")
  })
}

test "a wrong option or an unreadable program exits with 2" with scenarios {
  with_tool(() => {
    expect run_command("x")
      == CommandResult { exit_code: 2, stderr: "stepbudget: \"x\": no such file or folder\n" }
    expect run_command("missing.step") == CommandResult {
      exit_code: 2,
      stderr: "stepbudget: \"missing.step\": no such file or folder\n",
    }

    expect run_command("collatz --fuel -1").exit_code == 2
    refused = run_command("--output -1", input: "fn main() \{\n}\n")
    expect refused.exit_code == 2 and refused.stdout == "" and refused.stderr.contains("--output")
    expect run_command("--help").stdout.contains("--fuel STEPS")

    scenarios.write_file("latin1", [u8(0xe9)])
    expect run_command("latin1")
      == CommandResult { exit_code: 2, stderr: "stepbudget: the program isn't UTF-8 text\n" }
  })
}

test "--output takes and refuses the same values as --fuel" with scenarios {
  value = each("0", "+7", "-1", "1.5", "1k", "72057594037927936", "72057594037927937", "")
  with_tool(() => {
    fuel = run_command("collatz --fuel {value}")
    ran = run_command("collatz --output {value}")
    expect (ran.exit_code == 2) == (fuel.exit_code == 2)
    expect ran.stderr == fuel.stderr.replace("--fuel", "--output").replace("STEPS", "BYTES")
  })
}

test "a reader that goes away ends the tool with 141" with scenarios {
  with_tool(() => {
    process = start_command("collatz")
    process.close_output()
    expect process.wait_for_exit(1m) == 141
  })
}
