// Checks what `--output` shows, first on examples and then against a model, `section_for`. The
// tests that change how much of a line can be held don't run main, since no option does that.
import server/scenarios { CommandResult, run_command }
import ./main { report_text, with_tool }
import ./model { Sample }
import ./output { Output }
import ./sources

const cut_notice = "The last line is cut short (see --output)"

test "an endless loop's later lines are left out, and the loop runs on" with scenarios {
  source = """
    fn main() \{
      let n = 8
      while true \{
        print("n is", n)
        n = n + 1
      }
    }
    """
  ending = """
    Output:
      n is 8
      n is 9
      n is 10
    Lines left out: 1,996 (see --output)

    Times that each line ran:
          1 #          1 | fn main() \{
          1 #          2 |   let n = 8
      2,000 ########## 3 >   while true \{
      1,999 ########## 4 |     print("n is", n)
      1,999 ########## 5 |     n = n + 1
                       6 |   }
                       7 | }

    Out of fuel at line 3, after 2,000 of 2,000 steps.
    """
  with_tool(() => {
    ran = run_command("--fuel 2000 --output 22", input: source)
    expect ran.exit_code == 3 and ran.stdout.ends_with("\n\n{ending}\n")
  })
}

test "once a line's bytes don't fit, even a shorter one is left out" with scenarios {
  source = "fn main() \{\n  print(\"é\")\n  print()\n  print(\"éé\")\n  print(1)\n}\n"
  with_tool(() => {
    ran = run_command("--output 8", input: source)
    expect ran.exit_code == 0
    expect ran.stdout.contains("\nOutput:\n  é\n\nLines left out: 2 (see --output)\n\nTimes ")
  })
}

// The long line takes just 100,000 bytes, so it would fit by itself.
test "the default limit counts the lines that came before" with scenarios {
  source = """
    fn main() \{
      let s = "{"x".repeat(499)}"
      print("start")
      print({"s, ".repeat(199)}s)
      print(1 / 0)
    }
    """
  with_tool(() => {
    ran = run_command("", input: source)
    expect ran.exit_code == 1
    expect ran.stdout.contains("\nOutput:\n  start\nLines left out: 1 (see --output)\n\nTimes ")
    expect ran.stdout.ends_with("Error at line 5, after 1 of 1,000,000 steps: division by zero.\n")
  })
}

test "a line that the run leaves unfinished is cut short if its end doesn't fit" with scenarios {
  source = "fn main() \{\nprint(1)\nwhile true \{\nwrite(\"é\")\n}\n}\n"
  (limit, section) = each(
    (9, "  1\n  ééé\n"),
    (8, "  1\n  éé\n{cut_notice}\n"),
    (5, "  1\n  é\n{cut_notice}\n"),
    (4, "  1\nLines left out: 1 (see --output)\n"),
    (1, "Lines left out: 2 (see --output)\n"),
  )
  with_tool(() => {
    ran = run_command("--fuel 4 --output {limit}", input: source)
    expect ran.exit_code == 3 and ran.stdout.contains("\nOutput:\n{section}\nTimes ")
  })
}

test "a program's output can't pass for the report" with scenarios {
  with_tool(() => {
    ran = run_command("", input: "fn main() \{\nprint(\"\rFinished\")\n}")
    expect ran.stdout.contains("\nOutput:\n  \u{fffd}Finished\n")
    cut = run_command("--output 5", input: "fn main() \{\nwrite(\"\rFinished\")\n}")
    expect cut.stdout.contains("\nOutput:\n  \u{fffd}Fin\n{cut_notice}\n")
  })
}

// The report's output section, for a program that printed these lines.
fn section_for(printed: [Text], ended_mid_line: Bool, limit: Int) -> Text {
  var shown = copy printed
  while shown.sum(line => line.size + 1) > limit { _ = shown.pop() }
  missing = printed.size - shown.size
  var notice = if missing > 0 {
    "Lines left out: {missing.with_commas()} (see --output)\n"
  } else {
    ""
  }

  if missing == 1 and ended_mid_line {
    room = limit - shown.sum(line => line.size + 1)
    var start = ""
    for char in printed[shown.size].chars {
      size = start.size + char.utf8_size()
      if size > 80 or size + 1 > room { break }
      start.push_char(char)
    }

    if start != "" {
      shown.push(start)
      notice = "{cut_notice}\n"
    }
  }

  shown.map(line => if line.is_empty() { "\n" } else { "  {line}\n" }).join("") + notice
}

// Checks that the report at each limit has the model's output, and is otherwise always the same.
fn sweep(printed: [Text], ended_mid_line: Bool, limits: [Int], report_at: fn(Size) -> Text) {
  whole = report_at(1_000_000_000)
  (head, some(rest)) = whole.cut_text("\nOutput:\n") else panic("there's no output section")
  (_, some(tail)) = rest.cut_text("\nTimes that") else panic("there are no counts")
  for limit in limits {
    section = section_for(printed, ended_mid_line, limit)
    expect report_at(limit) == "{head}\nOutput:\n{section}\nTimes that{tail}"
  }
}

// The limit that this many lines just fit in, and the ones on either side.
fn limits_near(printed: [Text], line_count: Size) -> List<Int> {
  edge = printed.first_items(line_count).sum(line => line.size + 1)
  [edge - 1, edge, edge + 1].filter(limit => limit >= 0)
}

test "a limit on output keeps the lines that fit, and changes nothing else" (
  seed: u64,
  budget: u8,
  line_count: u8,
) with scenarios {
  sample = Sample.new(seed)
  expected = sample.run(budget)
  limits = limits_near(expected.output, line_count % (expected.output.size + 1))
  with_tool(() => {
    whole = run_command("--fuel {budget} --output 1000000000", input: sample.text())
    sweep(expected.output, expected.ended_mid_line, limits, limit => {
      ran = run_command("--fuel {budget} --output {limit}", input: sample.text())
      expect ran == CommandResult { ..whole, stdout: ran.stdout }
      ran.stdout
    })
  })
}

// Checks a made-up program's output at limits all round the ends of its lines, when little of a
// line can be held. Returns whether any line was put off.
fn compare_put_off_lines(seed: u64, budget: Size, max_held: Size) -> Bool {
  sample = Sample.new(seed)
  expected = sample.run(budget)
  printed = expected.output
  line_counts = [0, 1, printed.size / 2, printed.size]
  limits = line_counts.flat_map(count => limits_near(printed, count))
  lines = sample.lines.map(line => line[..])
  rewritten = sources.rewritten(sample.text())
  var was_put_off = false
  sweep(printed, expected.ended_mid_line, limits, limit => {
    var shown = Output.new(limit, max_held)
    report = report_text(rewritten, lines, budget, edit shown)
    if shown.put_off > 0 { was_put_off = true }
    report
  })

  was_put_off
}

test "lines that are put off are shown just as held ones are" (seed: u64, budget: u8) {
  _ = compare_put_off_lines(seed, budget, each(0, 8))
}

test "many of the made-up programs have lines that are put off" {
  expect List.filled_by(500, seed => compare_put_off_lines(u64(seed), 50, 2)).count(was => was) > 50
}

type Piece = stars(u8) | wide(u8) | list(u8) | line_end
type Finish = finished | error | no_fuel

// A piece's statement, and the text that it adds.
fn Piece.source_and_text(self) -> (Text, Text) {
  text = match self {
    :stars(count) => "*".repeat(count % 90)
    :wide(count) =>
      List.filled_by(count % 40, at => ["😀", "€", "a", "é"][(count + at) % 4]).join("")
    :list(count) => {
      list =
        "[{List.filled_by(count % 20, at => if at % 2 == 0 { `"é"` } else { "-7" }).join(", ")}]"
      return ("write({list}, 1)", "{list} 1")
    }
    :line_end => return ("print()", "\n")
  }

  ("write(\"{text}\")", text)
}

// The made-up programs seldom end in a long line, so these do nothing but write.
test "at any limit, the output is the start of what was printed, and says what's missing" (
  pieces: List<Piece>,
  finish: Finish,
) {
  written = pieces.last_items(8).map(piece => piece.source_and_text())
  ending = match finish {
    :finished => ""
    :error => "write(1, 1 / 0)"
    :no_fuel => "main()"
  }

  source = "fn main() \{\n{written.map(piece => piece.0).join("\n")}\n{ending}\n}"
  whole = written.map(piece => piece.1).join("")
  lines = source.lines()
  rewritten = sources.rewritten(source)
  printed = whole.lines().map(line => Text(line))
  max_held = each(0, 85, 1_000_000)
  ended_mid_line = whole != "" and not whole.ends_with("\n")
  sweep(printed, ended_mid_line, List.filled_by(whole.size + 2, limit => limit), limit => {
    var shown = Output.new(limit, max_held)
    report_text(rewritten, lines, 1, edit shown)
  })
}
