// Checks the reports that the real main gives: for the programs in cases/, for made-up ones against
// the model, and at the limit on places.
import server/scenarios { CommandResult, run_command }
import ./main { with_tool }
import ./model { Sample }

const cases = embed "../cases/"
const no_room = "the unfinished calls need too much memory"

fn case_file(name: Str) -> Text {
  (_, bytes) = cases.first_where(((file, _)) => file == name) else panic("there's no such case")
  bytes.utf8_lossy()
}

// Each NAME.step in cases/ has its whole report in NAME.out. The scripts in test/ run the long
// ones, since a simulated machine copies a Frozen value each time that it's changed.
test "the programs in cases/ get their reports" with scenarios {
  (name, options, exit_code) = each(
    ("parity", "--fuel 7", 0),
    ("no_fuel", "--fuel 0", 3),
    ("arithmetic", "", 1),

    // Lists and `for`
    ("sort", "", 0),
    ("turns", "", 0),
    ("search", "", 1),
    ("own_len", "", 1),
    ("order", "", 1),
    ("leaving_loops", "", 0),

    // `write`
    ("triangle", "", 0),
    ("times_table", "", 0),
    ("parts", "", 0),
    ("counting", "--fuel 8", 3),
    ("half_a_line", "", 1),
    ("empty_writes", "", 0),
    ("own_write", "", 0),
    ("cut_by_error", "--output 10", 1),
    ("cut_in_a_char", "--output 9", 0),
    ("no_char_fits", "--output 6", 0),
    ("already_left_out", "--fuel 50 --output 10", 3),
    ("long_but_fits", "--fuel 11 --output 101", 3),
    ("cut_in_recursion", "--output 8", 1),
    ("unsafe_text", "--output 12", 0),
  )
  source = case_file("{name}.step")
  expected = CommandResult { exit_code, stdout: case_file("{name}.out") }
  with_tool(() => {
    expect run_command(options, input: source) == expected
    scenarios.write_file("{name}.step", source)
    expect run_command("{name}.step {options}") == expected
  })
}

// The other comparisons with the model stop short of the text that a student reads.
test "the report has the model's output, counts and ending" (seed: u64, budget: u8) with scenarios {
  sample = Sample.new(seed)
  expected = sample.run(budget)
  with_tool(() => {
    ran = run_command("--fuel {budget}", input: sample.text())
    lines = ran.stdout.lines()
    output_at = lines.find("Output:") else panic("the report has no output section")
    rows_at = lines.size - sample.lines.size - 2
    expect lines[output_at + 1..rows_at - 2].map(line => Text(line.trim_prefix("  ")))
      == expected.output

    used = "{expected.spent} of {Int(budget).with_noun("step")}"
    (exit_code, stopped_at, verdict): (Int, Size?, Text) = match expected.stop {
      none => (0, none, "Finished, using {used}.")
      some(:no_fuel(at)) => (3, at, "Out of fuel at line {at + 1}, after {used}.")
      some(:error(at)) => (1, at, "Error at line {at + 1}, after {used}: ")
    }

    expect ran.exit_code == exit_code and lines[lines.size - 1].starts_with(verdict)
    for at, text in sample.lines {
      row = lines[rows_at + at]
      expect row.ends_with(" {at + 1} {if stopped_at == at { ">" } else { "|" }} {text}".trim_end())
      has_count = text is not "" | "# A comment" | "}" | `} else {`
      words = row[..row.size - text.size].replace("#", "").words().map(word => Text(word))
      expect words[..words.size - 2].join(" ")
        == if has_count { "{expected.counts[at]}" } else { "" }
    }
  })
}

// The made-up programs have short texts and small budgets, so they never get this far.
test "a report keeps long output, large counts and the results of deep calls" with scenarios {
  text = " wide ".repeat(2000)
  source = """
    fn sum(n) \{
    if n == 0 \{
    return 0
    }
    return n + sum(n - 1)
    }
    fn main() \{
    print("{text}", sum(70000))
    }
    """
  with_tool(() => {
    ran = run_command("", input: source)
    expect ran.exit_code == 0
    expect ran.stdout.contains("\nOutput:\n  {text} 2450035000\n\n")
    expect ran.stdout.contains("\n  70,001 ########## 2 | if n == 0 \{\n")
    expect ran.stdout.contains("\n  70,000 ########## 5 | return n + sum(n - 1)\n")
    expect ran.stdout.ends_with("\nFinished, using 70,002 of 1,000,000 steps.\n")
  })
}

test "endless recursion ends with an error and its counts, unless fuel ends too" with scenarios {
  line = "print({"1, ".repeat(99)}main())"
  source = "fn main() \{\n  {line}\n}\n"
  report = """
    Rewritten program, with 1 fuel check and 1 counter:
      fn main() \{
        $fuel()
        $count[0] += 1
        {line}
      }

    Output:

    Times that each line ran:
      100,000 ########## 1 > fn main() \{
      100,000 ########## 2 |   {line}
                         3 | }
    """
  with_tool(() => {
    expect run_command("", input: source) == CommandResult {
      exit_code: 1,
      stdout: "{report}\n\nError at line 1, after 100,000 of 1,000,000 steps: {no_room}.\n",
    }

    expect run_command("--fuel 100000", input: source) == CommandResult {
      exit_code: 3,
      stdout: "{report}\n\nOut of fuel at line 1, after 100,000 of 100,000 steps.\n",
    }
  })
}

// Each `sink` holds 13 places: its own, ten variables, and the `0` and the `1` that wait.
test "a call holds places for its variables and for the values that wait on it" with scenarios {
  source = """
    fn sink(n, a, b, c, d, e, f, g) \{
      if n < 0 \{
        let p = 1
        let q = 2
      } else \{
        let r = 3
      }
      return n > 0 and 0 < 1 + sink(n + 1, a, b, c, d, e, f, g)
    }
    fn main() \{
      print("going down")
      print(sink(1, 0, 0, 0, 0, 0, 0, 0))
    }
    """
  ending = """
    Output:
      going down

    Times that each line ran:
      769,230 ##########  1 > fn sink(n, a, b, c, d, e, f, g) \{
      769,230 ##########  2 |   if n < 0 \{
            0             3 |     let p = 1
            0             4 |     let q = 2
                          5 |   } else \{
      769,230 ##########  6 |     let r = 3
                          7 |   }
      769,230 ##########  8 |   return n > 0 and 0 < 1 + sink(n + 1, a, b, c, d, e, f, g)
                          9 | }
            1 #          10 | fn main() \{
            1 #          11 |   print("going down")
            1 #          12 |   print(sink(1, 0, 0, 0, 0, 0, 0, 0))
                         13 | }

    Error at line 1, after 769,231 of 1,000,000 steps: {no_room}.
    """
  with_tool(() => {
    ran = run_command("", input: source)
    expect ran.exit_code == 1 and ran.stdout.ends_with("\n\n{ending}\n")
  })
}
