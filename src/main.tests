// Checks the command's options, messages and exit codes, by running the real main on a simulated
// machine. whole_reports.tests and output_limit.tests check its reports, with the two helpers here.
import server/scenarios { CommandResult, run_command, start_command }

const collatz: [u8] = embed "../examples/collatz.step"
const collatz_report: [u8] = embed "../examples/collatz.out"
const countdown: [u8] = embed "../examples/countdown.step"
const readme: [u8] = embed "../README.md"
const runaway: [u8] = embed "../examples/runaway.step"

pub fn with_tool(scene: fn()) {
  scenarios.run(main, autostart: false, files: [("collatz", collatz), ("runaway", runaway)], scene)
}

// The report that main would write, but with an Output that the test has made.
pub fn report_text(rewritten: Rewritten, lines: [Str], budget: Size, edit shown: Output) -> Text {
  var text = ""
  _ = run_and_report(rewritten, lines, budget, edit shown, piece => text.add(piece))
  text
}

test "README.md's first example runs as it's shown" with scenarios {
  blocks = readme.utf8_lossy().split_text("```\n").map(block => Text(block))
  [_, source, _, command, _, report, _] = blocks else panic("README.md has three fenced blocks")
  expect source.bytes == countdown and command == "tmp/main examples/countdown.step\n"
  with_tool(() => {
    scenarios.write_file("countdown", source)
    expect run_command("countdown") == CommandResult { stdout: report }
  })
}

test "a program is rewritten, run and counted" with scenarios {
  with_tool(() => {
    expected = CommandResult { stdout: collatz_report.utf8_lossy() }
    expect run_command("collatz --fuel 1000") == expected

    // This is how Windows' Notepad saves it.
    saved = "\u{feff}" + collatz.utf8_lossy().replace("\n", "\r\n")
    expect run_command("--fuel 1000", input: saved) == expected
  })
}

test "nothing runs if a `write` is used as a value" with scenarios {
  source = "fn main() \{\n  print(\"start\")\n  let x = write(1)\n}\n"
  with_tool(() => {
    expect run_command("", input: source) == CommandResult {
      exit_code: 1,
      stderr: "stepbudget: line 3: `write` doesn't give a value\n    let x = write(1)\n            ^\n",
    }
  })
}

test "nothing runs if the program names a counter" with scenarios {
  source = "fn main() \{\n  print(\"start\")\n  $count[0] = 0\n}\n"
  with_tool(() => {
    expect run_command("", input: source) == CommandResult {
      exit_code: 1,
      stderr: "stepbudget: line 3: `$` is only for what the rewriter adds\n    $count[0] = 0\n    ^\n",
    }
  })
}

test "a `for`'s variable ends with its block" with scenarios {
  source = "fn main() \{\n  for i in 0..3 \{\n    print(i)\n  }\n  print(i)\n}\n"
  with_tool(() => {
    expect run_command("", input: source) == CommandResult {
      exit_code: 1,
      stderr: "stepbudget: line 5: there's no variable `i` here\n    print(i)\n          ^\n",
    }
  })
}

test "a runaway program exits with 3, and still gets its counts" with scenarios {
  with_tool(() => {
    ran = run_command("runaway --fuel 100")
    expect ran.exit_code == 3 and ran.stderr == ""
    expect ran.stdout.contains("\n   98 ##########  7 |       continue\n")
    expect ran.stdout.ends_with("\n\nOut of fuel at line 5, after 100 of 100 steps.\n")
  })
}

test "a mistake in the program exits with 1" with scenarios {
  with_tool(() => {
    expect run_command("", input: "fn main() \{\n$count[0] = 0\n}") == CommandResult {
      exit_code: 1,
      stderr: "stepbudget: line 2: `$` is only for what the rewriter adds\n  $count[0] = 0\n  ^\n",
    }

    expect run_command("", input: "")
      == CommandResult { exit_code: 1, stderr: "stepbudget: there's no `fn main()` to start at\n" }

    ran = run_command("", input: "fn main() \{\nprint(1 / 0)\n}")
    expect ran.exit_code == 1
    expect ran.stdout.ends_with("Error at line 2, after 1 of 1,000,000 steps: division by zero.\n")
  })
}

test "a wrong option or an unreadable program exits with 2" with scenarios {
  with_tool(() => {
    expect run_command("x")
      == CommandResult { exit_code: 2, stderr: "stepbudget: \"x\": no such file or folder\n" }
    expect run_command("missing.step") == CommandResult {
      exit_code: 2,
      stderr: "stepbudget: \"missing.step\": no such file or folder\n",
    }

    expect run_command("collatz --fuel -1").exit_code == 2
    refused = run_command("--output -1", input: "fn main() \{\n}\n")
    expect refused.exit_code == 2 and refused.stdout == "" and refused.stderr.contains("--output")
    expect run_command("--help").stdout.contains("--fuel STEPS")

    scenarios.write_file("latin1", [u8(0xe9)])
    expect run_command("latin1")
      == CommandResult { exit_code: 2, stderr: "stepbudget: the program isn't UTF-8 text\n" }
  })
}

test "--output takes and refuses the same values as --fuel" with scenarios {
  value = each("0", "+7", "-1", "1.5", "1k", "72057594037927936", "72057594037927937", "")
  with_tool(() => {
    fuel = run_command("collatz --fuel {value}")
    ran = run_command("collatz --output {value}")
    expect (ran.exit_code == 2) == (fuel.exit_code == 2)
    expect ran.stderr == fuel.stderr.replace("--fuel", "--output").replace("STEPS", "BYTES")
  })
}

test "a reader that goes away ends the tool with 141" with scenarios {
  with_tool(() => {
    process = start_command("collatz")
    process.close_output()
    expect process.wait_for_exit(1m) == 141
  })
}
