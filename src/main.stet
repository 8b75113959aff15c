// stepbudget [FILE] [--fuel STEPS] [--output BYTES]
//
// Rewrites a student's program, prints it, runs it and lists how often each line ran.
must terminate  // No program that a student hands in can keep this one busy forever.

import cli
import io
import ./listing
import ./machine { Ending }
import ./output { Output }
import ./parser
import ./report
import ./rewriter { Rewritten }

// Runs a student's program on a budget, and lists how often each line ran.
data Options {
  file: cli.File?,         // the program, which is otherwise read from standard input
  fuel: Size = 1_000_000,  // how many calls and turns of loops it may make
  output: Size = 100_000,  // how many bytes of what it prints are shown
}

Options is cli.Cli {
  file as "FILE", fuel as "--fuel STEPS", output as "--output BYTES"
}

table Exit        | code: u8 {
  finished        | 0
  student_mistake | 1
  unreadable      | 2
  out_of_fuel     | 3
  output_lost     | 4
}

// The machine's claims about output are about its calls of `show`, so none may go round that.
claim before output_line(_) inside machine.show { not output_line called }

// Nor may any go round the limit, or be counted against it twice.
claim before output_line(text) inside machine.show {
  Output.admit.calls.size == 1 and last Output.admit returned admitted and admitted == text
}

fn main() -> u8 {
  options = cli.read<Options>("stepbudget") catch e { return cli.report(e) }
  bytes = io.reader_or_stdin(options.file?.path()).read_all() catch e {
    return give_up(:unreadable, "{e}")
  }

  source = bytes.utf8() else return give_up(:unreadable, "the program isn't UTF-8 text")
  lines = source.lines()
  program = parser.parse(lines) catch mistake {
    return give_up(:student_mistake, report.complaint(mistake, lines))
  }

  rewritten = rewriter.rewrite(program)
  var exit = Exit.finished
  io.with_stdout(add => {
    ending = run_and_report(rewritten, lines, options.fuel, options.output, line => add("{line}\n"))
    exit = exit_for(ending)
  }) catch e {
    return give_up(:output_lost, "the output is incomplete: {e}")
  }

  exit.code
}

fn run_and_report(
  rewritten: Rewritten,
  lines: [Str],
  budget: Size,
  output_limit: Size,
  print: fn(Str) fails io.Error,
) -> Ending {
  print(report.rewritten_heading(rewritten))
  for line in listing.rewritten_lines(rewritten, lines) { print(report.quoted(line)) }
  print("\nOutput:")
  var shown = Output.new(output_limit)
  run = machine.run(rewritten, budget, line => {
    if shown.admit(line) is some(text) { print(output_line(text)) }
  })

  if shown.left_out > 0 { print(report.lines_left_out(shown.left_out)) }
  print("\nTimes that each line ran:")
  for row in report.count_rows(rewritten, run, lines) { print(row) }
  print("\n{report.verdict(run, budget)}")
  run.ending
}

fn output_line(text: Str) -> Text { report.quoted(text) }

table exit_for(ending: Ending) -> Exit {
  :finished         => :finished
  :out_of_fuel(_)   => :out_of_fuel
  :out_of_places(_) => :student_mistake
  :fault(_, _)      => :student_mistake
}

fn give_up(exit: Exit, message: Str) -> u8 {
  io.print_error("stepbudget: {message}")
  exit.code
}
