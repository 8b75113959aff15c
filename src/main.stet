// stepbudget [FILE] [--fuel STEPS] [--output BYTES]
//
// Rewrites a student's program, prints it, runs it and lists how often each line ran.
must terminate  // No program that a student hands in can keep this one busy forever.

import cli
import io
import ./listing
import ./machine { Ending }
import ./output { Output }
import ./parser
import ./parts { Part }
import ./report
import ./rewriter { Rewritten }

// Runs a student's program on a budget, and lists how often each line ran.
data Options {
  file: cli.File?,         // the program, which is otherwise read from standard input
  fuel: Size = 1_000_000,  // how many calls and turns of loops it may make
  output: Size = 100_000,  // how many bytes of what it prints are shown
}

Options is cli.Cli {
  file as "FILE", fuel as "--fuel STEPS", output as "--output BYTES"
}

table Exit        | code: u8 {
  finished        | 0
  student_mistake | 1
  unreadable      | 2
  out_of_fuel     | 3
  output_lost     | 4
}

// The machine's claims about output are about its calls of `show`, so none may go round that, apart
// from the end of a line that the run left unfinished, and the lines that were put off.
claim never uses Part.write except [Output.admit, report.write_output_line, write_put_off_lines]

claim before report.write_output_line(_, _, _) inside machine.show, end_last_line {
  not report.write_output_line called
}

// Nor may any go round the limit, or be counted against it twice.
claim before report.write_output_line(start, part, _) inside machine.show, end_last_line {
  Output.admit.calls.size == 1 and last Output.admit(_, part) returned some(held) and held == start
}

fn main() -> u8 {
  options = cli.read<Options>("stepbudget") catch e { return cli.report(e) }
  bytes = io.reader_or_stdin(options.file?.path()).read_all() catch e {
    return give_up(:unreadable, "{e}")
  }

  source = bytes.utf8() else return give_up(:unreadable, "the program isn't UTF-8 text")
  lines = source.lines()
  program = parser.parse(lines) catch mistake {
    return give_up(:student_mistake, report.complaint(mistake, lines))
  }

  rewritten = rewriter.rewrite(program)
  var shown = Output.new(options.output)
  var exit = Exit.finished
  io.with_stdout(add => {
    ending = run_and_report(rewritten, lines, options.fuel, edit shown, text => add(text))
    exit = exit_for(ending)
  }) catch e {
    return give_up(:output_lost, "the output is incomplete: {e}")
  }

  exit.code
}

fn run_and_report(
  rewritten: Rewritten,
  lines: [Str],
  budget: Size,
  edit shown: Output,
  write: fn(Str) fails io.Error,
) -> Ending {
  write("{report.rewritten_heading(rewritten)}\n")
  for line in listing.rewritten_lines(rewritten, lines) { write("{report.quoted(line)}\n") }
  write("\nOutput:\n")
  run = machine.run(rewritten, budget, part => show_part(part, edit shown, write))
  finish_output(rewritten, budget, edit shown, write)
  write("\nTimes that each line ran:\n")
  for row in report.count_rows(rewritten, run, lines) { write("{row}\n") }
  write("\n{report.verdict(run, budget)}\n")
  run.ending
}

// Each `print` and `write` comes here, and most lines are written as soon as they end.
inline fn show_part(part: Part, edit shown: Output, write: fn(Str) fails io.Error) {
  if shown.admit(part) is some(held) { report.write_output_line(held, part, write) }
}

// Writes what's left of the output once the run is over.
fn finish_output(
  rewritten: Rewritten,
  budget: Size,
  edit shown: Output,
  write: fn(Str) fails io.Error,
) {
  // This has to be first, since that line may then be put off or left out like any other.
  end_last_line(edit shown, write)

  // The rest is in the order that it was printed: the lines that fit, and then what doesn't.
  if shown.put_off > 0 { write_put_off_lines(rewritten, budget, shown, write) }
  if shown.missing() is some(missing) { write("{report.missing_output(missing)}\n") }
}

// However a run ends, the student sees how far its last line got. A line that's to be cut short
// stays unfinished, since ending it would leave it out.
fn end_last_line(edit shown: Output, write: fn(Str) fails io.Error) {
  claim shown.is_mid_line() == ((old shown).cut_line() is not none)

  // It adds no text, and no line of its own.
  claim before Output.admit(_, part) { (old shown).is_mid_line() and part.values.is_empty() }

  if shown.is_mid_line() and shown.cut_line() is none {
    show_part(Part { values: [], ends_line: true }, edit shown, write)
  }
}

// A program has no input, so it prints the same again. This time it's known which lines fit, and
// their parts can be written as they come.
fn write_put_off_lines(
  rewritten: Rewritten,
  budget: Size,
  shown: Output,
  write: fn(Str) fails io.Error,
) {
  claim before report.write_output_part(_, _, _) { last Output.is_put_off(shown, _) returned true }

  var line = 0, has_begun = false
  _ = machine.run(rewritten, budget, part => {
    if shown.is_put_off(line) { report.write_output_part(part, edit has_begun, write) }
    if part.ends_line { line += 1 }
  })

  if has_begun { write("\n") }
}

table exit_for(ending: Ending) -> Exit {
  :finished         => :finished
  :out_of_fuel(_)   => :out_of_fuel
  :out_of_places(_) => :student_mistake
  :fault(_, _)      => :student_mistake
}

fn give_up(exit: Exit, message: Str) -> u8 {
  io.print_error("stepbudget: {message}")
  exit.code
}
