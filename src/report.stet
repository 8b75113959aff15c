// The text that a student reads.
import ./machine { Ending, Run }
import ./output { Missing }
import ./parser { Mistake }
import ./parts { Part }
import ./rewriter { Rewritten }

const bar_width = 10

pub fn rewritten_heading(rewritten: Rewritten) -> Text {
  checks = rewritten.probes.count(probe => probe.charges_fuel).with_noun("fuel check")
  "Rewritten program, with {checks} and {rewritten.counted_edges.size.with_noun("counter")}:"
}

// Indents a line of the student's text or output, so that it can't pass for one of the report's.
pub fn quoted(text: Str) -> Text {
  if text.is_empty() { "" } else { "  {safe_to_show(text)}" }
}

// Quotes a line of output, which is the text that was `held` and then `last`, a piece at a time.
pub fn write_output_line<E>(held: Str, last: Part, write: fn(Str) fails E) {
  var has_begun = not held.is_empty()
  if has_begun { write(quoted(held)) }
  write_output_part(last, edit has_begun, write)
}

// `has_begun` says whether the line has any text yet, and so has had its indent.
pub fn write_output_part<E>(part: Part, edit has_begun: Bool, write: fn(Str) fails E) {
  part.write(piece => {
    write(if has_begun { safe_to_show(piece) } else { quoted(piece) })
    if not piece.is_empty() { has_begun = true }
  })

  if part.ends_line {
    write("\n")
    has_begun = false
  }
}

// A student's text mustn't be able to act on a teacher's terminal.
fn safe_to_show(text: Str) -> Text {
  var shown = ""
  for char in text.chars {
    shown.push_char(if char != '\t' and char.is_unsafe_to_print() { '\u{fffd}' } else { char })
  }

  shown
}

// The end of the output's section. A notice isn't indented, so no line of a student's output can
// pass for one.
pub fn missing_output(missing: Missing) -> Text {
  match missing {
    :rest_of_line(start) => "{quoted(start)}\nThe last line is cut short (see --output)"
    :lines(count) => "Lines left out: {count.with_commas()} (see --output)"
  }
}

// Lists each line of the source with its count, and a bar that compares it with the busiest line.
pub fn count_rows(rewritten: Rewritten, run: Run, lines: [Str]) -> List<Text> {
  var counts = List<Int?>.filled(lines.size, none)
  for index, node in rewritten.program.nodes { counts[node.line] = run.counts[index] }
  most = run.counts.max() else panic("a program has a `main`")
  count_width = most.with_commas().size
  number_width = "{lines.size}".size
  List.filled_by(lines.size, line => {
    count = counts[line]?.with_commas() else ""
    bar = if counts[line] is some(times) { "#".repeat(bar_size(times, most)) } else { "" }
    number = "{line + 1}".pad_start(number_width)
    mark = if stopping_line(run.ending) == line { ">" } else { "|" }
    text = if lines[line].is_empty() { "" } else { " {safe_to_show(lines[line])}" }
    "  {count.pad_start(count_width)} {bar.pad_end(bar_width)} {number} {mark}{text}"
  })
}

// Rounds up, so that only a line that never ran has no bar.
fn bar_size(count: Int, most: Int) -> Int {
  if count == 0 { 0 } else { (count * bar_width).ceil_div(most) }
}

fn stopping_line(ending: Ending) -> Size? {
  match ending {
    :finished => none
    :out_of_fuel(line) | :out_of_places(line) | :fault(line, _) => line
  }
}

pub fn verdict(run: Run, budget: Size) -> Text {
  used = "{run.spent.with_commas()} of {budget.with_noun("step")}"
  match run.ending {
    :finished => "Finished, using {used}."
    :out_of_fuel(line) => "Out of fuel at line {line + 1}, after {used}."
    :out_of_places(line) =>
      "Error at line {line + 1}, after {used}: the unfinished calls need too much memory."
    :fault(line, message) => "Error at line {line + 1}, after {used}: {message}."
  }
}

// Says what's wrong with a program that can't be run, and points at the place.
pub fn complaint(mistake: Mistake, lines: [Str]) -> Text {
  position = mistake.position else return mistake.message
  text = lines[position.line - 1]

  // Tabs are kept, so that the pointer lines up however wide they are.
  var padding = ""
  for char in text.char_list().first_items(position.column - 1) {
    padding.push(if char == '\t' { '\t' } else { ' ' })
  }

  "line {position.line}: {mistake.message}\n{quoted(text)}\n{quoted(padding + "^")}"
}
