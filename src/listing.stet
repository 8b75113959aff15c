// Writes out a rewritten program. It's the student's own text, with lines added.
import ./rewriter { Probe, Rewritten }

const blanks = ascii_set(" \t")

// `lines` is the source that the program was parsed from.
pub fn rewritten_lines(rewritten: Rewritten, lines: [Str]) -> List<Text> {
  step = indent_step(lines)
  var before = List.filled(lines.size, List<Text>()), after = List.filled(lines.size, List<Text>())
  for edge, probe in rewritten.probes {
    added = statements(probe)
    if added.is_empty() { continue }
    opening = rewritten.program.openings[edge]
      else panic("only an edge that enters a block goes back or is left out of the tree")
    match opening.site {
      :after(line) => after[line] = added.map(text => "{indent_of(lines[line])}{step}{text}")
      :new_else(line) => {
        indent = indent_of(lines[line])
        before[line].push("{indent}} else \{  # added")
        before[line].append(added.map(text => "{indent}{step}{text}"))
      }
    }
  }

  var listing = List<Text>()
  for line, text in lines {
    listing.extend(before[line])
    listing.push(text)
    listing.extend(after[line])
  }

  listing
}

fn statements(probe: Probe) -> List<Text> {
  var added = List<Text>()
  if probe.charges_fuel { added.push("$fuel()") }
  if probe.counter is some(counter) { added.push("$count[{counter}] += 1") }
  added
}

fn indent_of(line: Str) -> Str { line[..line.skip(0, blanks)] }

// Added lines are indented in the way that the student indents.
fn indent_step(lines: [Str]) -> Text {
  first = lines.first_where(line => not line.is_blank() and not indent_of(line).is_empty())
  indent_of(first else return "  ")
}
