// Writes out a rewritten program. It's the student's own text, with lines added.
import ./program { Site }
import ./rewriter { Probe, Rewritten }

const blanks = ascii_set(" \t")
const max_indent_step = 8

// A line of the listing. An added one has the student's line that it's indented from.
type Row =
  | student(line: Size)
  | added_else(line: Size)
  | fuel_check(line: Size)
  | count(line: Size, counter: Size)

// `lines` is the source that the program was parsed from.
pub fn rewritten_lines(rewritten: Rewritten, lines: [Str]) -> List<Text> {
  step = indent_step(lines)
  rows(rewritten, lines.size).map(row => match row {
    :student(line) => Text(lines[line])
    :added_else(line) => "{indent_of(lines[line])}} else \{  # added"
    :fuel_check(line) => "{indent_of(lines[line])}{step}$fuel()"
    :count(line, counter) => "{indent_of(lines[line])}{step}$count[{counter}] += 1"
  })
}

fn rows(rewritten: Rewritten, line_count: Size) -> List<Row> {
  // The student's lines are all there, in order, and each site has just its own edge's probes.
  claim result == range_list(0, line_count).flat_map(line => rows_for_line(rewritten, line))

  // No check or counter that the machine runs is left out.
  claim every at, probe in rewritten.probes {
    if rewritten.program.openings[at] is some(opening) {
      shows(result, probe, line_of(opening.site))
    } else {
      not probe.charges_fuel and probe.counter is none
    }
  }

  var before = List.filled(line_count, List<Row>()), after = List.filled(line_count, List<Row>())
  for edge, probe in rewritten.probes {
    invariant before.size == line_count and after.size == line_count
    invariant every line in 0..line_count {
      before[line] == rows_at(rewritten, edge, :new_else(line))
        and after[line] == rows_at(rewritten, edge, :after(line))
    }

    invariant every at in 0..edge {
      if not rewritten.probes[at].is_empty() and rewritten.program.openings[at] is some(opening) {
        match opening.site {
          :after(line) => line < line_count and shows(after[line], rewritten.probes[at], line)
          :new_else(line) => line < line_count and shows(before[line], rewritten.probes[at], line)
        }
      }
    }

    if probe.is_empty() { continue }
    match site_of(rewritten, edge) {
      :after(line) => after[line].append(probe_rows(probe, line))
      :new_else(line) => {
        before[line].push(:added_else(line))
        before[line].append(probe_rows(probe, line))
      }
    }
  }

  var listing = List<Row>()
  for line in 0..line_count {
    invariant listing == range_list(0, line).flat_map(done => rows_for_line(rewritten, done))
    invariant every done in 0..line {
      (every row in before[done] { listing.has(row) })
        and every row in after[done] { listing.has(row) }
    }

    listing.extend(before[line])
    listing.push(:student(line))
    listing.extend(after[line])
  }

  listing
}

fn site_of(rewritten: Rewritten, edge: Size) -> Site {
  proved require rewritten.probes.get(edge) is some(probe) and not probe.is_empty()
  claim never panics

  opening = rewritten.program.openings[edge] else never
  opening.site
}

fn probe_rows(probe: Probe, line: Size) -> List<Row> {
  var added = List<Row>()
  if probe.charges_fuel { added.push(:fuel_check(line)) }
  if probe.counter is some(counter) { added.push(:count(line, counter)) }
  added
}

spec fn shows(listing: [Row], probe: Probe, line: Size) -> Bool {
  (not probe.charges_fuel or listing.has(:fuel_check(line)))
    and if probe.counter is some(counter) { listing.has(:count(line, counter)) } else { true }
}

spec fn rows_for_line(rewritten: Rewritten, index: Int) -> [Row] {
  line = Size.of(index) else return []
  edges = rewritten.probes.size
  rows_at(rewritten, edges, :new_else(line))
    + [Row.student(line)]
    + rows_at(rewritten, edges, :after(line))
}

// What the first `edges` edges add at a site. A check comes before a counter, as it does in the
// meter.
spec fn rows_at(rewritten: Rewritten, edges: Int, site: Site) -> [Row] {
  if edges <= 0 or edges > rewritten.probes.size { return [] }
  probe = rewritten.probes[edges - 1]
  var found = rows_at(rewritten, edges - 1, site)
  if rewritten.program.openings[edges - 1]?.site != site { return found }
  line = line_of(site)
  if site is :new_else(_) and not probe.is_empty() { found = found + [Row.added_else(line)] }

  if probe.charges_fuel { found = found + [Row.fuel_check(line)] }
  if probe.counter is some(counter) { found = found + [Row.count(line, counter)] }
  found
}

spec fn line_of(site: Site) -> Size {
  match site {
    :after(line) | :new_else(line) => line
  }
}

fn indent_of(line: Str) -> Str { line[..line.skip(0, blanks)] }

// Added lines are indented in the way that the student indents, unless that's too deep to copy to
// them all.
fn indent_step(lines: [Str]) -> Text {
  first = lines.first_where(line => not line.is_blank() and not indent_of(line).is_empty())
  if first is some(line) and indent_of(line).size <= max_indent_step {
    indent_of(line)
  } else {
    "  "
  }
}
