import ./machine
import ./model { Sample }
import ./parser

fn listed(source: Str) -> Text {
  lines = source.lines()
  rewritten_lines(rewriter.rewrite(parser.parse(lines)), lines).join("\n")
}

test "probes go at the tops of blocks, and comments are kept" {
  source = """
    # Counts up.
    fn main() \{
        let n = 0
        while n < 9 \{  # nine times
            n = n + 1
            if n == 3 \{
                continue
            } else if n == 5 \{
                break
            }
        }
    }
    """
  expect listed(source) == """
    # Counts up.
    fn main() \{
        $fuel()
        $count[0] += 1
        let n = 0
        while n < 9 \{  # nine times
            $fuel()
            n = n + 1
            if n == 3 \{
                $count[1] += 1
                continue
            } else if n == 5 \{
                $count[2] += 1
                break
            } else \{  # added
                $count[3] += 1
            }
        }
    }
    """
}

test "an empty block gets its probes too" {
  expect listed("fn main() \{\n}") == "fn main() \{\n  $fuel()\n  $count[0] += 1\n}"
}

fn listed_sample(sample: Sample) -> List<Text> {
  listed(sample.lines.join("\n")).lines().map(line => Text(line.trim()))
}

fn is_added(line: Str) -> Bool { line.starts_with("$") or line.ends_with("# added") }

test "a listing has the student's lines, and no more probes than are needed" (seed: u64) {
  sample = Sample.new(seed)
  listing = listed_sample(sample)
  expect listing.filter(line => not is_added(line)) == sample.lines

  functions = sample.lines.count(line => line.starts_with("fn "))
  loops = sample.lines.count(line => line.starts_with("while "))
  choices = sample.lines.count(line => line.contains("if "))
  expect listing.count(line => line.starts_with("$count")) == functions + loops + choices
  expect listing.count(line => line == "$fuel()") == functions + loops
  for at, line in listing {
    if line.starts_with("fn ") or line.starts_with("while ") { expect listing[at + 1] == "$fuel()" }
  }
}

// Each probe in the listing becomes a `print`, which makes it a program that can be run.
test "the listing, run as it's written, does what the model does" (seed: u64) {
  sample = Sample.new(seed)
  expected = sample.run(200)
  if expected.stop is :no_fuel(_) { return }

  // A counter is in the block of the student's line above it, or in an added `else` before a `}`.
  var source = List<Text>(), lines_seen = 0, block = 0, expected_counters = Map<Text, Int>()
  for line in listed_sample(sample) {
    if not line.starts_with("$") { block = lines_seen }
    if not is_added(line) { lines_seen += 1 }
    if line.starts_with("$count") { expected_counters[line] = expected.entries[block] }
    source.push(if line.starts_with("$") { "print(\"{line}\")" } else { line })
  }

  var output = List<Text>()
  rewritten = rewriter.rewrite(parser.parse(source.map(line => line[..])))
  _ = machine.run(rewritten, 200, line => output.push(line))
  expect output.filter(line => not line.starts_with("$")) == expected.output
  expect output.count(line => line == "$fuel()") == expected.spent
  for counter, times in expected_counters { expect output.count(line => line == counter) == times }
}
