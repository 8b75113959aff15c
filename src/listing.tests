import ./machine
import ./model { Sample, Stop }
import ./printing { text_and_end_of, text_of }
import ./sources

fn listed(source: Str) -> Text {
  rewritten_lines(sources.rewritten(source), source.lines()).join("\n")
}

test "probes go at the tops of blocks, and comments are kept" {
  source = """
    # Counts up.
    fn main() \{
        let n = 0
        while n < 9 \{  # nine times
            n = n + 1
            if n == 3 \{
                continue
            } else if n == 5 \{
                break
            }
        }
    }
    """
  expect listed(source) == """
    # Counts up.
    fn main() \{
        $fuel()
        $count[0] += 1
        let n = 0
        while n < 9 \{  # nine times
            $fuel()
            n = n + 1
            if n == 3 \{
                $count[1] += 1
                continue
            } else if n == 5 \{
                $count[2] += 1
                break
            } else \{  # added
                $count[3] += 1
            }
        }
    }
    """
}

test "an empty block gets its probes too" {
  expect listed("fn main() \{\n}") == "fn main() \{\n  $fuel()\n  $count[0] += 1\n}"
}

test "a first indent of more than 8 characters isn't copied to added lines" {
  source = """
    fn main() \{
             let x = 1
      if x == 1 \{
        print(x)
      }
    }
    """
  expect listed(source) == """
    fn main() \{
      $fuel()
             let x = 1
      if x == 1 \{
        $count[0] += 1
        print(x)
      } else \{  # added
        $count[1] += 1
      }
    }
    """
}

fn listed_sample(sample: Sample) -> List<Text> {
  listed(sample.text()).lines().map(line => Text(line.trim()))
}

fn is_added(line: Str) -> Bool { line.starts_with("$") or line.ends_with("# added") }

fn is_loop(line: Str) -> Bool { line.starts_with("while ") or line.starts_with("for ") }

test "a listing has the student's lines, and no more probes than are needed" (seed: u64) {
  sample = Sample.new(seed)
  listing = listed_sample(sample)
  expect listing.filter(line => not is_added(line)) == sample.lines

  functions = sample.lines.count(line => line.starts_with("fn "))
  loops = sample.lines.count(line => is_loop(line))
  choices = sample.lines.count(line => line.contains("if "))
  expect listing.count(line => line.starts_with("$count")) == functions + loops + choices
  expect listing.count(line => line == "$fuel()") == functions + loops
  for function in listing.join("\n").split_text("\nfn ") {
    own = function.lines()
    conditions = own.count(line => is_loop(line) or line.contains("if "))
    expect own.count(line => line.starts_with("$count")) == conditions + 1
  }

  for at, line in listing {
    if line.starts_with("fn ") or is_loop(line) { expect listing[at + 1] == "$fuel()" }
  }
}

// Each of the student's lines is printed once, and lends its indent to at most two added lines.
test "a listing grows in proportion to its source, however that's indented" (
  seed: u64,
  indents: List<(u8, u16)>,
) {
  var lines = Sample.new(seed).lines
  for (at, width) in indents {
    edit line = lines[at % lines.size]
    line.insert(0, " ".repeat(width))
  }

  source = lines.join("\n")
  expect listed(source).size <= 3 * source.size + 60 * lines.size
}

test "added lines are indented by the first indent, if it has at most 8 characters" {
  first = each(" ", "\t", " \t").repeat(each(1..=10))
  step = if first.size <= 8 { first[..] } else { "  " }
  expect listed("fn main() \{\n{first}# First\n while true \{\n }\n}")
      .lines()
      .filter(line => line.ends_with("$fuel()"))
    == ["{step}$fuel()", " {step}$fuel()"]
}

// Each probe in the listing becomes a `print`, which makes it a program that can be run. The
// machine has fuel to spare, so it's the listing's own checks that have to stop it.
fn compare_listing_with_model(seed: u64, budget: Size) -> Stop? {
  sample = Sample.new(seed)
  expected = sample.run(budget)
  listing = listed_sample(sample)

  // A probe is in the block of the student's line above it, or in an added `else` before a `}`.
  var source = List<Text>(), lines_seen = 0, block = 0, block_of = Map<Text, Size>()
  for line in listing {
    if not line.starts_with("$") { block = lines_seen }
    if not is_added(line) { lines_seen += 1 }
    probe = if line == "$fuel()" { "{line} {block}" } else { line }
    if line.starts_with("$") { expect block_of.put(probe, block) is none }
    source.push(if line.starts_with("$") { "print(\"{probe}\")" } else { line })
  }

  var output = "", probes = List<Text>(), spent = 0
  rewritten = sources.rewritten(source.join("\n"))
  stop: Stop? = {
    ran = machine.run(rewritten, budget + 100, printed => {
      line = text_of(printed)
      if line.starts_with("$fuel") {
        if spent == budget { fail Stop.no_fuel(block_of[line]) }
        spent += 1
      }

      if line.starts_with("$") { probes.push(line) } else { output.add(text_and_end_of(printed)) }
    })

    expect ran.ending is not :out_of_fuel(_)
    if ran.ending is :fault(at, _) {
      :error(listing[..at].count(line => not is_added(line)))
    } else {
      none
    }
  } catch stopped {
    stopped
  }

  expect stop == expected.stop and spent == expected.spent
  expect output.lines().map(line => Text(line)) == expected.output
  for probe, at in block_of {
    expect probes.count(line => line == probe) == expected.entries[at]
  }

  stop
}

test "the listing, run as it's written, does what the model does" (seed: u64, budget: u8) {
  _ = compare_listing_with_model(seed, budget)
}

test "the listing's own checks stop a run just where the model stops" {
  stops = List.filled_by(300, seed => compare_listing_with_model(u64(seed), 200))
  expect stops.count(stop => stop is some(:no_fuel(_))) > 30
    and stops.count(stop => stop is none) > 100
}
