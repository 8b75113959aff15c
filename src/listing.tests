import ./parser

fn listed(source: Str) -> Text {
  lines = source.lines()
  rewritten_lines(rewriter.rewrite(parser.parse(lines)), lines).join("\n")
}

test "probes go at the tops of blocks, and comments are kept" {
  source = """
    # Counts up.
    fn main() \{
        let n = 0
        while n < 9 \{  # nine times
            n = n + 1
            if n == 3 \{
                continue
            } else if n == 5 \{
                break
            }
        }
    }
    """
  expect listed(source) == """
    # Counts up.
    fn main() \{
        $fuel()
        $count[0] += 1
        let n = 0
        while n < 9 \{  # nine times
            $fuel()
            n = n + 1
            if n == 3 \{
                $count[1] += 1
                continue
            } else if n == 5 \{
                $count[2] += 1
                break
            } else \{  # added
                $count[3] += 1
            }
        }
    }
    """
}

test "an empty block gets its probes too" {
  expect listed("fn main() \{\n}") == "fn main() \{\n  $fuel()\n  $count[0] += 1\n}"
}
