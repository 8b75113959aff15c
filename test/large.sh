#!/bin/sh
# Runs programs of 140 KB or more, each large in a different way, through $PROGRAM.
set -eu
. "$(dirname "$0")/helpers.sh"

# expect_steps STEPS AWK_SCRIPT checks that the program that the script writes finishes.
expect_steps() {
  awk -v n=100000 "BEGIN { $2 }" > in
  expect_verdict "Finished, using $1 of 1,000,000 steps." 0
}

# A chain of functions
expect_steps 100,002 '
  for (i = 0; i < n; i++) print "fn f" i "() {\nf" (i + 1) "()\n}"
  print "fn f" n "() {\n}\nfn main() {\nf0()\n}"'

# Loops inside loops, each with a variable
expect_steps 100,001 '
  print "fn main() {"
  for (i = 0; i < n; i++) print "let v" i " = true\nwhile v" i " {"
  for (i = 0; i < n; i++) print "break\n}"
  print "}"'

# An `if` inside each `if`
expect_steps 1 '
  print "fn main() {"
  for (i = 0; i < n; i++) print "if true {"
  for (i = 0; i < n; i++) print "} else {\n}"
  print "}"'

# One long `else if` chain
expect_steps 1 '
  print "fn main() {\nif false {"
  for (i = 0; i < n; i++) print "print(1)\n} else if false {"
  print "}\n}"'

# One line of 5 GB
expect_steps 1 '
  printf "fn main() {\nlet s = \""
  for (i = 0; i < n; i++) printf "x"
  printf "\"\nprint(s"
  for (i = 1; i < n / 2; i++) printf ", s"
  print ")\n}"'
expect_line 'Lines left out: 1 (see --output)'

# One deep indent, and many blocks
expect_steps 1 '
  print "fn main() {"
  for (i = 0; i < n / 5; i++) printf " "
  for (i = 0; i < n / 10; i++) print "if true {\n}"
  print "}"'
size=$(wc -c < out)
[ "$size" -lt 2000000 ] || fail "expected a report of less than 2,000,000 bytes, but got $size"
