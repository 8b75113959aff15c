#!/bin/sh
# Runs programs that `write` very long lines through $PROGRAM.
set -eu
. "$(dirname "$0")/helpers.sh"
text=$(repeat 100000 x)

# run_main BODY CODE [OPTION...] runs a body of `main`, and leaves the report's output section in
# the file `shown`.
run_main() {
  save "fn main() {;$1;}"
  shift
  expect_exit "$@"
  sed -n '/^Output:$/,/^Times that/p' out | sed '1d;$d' | sed '$d' > shown
}

# expect_cut LINE... checks that the output is these lines, the last of them cut to 80 bytes.
expect_cut() {
  while [ $# -gt 1 ]; do printf '  %s\n' "$1"; shift; done > expected
  printf '  %.80s\nThe last line is cut short (see --output)\n' "$1" >> expected
  expect_same expected shown
}

expect_case runaway_triangle 3
expect_case runaway_list 3
expect_case runaway_high_limit 3 --output 5000000

# The longest line that the default limit shows, and one more byte.
run_main 'while true {;write("*");}' 3 --fuel 100000
printf '  %s\n' "$(repeat 99999 '*')" > expected
expect_same expected shown
run_main 'while true {;write("*");}' 3 --fuel 100001
expect_cut "$(repeat 100000 '*')"

# Lines of terabytes are measured without being built, even while they still fit in a high limit.
for limit in 100000 1000000000000; do
  run_main "let s = \"$text\";while true {;write(s);}" 3 --fuel 20000000 --output $limit
  expect_cut "$text"
  run_main 'let xs = [];while true {;push(xs, 1);write(xs);}' 3 --output $limit
  expect_cut '[1][1, 1][1, 1, 1][1, 1, 1, 1][1, 1, 1, 1, 1][1, 1, 1, 1, 1, 1][1, 1, 1, 1, 1, 1, 1]'
done

# Two lines of 3 MB are too long to hold. They're shown in their turn, with each list as it was.
long_line='for i in 0..30 {;xs[0] = i;write(s, xs);}'
run_main "let s = \"$text\";let xs = [0];print(1);$long_line;print();print(2);$long_line;write(1 / 0)" 1 \
  --output 10000000
line=$(i=0; while [ $i -lt 30 ]; do printf '%s [%s]' "$text" $i; i=$((i + 1)); done)
printf '  %s\n' 1 "$line" 2 "$line" > expected
expect_same expected shown

# A line that's cut short comes after those, and only its start is built, though it's 200 GB long.
huge='for i in 2..2000000 {;push(xs, s);};write(xs)'
run_main "let s = \"$text\";let xs = [0];$long_line;print();print(2);$huge" 0 \
  --fuel 3000000 --output 10000000
expect_cut "$line" 2 "[29, \"$text"
