#!/bin/sh
# Runs programs that `write` very long lines through $PROGRAM.
set -eu
text=$(awk 'BEGIN { for (i = 0; i < 100000; i++) printf "x" }')

# Runs a body of `main` in which `;` stands for a line break, and checks the exit code. The report's
# output section is left in the file `shown`. Any further arguments are options.
run_main() {
  expected_code=$1 code=0
  echo "fn main() {;$2;}" | tr ';' '\n' > in
  shift 2
  timeout 60 "$PROGRAM" in "$@" > out || code=$?
  [ "$code" = "$expected_code" ]
  sed -n '/^Output:$/,/^Times that/p' out | sed '1d;$d' | sed '$d' > shown
}

# Checks that the output is these lines, the last of them cut to 80 bytes.
expect_cut() {
  while [ $# -gt 1 ]; do printf '  %s\n' "$1"; shift; done > expected
  printf '  %.80s\nThe last line is cut short (see --output)\n' "$1" >> expected
  cmp expected shown
}

# Checks the whole report of one of cases/ that runs out of fuel. Any further arguments are options.
expect_runaway() {
  name=$(dirname "$0")/../cases/$1 code=0
  shift
  timeout 60 "$PROGRAM" "$name.step" "$@" > out || code=$?
  [ "$code" = 3 ]
  diff "$name.out" out
}

expect_runaway runaway_triangle
expect_runaway runaway_list
expect_runaway runaway_high_limit --output 5000000

# The longest line that the default limit shows, and one more byte.
run_main 3 'while true {;write("*");}' --fuel 100000
[ "$(wc -c < shown)" = 100002 ]
run_main 3 'while true {;write("*");}' --fuel 100001
expect_cut "$(echo "$text" | tr x '*')"

# Lines of terabytes are measured without being built, even while they still fit in a high limit.
for limit in 100000 1000000000000; do
  run_main 3 "let s = \"$text\";while true {;write(s);}" --fuel 20000000 --output $limit
  expect_cut "$text"
  run_main 3 'let xs = [];while true {;push(xs, 1);write(xs);}' --output $limit
  expect_cut '[1][1, 1][1, 1, 1][1, 1, 1, 1][1, 1, 1, 1, 1][1, 1, 1, 1, 1, 1][1, 1, 1, 1, 1, 1, 1]'
done

# Two lines of 3 MB are too long to hold. They're shown in their turn, with each list as it was.
long_line='for i in 0..30 {;xs[0] = i;write(s, xs);}'
run_main 1 "let s = \"$text\";let xs = [0];print(1);$long_line;print();print(2);$long_line;write(1 / 0)" \
  --output 10000000
line=$(i=0; while [ $i -lt 30 ]; do printf '%s [%s]' "$text" $i; i=$((i + 1)); done)
printf '  %s\n' 1 "$line" 2 "$line" | cmp - shown

# A line that's cut short comes after those, and only its start is built, though it's 200 GB long.
huge='for i in 2..2000000 {;push(xs, s);};write(xs)'
run_main 0 "let s = \"$text\";let xs = [0];$long_line;print();print(2);$huge" \
  --fuel 3000000 --output 10000000
expect_cut "$line" 2 "[29, \"$text"
