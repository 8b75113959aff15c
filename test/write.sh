#!/bin/sh
# Runs programs that `write` very long lines through $PROGRAM.
set -eu
text=$(awk 'BEGIN { for (i = 0; i < 100000; i++) printf "x" }')

# Runs a body of `main` in which `;` stands for a line break, and checks the exit code. The report's
# output section is left in the file `shown`. Any further arguments are options.
run_main() {
  expected_code=$1 code=0
  echo "fn main() {;$2;}" | tr ';' '\n' > in
  shift 2
  timeout 60 "$PROGRAM" in "$@" > out || code=$?
  [ "$code" = "$expected_code" ]
  sed -n '/^Output:$/,/^Times that/p' out | sed '1d;$d' | sed '$d' > shown
}

expect_none_shown() { echo 'Lines left out: 1 (see --output)' | cmp - shown; }

# The longest line that the default limit shows, and one more byte.
run_main 3 'while true {;write("*");}' --fuel 100000
[ "$(wc -c < shown)" = 100002 ]
run_main 3 'while true {;write("*");}' --fuel 100001
expect_none_shown

# Lines of terabytes are measured without being built, even while they still fit in a high limit.
for limit in 100000 1000000000000; do
  run_main 3 "let s = \"$text\";while true {;write(s);}" --fuel 20000000 --output $limit
  expect_none_shown
  run_main 3 'let xs = [];while true {;push(xs, 1);write(xs);}' --output $limit
  expect_none_shown
done

# Two lines of 3 MB are too long to hold. They're shown in their turn, with each list as it was.
long_line='for i in 0..30 {;xs[0] = i;write(s, xs);}'
run_main 1 "let s = \"$text\";let xs = [0];print(1);$long_line;print();print(2);$long_line;write(1 / 0)" \
  --output 10000000
line=$(i=0; while [ $i -lt 30 ]; do printf '%s [%s]' "$text" $i; i=$((i + 1)); done)
printf '  %s\n' 1 "$line" 2 "$line" | cmp - shown
