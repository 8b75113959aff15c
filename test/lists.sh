#!/bin/sh
# Runs programs with long lists through $PROGRAM. Each takes a second or so, and would take hours if
# one of its lines hid a loop over a list.
set -eu
cases=$(dirname "$0")/../cases

# Checks the exit code and the whole report of one of cases/. Any further arguments are options.
expect_case() {
  name=$1 expected_code=$2 code=0
  shift 2
  timeout 60 "$PROGRAM" "$cases/$name.step" "$@" > out || code=$?
  [ "$code" = "$expected_code" ]
  diff "$cases/$name.out" out
}

# Checks the last line of the report for a program in which `;` stands for a line break.
expect_verdict() {
  echo "$1" | tr ';' '\n' > in
  timeout 60 "$PROGRAM" in --fuel 3000000 > out || true
  if [ "$(tail -n 1 out)" != "$2" ]; then
    echo "expected '$2' from '$1', but got '$(tail -n 1 out)'"
    exit 1
  fi
}

expect_case growing 3 --output 30
expect_case crowded 1 --fuel 3000000

# Each of these runs again and again on a list of 2^20 items, which is where its room runs out.
for statements in \
  'print(xs, xs);xs[0] = len(xs)' \
  'write(xs, xs);xs[0] = len(xs)' \
  'print([1], xs);write([2]);xs[0] = 3' \
  'let ys = same(xs);ys[0] = xs[1]' \
  'for x in xs {;xs[0] = x;break;}' \
  'push(xs, 1);pop(xs);pop(xs);push(xs, 1)' \
  'push(xs, 1);let ys = [1, 2];push(ys, pop(xs))'
do
  echo "fn main() {;let xs = [];for i in 0..1048576 {;push(xs, i);};while true {;$statements;};}" \
    ';fn same(xs) {;return xs;}' | tr ';' '\n' > in
  code=0
  timeout 60 "$PROGRAM" in --fuel 3000000 > out || code=$?
  if [ "$code" != 3 ]; then
    echo "expected '$statements' to run out of fuel, but got exit code $code"
    exit 1
  fi
done

# Lists that nothing holds take no places, however many are made.
expect_verdict 'fn main() {;while true {;let xs = [1, 2, 3];};}' \
  'Out of fuel at line 2, after 3,000,000 of 3,000,000 steps.'

# Nor does packing the lists hide a loop: over two that grow in turn, or over the ids of a million
# that are gone.
expect_verdict 'fn main() {;let xs = [];let ys = [];while true {;push(xs, 1);push(ys, 2);};}' \
  'Error at line 5, after 1,000,001 of 3,000,000 steps: the lists need too much memory.'
hold='fn hold(n) {;let xs = [];if n > 0 {;hold(n - 1);};}'
expect_verdict "fn main() {;hold(1000000);while true {;len([1$(printf ', %s' $(seq 20))]);};};$hold" \
  'Out of fuel at line 3, after 3,000,000 of 3,000,000 steps.'

# Two million lists fit, and one more doesn't.
expect_verdict 'fn main() {;let xs = [];main();}' \
  'Error at line 2, after 2,000,001 of 3,000,000 steps: the lists need too much memory.'

# A line of 200 GB is measured without being built.
text=$(awk 'BEGIN { for (i = 0; i < 100000; i++) printf "x" }')
expect_verdict "fn main() {;let s = \"$text\";let xs = [];for i in 1..2000000 {;push(xs, s);};print(xs);}" \
  'Finished, using 2,000,000 of 3,000,000 steps.'
grep -q '^Lines left out: 1 (see --output)$' out
