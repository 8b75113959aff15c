#!/bin/sh
# Runs programs with long lists through $PROGRAM. Each takes a second or so, and would take hours if
# one of its lines hid a loop over a list.
set -eu
. "$(dirname "$0")/helpers.sh"

expect_case growing 3 --output 30
expect_case crowded 1 --fuel 3000000

# Each of these runs again and again on a list of about a million items, until it runs out of fuel.
fill='let xs = [];for i in 0..1048576 {;push(xs, i);}'
for statements in \
  'print(xs, xs);xs[0] = len(xs)' \
  'write(xs, xs);xs[0] = len(xs)' \
  'print([1], xs);write([2]);xs[0] = 3' \
  'let ys = same(xs);ys[0] = xs[1]' \
  'for x in xs {;xs[0] = x;break;}' \
  'push(xs, 1);pop(xs);pop(xs);push(xs, 1)' \
  'push(xs, 1);let ys = [1, 2];push(ys, pop(xs))'
do
  save "fn main() {;$fill;while true {;$statements;};};fn same(xs) {;return xs;}"
  expect_exit 3 --fuel 3000000
done

# Lists that nothing holds take no places, however many are made.
save 'fn main() {;while true {;let xs = [1, 2, 3];};}'
expect_verdict 'Out of fuel at line 2, after 3,000,000 of 3,000,000 steps.' 3 --fuel 3000000

# Nor does packing the lists hide a loop: over two that grow in turn, or over the ids of a million
# that are gone.
no_room='the lists need too much memory'
save 'fn main() {;let xs = [];let ys = [];while true {;push(xs, 1);push(ys, 2);};}'
expect_verdict "Error at line 5, after 1,000,001 of 3,000,000 steps: $no_room." 1 --fuel 3000000
hold='fn hold(n) {;let xs = [];if n > 0 {;hold(n - 1);};}'
save "fn main() {;hold(1000000);while true {;len([1$(printf ', %s' $(seq 20))]);};};$hold"
expect_verdict 'Out of fuel at line 3, after 3,000,000 of 3,000,000 steps.' 3 --fuel 3000000

# Two million lists fit, and one more doesn't.
save 'fn main() {;let xs = [];main();}'
expect_verdict "Error at line 2, after 2,000,001 of 3,000,000 steps: $no_room." 1 --fuel 3000000

# A line of 200 GB is measured without being built.
text=$(repeat 100000 x)
save "fn main() {;let s = \"$text\";let xs = [];for i in 1..2000000 {;push(xs, s);};print(xs);}"
expect_verdict 'Finished, using 2,000,000 of 3,000,000 steps.' 0 --fuel 3000000
expect_line 'Lines left out: 1 (see --output)'
