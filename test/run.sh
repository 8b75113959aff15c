#!/bin/sh
# Tests the built program, $PROGRAM, at its real limits.
set -eu
. "$(dirname "$0")/helpers.sh"

save 'fn main() {;  while true {;    print("again");  };}'
expect_verdict 'Out of fuel at line 2, after 1,000,000 of 1,000,000 steps.' 3
expect_equal 'the number of lines shown' 16666 "$(grep -c '^  again$' out)"
expect_line 'Lines left out: 983,333 (see --output)'
expect_verdict 'Out of fuel at line 2, after 1,000,000 of 1,000,000 steps.' 3 --output 5999994
expect_equal 'the number of lines shown' 999999 "$(grep -c '^  again$' out)"

# This is a million calls deep.
save 'fn main() {;  main();}'
expect_verdict 'Out of fuel at line 1, after 1,000,000 of 1,000,000 steps.' 3

# With more fuel, it fills every place.
no_room='the unfinished calls need too much memory'
expect_verdict "Error at line 1, after 10,000,000 of 1,000,000,000 steps: $no_room." 1 \
  --fuel 1000000000
expect_line '  10,000,000 ########## 2 |   main()'

# A report that can't be written mustn't pass for a run that was reported.
if [ -w /dev/full ]; then
  code=0
  "$PROGRAM" in > /dev/full 2> err || code=$?
  expect_equal 'the exit code with a full disk' 4 "$code"
  grep -q '^stepbudget: the output is incomplete' err ||
    fail "expected to be told that the output is incomplete, but got '$(cat err)'"
fi
