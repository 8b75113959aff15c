#!/bin/sh
# Tests the built program, $PROGRAM, at its real limits. It runs in an empty folder.
set -eu

# Runs the program in the file `in`, and checks the exit code and the report's last line. Any further
# arguments are options.
expect_verdict() {
  expected_code=$1 verdict=$2 code=0
  shift 2
  "$PROGRAM" in "$@" > out || code=$?
  if [ "$code" != "$expected_code" ] || [ "$(tail -n 1 out)" != "$verdict" ]; then
    echo "expected $expected_code and '$verdict', but got $code and '$(tail -n 1 out)'"
    exit 1
  fi
}

printf 'fn main() {\n  while true {\n    print("again")\n  }\n}\n' > in
expect_verdict 3 'Out of fuel at line 2, after 1,000,000 of 1,000,000 steps.'
[ "$(grep -c '^  again$' out)" = 16666 ]
grep -q '^Lines left out: 983,333 (see --output)$' out
expect_verdict 3 'Out of fuel at line 2, after 1,000,000 of 1,000,000 steps.' --output 5999994
[ "$(grep -c '^  again$' out)" = 999999 ]

# This is a million calls deep.
printf 'fn main() {\n  main()\n}\n' > in
expect_verdict 3 'Out of fuel at line 1, after 1,000,000 of 1,000,000 steps.'

# With more fuel, it fills every place.
expect_verdict 1 'Error at line 1, after 10,000,000 of 1,000,000,000 steps: the unfinished calls need too much memory.' \
  --fuel 1000000000
grep -q '^  10,000,000 ########## 2 |   main()$' out

# A report that can't be written mustn't pass for a run that was reported.
if [ -w /dev/full ]; then
  code=0
  "$PROGRAM" in > /dev/full 2> err || code=$?
  [ "$code" = 4 ]
  grep -q '^stepbudget: the output is incomplete' err
fi
