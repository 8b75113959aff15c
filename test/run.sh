#!/bin/sh
# Tests the built program, $PROGRAM, with the default budget. It runs in an empty folder.
set -eu

# Runs the program in the file `in`, and checks the exit code and the report's last line.
expect_verdict() {
  code=0
  "$PROGRAM" in > out || code=$?
  if [ "$code" != "$1" ] || [ "$(tail -n 1 out)" != "$2" ]; then
    echo "expected $1 and '$2', but got $code and '$(tail -n 1 out)'"
    exit 1
  fi
}

printf 'fn main() {\n  while true {\n    print("again")\n  }\n}\n' > in
expect_verdict 3 'Out of fuel at line 2, after 1,000,000 of 1,000,000 steps.'
[ "$(grep -c '^  again$' out)" = 999999 ]

# This is a million calls deep.
printf 'fn main() {\n  main()\n}\n' > in
expect_verdict 3 'Out of fuel at line 1, after 1,000,000 of 1,000,000 steps.'

# A report that can't be written mustn't pass for a run that was reported.
if [ -w /dev/full ]; then
  code=0
  "$PROGRAM" in > /dev/full 2> err || code=$?
  [ "$code" = 4 ]
  grep -q '^stepbudget: the output is incomplete' err
fi
