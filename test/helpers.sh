# What the scripts here share. Each of them runs in an empty folder, and has the built program in
# $PROGRAM. The student's program goes in the file `in`, and its report in `out`.
cases=$(dirname "$0")/../cases

# fail MESSAGE
fail() {
  printf '%s\n' "$1"
  exit 1
}

# expect_equal WHAT EXPECTED FOUND
expect_equal() {
  [ "$2" = "$3" ] || fail "expected $1 to be '$2', but got '$3'"
}

# expect_same EXPECTED_FILE FOUND_FILE
expect_same() {
  cmp -s "$1" "$2" || fail "expected $2 to be the same as $1, but they differ:
$(diff "$1" "$2" | head -n 40 | cut -c 1-200)"
}

# repeat COUNT TEXT
repeat() {
  awk -v count="$1" -v text="$2" 'BEGIN { for (i = 0; i < count; i++) printf "%s", text }'
}

# save SOURCE, in which `;` stands for a line break
save() {
  printf '%s\n' "$1" | tr ';' '\n' > in
}

# The start of the program, to say which one a check is about.
program() {
  printf "'%s'" "$(head -c 200 in | tr '\n' ';')"
}

# expect_exit CODE [OPTION...] runs the program. It exits with 124 if it takes too long.
expect_exit() {
  expected_code=$1 code=0
  shift
  timeout 60 "$PROGRAM" in "$@" > out || code=$?
  expect_equal "the exit code of $(program)" "$expected_code" "$code"
}

# expect_verdict VERDICT CODE [OPTION...] also checks the report's last line.
expect_verdict() {
  verdict=$1
  shift
  expect_exit "$@"
  expect_equal "the verdict on $(program)" "$verdict" "$(tail -n 1 out)"
}

# expect_case NAME CODE [OPTION...] runs one of cases/, and checks its whole report.
expect_case() {
  name=$1
  shift
  cp "$cases/$name.step" in
  expect_exit "$@"
  expect_same "$cases/$name.out" out
}

# expect_line LINE checks that the last report has this line.
expect_line() {
  grep -qxF -e "$1" out || fail "expected the line '$1' in the report on $(program)"
}
