Rewritten program, with 2 fuel checks and 2 counters:
  fn quiet() {
    $fuel()
    $count[0] += 1
  }

  fn main() {
    $fuel()
    $count[1] += 1
    print(-7 / 2, -7 % 2, 7 % -2, true == not false)
    print(false and 1 / 0 == 0, true or 1 / 0 == 0, [quiet()])
    let lowest = -9223372036854775808
    write(lowest, "")
    write(lowest / -1)
  }

Output:
  -4 1 -1 true
  false true [nothing]
  -9223372036854775808 

Times that each line ran:
  1 ##########  1 | fn quiet() {
                2 | }
                3 |
  1 ##########  4 | fn main() {
  1 ##########  5 |   print(-7 / 2, -7 % 2, 7 % -2, true == not false)
  1 ##########  6 |   print(false and 1 / 0 == 0, true or 1 / 0 == 0, [quiet()])
  1 ##########  7 |   let lowest = -9223372036854775808
  1 ##########  8 |   write(lowest, "")
  1 ##########  9 >   write(lowest / -1)
               10 | }

Error at line 9, after 2 of 1,000,000 steps: the result is too large for a 64-bit number.
