Rewritten program, with 3 fuel checks and 4 counters:
  fn is_even(n) {
    $fuel()
    if n == 0 {
      $count[0] += 1
      return true
    } else {  # added
      $count[1] += 1
    }
    return is_odd(n - 1)
  }

  fn is_odd(n) {
    $fuel()
    $count[2] += 1
    return n != 0 and is_even(n - 1)
  }

  fn main() {
    $fuel()
    $count[3] += 1
    print(is_even(5))
  }

Output:
  false

Times that each line ran:
  3 ##########  1 | fn is_even(n) {
  3 ##########  2 |   if n == 0 {
  0             3 |     return true
                4 |   }
  3 ##########  5 |   return is_odd(n - 1)
                6 | }
                7 |
  3 ##########  8 | fn is_odd(n) {
  3 ##########  9 |   return n != 0 and is_even(n - 1)
               10 | }
               11 |
  1 ####       12 | fn main() {
  1 ####       13 |   print(is_even(5))
               14 | }

Finished, using 7 of 7 steps.
