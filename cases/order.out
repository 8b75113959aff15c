Rewritten program, with 3 fuel checks and 3 counters:
  fn note(x) {
    $fuel()
    $count[0] += 1
    print("saw", x)
    return x
  }

  fn main() {
    $fuel()
    $count[1] += 1
    for i in note(1)..note(3) {
      $fuel()
      $count[2] += 1
      print([i])
    }
    let grid = [note([]), note(2)]
  }

Output:
  saw 1
  saw 3
  [1]
  [2]
  saw []
  saw 2

Times that each line ran:
  4 ##########  1 | fn note(x) {
  4 ##########  2 |   print("saw", x)
  4 ##########  3 |   return x
                4 | }
                5 |
  1 ###         6 | fn main() {
  3 ########    7 |   for i in note(1)..note(3) {
  2 #####       8 |     print([i])
                9 |   }
  1 ###        10 >   let grid = [note([]), note(2)]
               11 | }

Error at line 10, after 7 of 1,000,000 steps: a list can't hold a list.
