Rewritten program, with 3 fuel checks and 4 counters:
  # How long does 27 take to reach 1?
  fn steps(n) {
    $fuel()
    $count[0] += 1
    let count = 0
    while n != 1 {
      $fuel()
      if n % 2 == 0 {
        $count[1] += 1
        n = n / 2
      } else {
        $count[2] += 1
        n = 3 * n + 1
      }
      count = count + 1
    }
    return count
  }

  fn main() {
    $fuel()
    $count[3] += 1
    print("27 takes", steps(27), "steps")
  }

Output:
  27 takes 111 steps

Times that each line ran:
                  1 | # How long does 27 take to reach 1?
    1 #           2 | fn steps(n) {
    1 #           3 |   let count = 0
  112 ##########  4 |   while n != 1 {
  111 ##########  5 |     if n % 2 == 0 {
   70 #######     6 |       n = n / 2
                  7 |     } else {
   41 ####        8 |       n = 3 * n + 1
                  9 |     }
  111 ########## 10 |     count = count + 1
                 11 |   }
    1 #          12 |   return count
                 13 | }
                 14 |
    1 #          15 | fn main() {
    1 #          16 |   print("27 takes", steps(27), "steps")
                 17 | }

Finished, using 113 of 1,000 steps.
