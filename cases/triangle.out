Rewritten program, with 3 fuel checks and 3 counters:
  fn main() {
    $fuel()
    $count[0] += 1
    for row in 1..5 {
      $fuel()
      $count[1] += 1
      for i in 0..row {
        $fuel()
        $count[2] += 1
        write("*")
      }
      print()
    }
  }

Output:
  *
  **
  ***
  ****

Times that each line ran:
   1 #          1 | fn main() {
   5 ####       2 |   for row in 1..5 {
  14 ########## 3 |     for i in 0..row {
  10 ########   4 |       write("*")
                5 |     }
   4 ###        6 |     print()
                7 |   }
                8 | }

Finished, using 15 of 1,000,000 steps.
