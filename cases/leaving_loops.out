Rewritten program, with 5 fuel checks and 8 counters:
  fn first_above(floor) {
    $fuel()
    $count[0] += 1
    for x in [1, 5, 9] {
      $fuel()
      if x > floor {
        $count[1] += 1
        return x
      } else {  # added
        $count[2] += 1
      }
    }
  }

  fn main() {
    $fuel()
    $count[3] += 1
    for round in 0..2 {
      $fuel()
      if round == 1 {
        $count[4] += 1
        let a = [7]
        let b = 1
      } else {  # added
        $count[5] += 1
      }
      for i in 3..9 {
        $fuel()
        write(i, first_above(i * round * 3), "")
        if i == 4 {
          $count[6] += 1
          break
        } else {  # added
          $count[7] += 1
        }
      }
      print()
    }
  }

Output:
  3 1 4 1 
  3 nothing 4 nothing 

Times that each line ran:
   4 ####        1 | fn first_above(floor) {
  10 ##########  2 |   for x in [1, 5, 9] {
   8 ########    3 |     if x > floor {
   2 ##          4 |       return x
                 5 |     }
                 6 |   }
                 7 | }
                 8 |
   1 #           9 | fn main() {
   3 ###        10 |   for round in 0..2 {
   2 ##         11 |     if round == 1 {
   1 #          12 |       let a = [7]
   1 #          13 |       let b = 1
                14 |     }
   4 ####       15 |     for i in 3..9 {
   4 ####       16 |       write(i, first_above(i * round * 3), "")
   4 ####       17 |       if i == 4 {
   2 ##         18 |         break
                19 |       }
                20 |     }
   2 ##         21 |     print()
                22 |   }
                23 | }

Finished, using 19 of 1,000,000 steps.
