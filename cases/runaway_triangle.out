Rewritten program, with 3 fuel checks and 3 counters:
  fn main() {
    $fuel()
    $count[0] += 1
    for row in 1..4 {
      $fuel()
      $count[1] += 1
      let i = 0
      while i < row {
        $fuel()
        $count[2] += 1
        write("*")
      }
      print()
    }
  }

Output:
  ********************************************************************************
The last line is cut short (see --output)

Times that each line ran:
        1 #          1 | fn main() {
        1 #          2 |   for row in 1..4 {
        1 #          3 |     let i = 0
  999,999 ########## 4 >     while i < row {
  999,998 ########## 5 |       write("*")
                     6 |     }
        0            7 |     print()
                     8 |   }
                     9 | }

Out of fuel at line 4, after 1,000,000 of 1,000,000 steps.
