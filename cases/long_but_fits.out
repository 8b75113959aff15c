Rewritten program, with 2 fuel checks and 2 counters:
  fn main() {
    $fuel()
    $count[0] += 1
    while true {
      $fuel()
      $count[1] += 1
      write("0123456789")
    }
  }

Output:
  0123456789012345678901234567890123456789012345678901234567890123456789012345678901234567890123456789

Times that each line ran:
   1 #          1 | fn main() {
  11 ########## 2 >   while true {
  10 ########## 3 |     write("0123456789")
                4 |   }
                5 | }

Out of fuel at line 2, after 11 of 11 steps.
