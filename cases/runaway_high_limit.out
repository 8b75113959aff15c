Rewritten program, with 2 fuel checks and 2 counters:
  fn main() {
    $fuel()
    $count[0] += 1
    while true {
      $fuel()
      $count[1] += 1
      write("0123456789")
    }
  }

Output:
  01234567890123456789012345678901234567890123456789012345678901234567890123456789
The last line is cut short (see --output)

Times that each line ran:
          1 #          1 | fn main() {
  1,000,000 ########## 2 >   while true {
    999,999 ########## 3 |     write("0123456789")
                       4 |   }
                       5 | }

Out of fuel at line 2, after 1,000,000 of 1,000,000 steps.
