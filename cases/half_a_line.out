Rewritten program, with 2 fuel checks and 2 counters:
  fn main() {
    $fuel()
    $count[0] += 1
    for n in [3, 2, 0, 1] {
      $fuel()
      $count[1] += 1
      write("(", 6 / n, ")")
    }
    print()
  }

Output:
  ( 2 )( 3 )

Times that each line ran:
  1 ####       1 | fn main() {
  3 ########## 2 |   for n in [3, 2, 0, 1] {
  3 ########## 3 >     write("(", 6 / n, ")")
               4 |   }
  0            5 |   print()
               6 | }

Error at line 3, after 4 of 1,000,000 steps: division by zero.
