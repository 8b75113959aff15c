Rewritten program, with 4 fuel checks and 5 counters:
  fn cell(n) {
    $fuel()
    if n < 10 {
      $count[0] += 1
      write(" ")
    } else {  # added
      $count[1] += 1
    }
    write("", n)
  }

  fn main() {
    $fuel()
    $count[2] += 1
    for a in 2..5 {
      $fuel()
      $count[3] += 1
      write(a, "|")
      for b in 3..6 {
        $fuel()
        $count[4] += 1
        cell(a * b)
      }
      print(" |")
    }
  }

Output:
  2 |  6  8 10 |
  3 |  9 12 15 |
  4 | 12 16 20 |

Times that each line ran:
   9 ########    1 | fn cell(n) {
   9 ########    2 |   if n < 10 {
   3 ###         3 |     write(" ")
                 4 |   }
   9 ########    5 |   write("", n)
                 6 | }
                 7 |
   1 #           8 | fn main() {
   4 ####        9 |   for a in 2..5 {
   3 ###        10 |     write(a, "|")
  12 ########## 11 |     for b in 3..6 {
   9 ########   12 |       cell(a * b)
                13 |     }
   3 ###        14 |     print(" |")
                15 |   }
                16 | }

Finished, using 22 of 1,000,000 steps.
