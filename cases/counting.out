Rewritten program, with 2 fuel checks and 2 counters:
  fn main() {
    $fuel()
    $count[0] += 1
    print("counting")
    let n = 1
    while n != 10 {
      $fuel()
      $count[1] += 1
      write(n, "")
      n = n + 2
    }
    print("done")
  }

Output:
  counting
  1 3 5 7 9 11 13 

Times that each line ran:
  1 ##         1 | fn main() {
  1 ##         2 |   print("counting")
  1 ##         3 |   let n = 1
  8 ########## 4 >   while n != 10 {
  7 #########  5 |     write(n, "")
  7 #########  6 |     n = n + 2
               7 |   }
  0            8 |   print("done")
               9 | }

Out of fuel at line 4, after 8 of 8 steps.
