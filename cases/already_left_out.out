Rewritten program, with 2 fuel checks and 2 counters:
  fn main() {
    $fuel()
    $count[0] += 1
    print("ok")
    write("too long")
    print(" to fit")
    while true {
      $fuel()
      $count[1] += 1
      write("*")
    }
  }

Output:
  ok
Lines left out: 2 (see --output)

Times that each line ran:
   1 #          1 | fn main() {
   1 #          2 |   print("ok")
   1 #          3 |   write("too long")
   1 #          4 |   print(" to fit")
  50 ########## 5 >   while true {
  49 ########## 6 |     write("*")
                7 |   }
                8 | }

Out of fuel at line 5, after 50 of 50 steps.
