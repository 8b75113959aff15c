Rewritten program, with 1 fuel check and 1 counter:
  fn main() {
    $fuel()
    $count[0] += 1
    write("never")
  }

Output:

Times that each line ran:
  0            1 > fn main() {
  0            2 |   write("never")
               3 | }

Out of fuel at line 1, after 0 of 0 steps.
