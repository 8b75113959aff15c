Rewritten program, with 2 fuel checks and 2 counters:
  fn write(n) {
    $fuel()
    $count[0] += 1
    print("mine", n)
    return n + 1
  }

  fn main() {
    $fuel()
    $count[1] += 1
    write(write(1))
  }

Output:
  mine 1
  mine 2

Times that each line ran:
  2 ########## 1 | fn write(n) {
  2 ########## 2 |   print("mine", n)
  2 ########## 3 |   return n + 1
               4 | }
               5 |
  1 #####      6 | fn main() {
  1 #####      7 |   write(write(1))
               8 | }

Finished, using 3 of 1,000,000 steps.
