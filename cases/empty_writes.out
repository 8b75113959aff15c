Rewritten program, with 1 fuel check and 1 counter:
  fn main() {
    $fuel()
    $count[0] += 1
    let write = 5
    write()
    print()
    write = write + 1
    write(write)
    print()
    write("")
    write()
  }

Output:

  6

Times that each line ran:
  1 ##########  1 | fn main() {
  1 ##########  2 |   let write = 5
  1 ##########  3 |   write()
  1 ##########  4 |   print()
  1 ##########  5 |   write = write + 1
  1 ##########  6 |   write(write)
  1 ##########  7 |   print()
  1 ##########  8 |   write("")
  1 ##########  9 |   write()
               10 | }

Finished, using 1 of 1,000,000 steps.
