Rewritten program, with 1 fuel check and 1 counter:
  fn main() {
    $fuel()
    $count[0] += 1
    print("ab")
    write("€uro")
  }

Output:
  ab
Lines left out: 1 (see --output)

Times that each line ran:
  1 ########## 1 | fn main() {
  1 ########## 2 |   print("ab")
  1 ########## 3 |   write("€uro")
               4 | }

Finished, using 1 of 1,000,000 steps.
