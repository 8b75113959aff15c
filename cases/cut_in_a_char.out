Rewritten program, with 1 fuel check and 1 counter:
  fn main() {
    $fuel()
    $count[0] += 1
    write("aé€€")
  }

Output:
  aé€
The last line is cut short (see --output)

Times that each line ran:
  1 ########## 1 | fn main() {
  1 ########## 2 |   write("aé€€")
               3 | }

Finished, using 1 of 1,000,000 steps.
