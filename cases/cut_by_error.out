Rewritten program, with 1 fuel check and 1 counter:
  fn main() {
    $fuel()
    $count[0] += 1
    print("abc")
    write("de")
    write("fgh", 12)
    print(1 / 0)
  }

Output:
  abc
  defgh
The last line is cut short (see --output)

Times that each line ran:
  1 ########## 1 | fn main() {
  1 ########## 2 |   print("abc")
  1 ########## 3 |   write("de")
  1 ########## 4 |   write("fgh", 12)
  1 ########## 5 >   print(1 / 0)
               6 | }

Error at line 5, after 1 of 1,000,000 steps: division by zero.
