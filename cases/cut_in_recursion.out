Rewritten program, with 1 fuel check and 1 counter:
  fn main() {
    $fuel()
    $count[0] += 1
    write("ab")
    print(1, 2, 3, 4, 5, 6, 7, 8, 9, 10, 11, 12, 13, 14, 15, 16, 17, 18, 19, main())
  }

Output:
  abababa
The last line is cut short (see --output)

Times that each line ran:
  500,000 ########## 1 > fn main() {
  500,000 ########## 2 |   write("ab")
  500,000 ########## 3 |   print(1, 2, 3, 4, 5, 6, 7, 8, 9, 10, 11, 12, 13, 14, 15, 16, 17, 18, 19, main())
                     4 | }

Error at line 1, after 500,000 of 1,000,000 steps: the unfinished calls need too much memory.
