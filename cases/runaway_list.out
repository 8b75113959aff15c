Rewritten program, with 3 fuel checks and 3 counters:
  fn main() {
    $fuel()
    $count[0] += 1
    let xs = ["a b"]
    for i in 0..50000 {
      $fuel()
      $count[1] += 1
      push(xs, i)
    }
    write("xs:", xs)
    xs[0] = "changed"
    while true {
      $fuel()
      $count[2] += 1
      write(xs)
    }
  }

Output:
  xs: ["a b", 0, 1, 2, 3, 4, 5, 6, 7, 8, 9, 10, 11, 12, 13, 14, 15, 16, 17, 18, 19
The last line is cut short (see --output)

Times that each line ran:
        1 #           1 | fn main() {
        1 #           2 |   let xs = ["a b"]
   50,001 #           3 |   for i in 0..50000 {
   50,000 #           4 |     push(xs, i)
                      5 |   }
        1 #           6 |   write("xs:", xs)
        1 #           7 |   xs[0] = "changed"
  950,000 ##########  8 >   while true {
  949,999 ##########  9 |     write(xs)
                     10 |   }
                     11 | }

Out of fuel at line 8, after 1,000,000 of 1,000,000 steps.
