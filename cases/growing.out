Rewritten program, with 2 fuel checks and 2 counters:
  fn main() {
    $fuel()
    $count[0] += 1
    let xs = [1]
    for x in xs {
      $fuel()
      $count[1] += 1
      push(xs, x + 1)
      print(xs)
    }
  }

Output:
  [1, 2]
  [1, 2, 3]
  [1, 2, 3, 4]
Lines left out: 999,996 (see --output)

Times that each line ran:
          1 #          1 | fn main() {
          1 #          2 |   let xs = [1]
  1,000,000 ########## 3 >   for x in xs {
    999,999 ########## 4 |     push(xs, x + 1)
    999,999 ########## 5 |     print(xs)
                       6 |   }
                       7 | }

Out of fuel at line 3, after 1,000,000 of 1,000,000 steps.
