Rewritten program, with 3 fuel checks and 4 counters:
  fn main() {
    $fuel()
    if true {
      $count[0] += 1
      let gone = []
      for i in 0..100 {
        $fuel()
        $count[2] += 1
        push(gone, i)
      }
    } else {  # added
      $count[1] += 1
    }
    let small = [1, 2, 3]
    pop(small)
    let xs = []
    let same = xs
    while true {
      $fuel()
      $count[3] += 1
      push(same, 0)
    }
  }

Output:

Times that each line ran:
          1 #           1 | fn main() {
          1 #           2 |   if true {
          1 #           3 |     let gone = []
        101 #           4 |     for i in 0..100 {
        100 #           5 |       push(gone, i)
                        6 |     }
                        7 |   }
          1 #           8 |   let small = [1, 2, 3]
          1 #           9 |   pop(small)
          1 #          10 |   let xs = []
          1 #          11 |   let same = xs
  1,999,997 ########## 12 |   while true {
  1,999,997 ########## 13 >     push(same, 0)
                       14 |   }
                       15 | }

Error at line 13, after 2,000,098 of 3,000,000 steps: the lists need too much memory.
