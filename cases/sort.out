Rewritten program, with 4 fuel checks and 5 counters:
  fn swap(xs, i, j) {
    $fuel()
    $count[0] += 1
    let kept = xs[i]
    xs[i] = xs[j]
    xs[j] = kept
  }

  fn main() {
    $fuel()
    $count[1] += 1
    let xs = [5, 1, 4, 2, 3]
    for done in 0..len(xs) - 1 {
      $fuel()
      $count[2] += 1
      for i in 0..len(xs) - 1 - done {
        $fuel()
        if xs[i] > xs[i + 1] {
          $count[3] += 1
          swap(xs, i, i + 1)
        } else {  # added
          $count[4] += 1
        }
      }
      print(xs)
    }
  }

Output:
  [1, 4, 2, 3, 5]
  [1, 2, 3, 4, 5]
  [1, 2, 3, 4, 5]
  [1, 2, 3, 4, 5]

Times that each line ran:
   6 #####       1 | fn swap(xs, i, j) {
   6 #####       2 |   let kept = xs[i]
   6 #####       3 |   xs[i] = xs[j]
   6 #####       4 |   xs[j] = kept
                 5 | }
                 6 |
   1 #           7 | fn main() {
   1 #           8 |   let xs = [5, 1, 4, 2, 3]
   5 ####        9 |   for done in 0..len(xs) - 1 {
  14 ########## 10 |     for i in 0..len(xs) - 1 - done {
  10 ########   11 |       if xs[i] > xs[i + 1] {
   6 #####      12 |         swap(xs, i, i + 1)
                13 |       }
                14 |     }
   4 ###        15 |     print(xs)
                16 |   }
                17 | }

Finished, using 21 of 1,000,000 steps.
