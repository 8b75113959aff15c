Rewritten program, with 5 fuel checks and 7 counters:
  fn main() {
    $fuel()
    $count[0] += 1
    let n = 6
    for round in 0..2 {
      $fuel()
      $count[1] += 1
      for i in -1..n {
        $fuel()
        n = 3
        if i == 0 {
          $count[2] += 1
          continue
        } else if i == 4 {
          $count[3] += 1
          break
        } else {  # added
          $count[4] += 1
        }
        print(round, i)
        i = 100
      }
    }
    for i in 2..2 {
      $fuel()
      $count[5] += 1
      print("never")
    }
    let xs = [1, true, "a b", 4]
    let same = xs
    for x in xs {
      $fuel()
      $count[6] += 1
      xs = []
      print(x, pop(same))
    }
    print(xs, push(same, "é"), same, -[7, 8][1])
  }

Output:
  0 -1
  0 1
  0 2
  0 3
  1 -1
  1 1
  1 2
  1 4
  true a b
  [] nothing [1, true, "é"] -8

Times that each line ran:
   1 #           1 | fn main() {
   1 #           2 |   let n = 6
   3 ###         3 |   for round in 0..2 {
  11 ##########  4 |     for i in -1..n {
  10 ##########  5 |       n = 3
  10 ##########  6 |       if i == 0 {
   2 ##          7 |         continue
   8 ########    8 |       } else if i == 4 {
   1 #           9 |         break
                10 |       }
   7 #######    11 |       print(round, i)
   7 #######    12 |       i = 100
                13 |     }
                14 |   }
   1 #          15 |   for i in 2..2 {
   0            16 |     print("never")
                17 |   }
   1 #          18 |   let xs = [1, true, "a b", 4]
   1 #          19 |   let same = xs
   3 ###        20 |   for x in xs {
   2 ##         21 |     xs = []
   2 ##         22 |     print(x, pop(same))
                23 |   }
   1 #          24 |   print(xs, push(same, "é"), same, -[7, 8][1])
                25 | }

Finished, using 15 of 1,000,000 steps.
