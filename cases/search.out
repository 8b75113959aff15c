Rewritten program, with 3 fuel checks and 4 counters:
  fn find(xs, wanted) {
    $fuel()
    $count[0] += 1
    for i in 0..len(xs) + 1 {
      $fuel()
      if xs[i] == wanted {
        $count[1] += 1
        return i
      } else {  # added
        $count[2] += 1
      }
    }
    return -1
  }

  fn main() {
    $fuel()
    $count[3] += 1
    let names = ["ant", "bee", "cat"]
    print(find(names, "bee"))
    print(find(names, "dog"))
  }

Output:
  1

Times that each line ran:
  2 ####        1 | fn find(xs, wanted) {
  6 ##########  2 |   for i in 0..len(xs) + 1 {
  6 ##########  3 >     if xs[i] == wanted {
  1 ##          4 |       return i
                5 |     }
                6 |   }
  0             7 |   return -1
                8 | }
                9 |
  1 ##         10 | fn main() {
  1 ##         11 |   let names = ["ant", "bee", "cat"]
  1 ##         12 |   print(find(names, "bee"))
  1 ##         13 |   print(find(names, "dog"))
               14 | }

Error at line 3, after 9 of 1,000,000 steps: position 3 is outside a list of length 3.
