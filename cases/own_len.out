Rewritten program, with 3 fuel checks and 3 counters:
  fn len(xs) {
    $fuel()
    $count[0] += 1
    let push = 0
    for x in xs {
      $fuel()
      $count[1] += 1
      push = push + 1
    }
    return push
  }

  fn main() {
    $fuel()
    $count[2] += 1
    let pop = [4, 5]
    push(pop, len(pop))
    print(pop(pop), pop)
    print(pop == pop)
  }

Output:
  2 [4, 5]

Times that each line ran:
  1 ####        1 | fn len(xs) {
  1 ####        2 |   let push = 0
  3 ##########  3 |   for x in xs {
  2 #######     4 |     push = push + 1
                5 |   }
  1 ####        6 |   return push
                7 | }
                8 |
  1 ####        9 | fn main() {
  1 ####       10 |   let pop = [4, 5]
  1 ####       11 |   push(pop, len(pop))
  1 ####       12 |   print(pop(pop), pop)
  1 ####       13 >   print(pop == pop)
               14 | }

Error at line 13, after 4 of 1,000,000 steps: can't compare a list with a list.
