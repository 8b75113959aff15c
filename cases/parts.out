Rewritten program, with 2 fuel checks and 2 counters:
  fn inner() {
    $fuel()
    $count[0] += 1
    write("<")
    print("in")
    write(">")
    return 7
  }

  fn main() {
    $fuel()
    $count[1] += 1
    write("a")
    write(1, 2)
    print("b")
    let xs = [1, "a b"]
    write(xs)
    xs[0] = true
    write(xs, push(xs, 3))
    pop(xs)
    print(xs)
    write("x", inner())
  }

Output:
  a1 2b
  [1, "a b"][true, "a b", 3] nothing[true, "a b"]
  <in
  >x 7

Times that each line ran:
  1 ##########  1 | fn inner() {
  1 ##########  2 |   write("<")
  1 ##########  3 |   print("in")
  1 ##########  4 |   write(">")
  1 ##########  5 |   return 7
                6 | }
                7 |
  1 ##########  8 | fn main() {
  1 ##########  9 |   write("a")
  1 ########## 10 |   write(1, 2)
  1 ########## 11 |   print("b")
  1 ########## 12 |   let xs = [1, "a b"]
  1 ########## 13 |   write(xs)
  1 ########## 14 |   xs[0] = true
  1 ########## 15 |   write(xs, push(xs, 3))
  1 ########## 16 |   pop(xs)
  1 ########## 17 |   print(xs)
  1 ########## 18 |   write("x", inner())
               19 | }

Finished, using 2 of 1,000,000 steps.
