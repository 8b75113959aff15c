fn main() {
  let n = 6
  for round in 0..2 {
    for i in -1..n {
      n = 3
      if i == 0 {
        continue
      } else if i == 4 {
        break
      }
      print(round, i)
      i = 100
    }
  }
  for i in 2..2 {
    print("never")
  }
  let xs = [1, true, "a b", 4]
  let same = xs
  for x in xs {
    xs = []
    print(x, pop(same))
  }
  print(xs, push(same, "é"), same, -[7, 8][1])
}
