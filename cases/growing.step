fn main() {
  let xs = [1]
  for x in xs {
    push(xs, x + 1)
    print(xs)
  }
}
