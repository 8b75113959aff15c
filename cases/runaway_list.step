fn main() {
  let xs = ["a b"]
  for i in 0..50000 {
    push(xs, i)
  }
  write("xs:", xs)
  xs[0] = "changed"
  while true {
    write(xs)
  }
}
