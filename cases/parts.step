fn inner() {
  write("<")
  print("in")
  write(">")
  return 7
}

fn main() {
  write("a")
  write(1, 2)
  print("b")
  let xs = [1, "a b"]
  write(xs)
  xs[0] = true
  write(xs, push(xs, 3))
  pop(xs)
  print(xs)
  write("x", inner())
}
