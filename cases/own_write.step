fn write(n) {
  print("mine", n)
  return n + 1
}

fn main() {
  write(write(1))
}
