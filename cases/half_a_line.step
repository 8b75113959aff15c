fn main() {
  for n in [3, 2, 0, 1] {
    write("(", 6 / n, ")")
  }
  print()
}
