fn main() {
  for row in 1..5 {
    for i in 0..row {
      write("*")
    }
    print()
  }
}
