fn main() {
  for row in 1..4 {
    let i = 0
    while i < row {
      write("*")
    }
    print()
  }
}
