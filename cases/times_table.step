fn cell(n) {
  if n < 10 {
    write(" ")
  }
  write("", n)
}

fn main() {
  for a in 2..5 {
    write(a, "|")
    for b in 3..6 {
      cell(a * b)
    }
    print(" |")
  }
}
