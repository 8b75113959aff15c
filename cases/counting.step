fn main() {
  print("counting")
  let n = 1
  while n != 10 {
    write(n, "")
    n = n + 2
  }
  print("done")
}
