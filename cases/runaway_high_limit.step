fn main() {
  while true {
    write("0123456789")
  }
}
