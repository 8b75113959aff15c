fn main() {
  write("never")
}
