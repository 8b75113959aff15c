fn main() {
  print("ab")
  write("€uro")
}
