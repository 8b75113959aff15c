fn main() {
  print("abc")
  write("de")
  write("fgh", 12)
  print(1 / 0)
}
