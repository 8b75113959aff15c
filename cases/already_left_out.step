fn main() {
  print("ok")
  write("too long")
  print(" to fit")
  while true {
    write("*")
  }
}
