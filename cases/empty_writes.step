fn main() {
  let write = 5
  write()
  print()
  write = write + 1
  write(write)
  print()
  write("")
  write()
}
