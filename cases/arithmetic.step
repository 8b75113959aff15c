fn quiet() {
}

fn main() {
  print(-7 / 2, -7 % 2, 7 % -2, true == not false)
  print(false and 1 / 0 == 0, true or 1 / 0 == 0, [quiet()])
  let lowest = -9223372036854775808
  write(lowest, "")
  write(lowest / -1)
}
