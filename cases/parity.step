fn is_even(n) {
  if n == 0 {
    return true
  }
  return is_odd(n - 1)
}

fn is_odd(n) {
  return n != 0 and is_even(n - 1)
}

fn main() {
  print(is_even(5))
}
