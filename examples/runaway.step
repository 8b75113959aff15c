# This should add up the odd numbers below 10, but `continue` skips the line that moves on.
fn main() {
  let total = 0
  let n = 1
  while n < 10 {
    if n % 2 == 0 {
      continue
    }
    total = total + n
    n = n + 1
  }
  print(total)
}
