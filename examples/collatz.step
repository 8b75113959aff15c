# How long does 27 take to reach 1?
fn steps(n) {
  let count = 0
  while n != 1 {
    if n % 2 == 0 {
      n = n / 2
    } else {
      n = 3 * n + 1
    }
    count = count + 1
  }
  return count
}

fn main() {
  print("27 takes", steps(27), "steps")
}
