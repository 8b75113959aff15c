fn swap(xs, i, j) {
  let kept = xs[i]
  xs[i] = xs[j]
  xs[j] = kept
}

fn main() {
  let xs = [5, 1, 4, 2, 3]
  for done in 0..len(xs) - 1 {
    for i in 0..len(xs) - 1 - done {
      if xs[i] > xs[i + 1] {
        swap(xs, i, i + 1)
      }
    }
    print(xs)
  }
}
