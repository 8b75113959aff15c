fn note(x) {
  print("saw", x)
  return x
}

fn main() {
  for i in note(1)..note(3) {
    print([i])
  }
  let grid = [note([]), note(2)]
}
