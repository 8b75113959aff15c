fn find(xs, wanted) {
  for i in 0..len(xs) + 1 {
    if xs[i] == wanted {
      return i
    }
  }
  return -1
}

fn main() {
  let names = ["ant", "bee", "cat"]
  print(find(names, "bee"))
  print(find(names, "dog"))
}
