fn len(xs) {
  let push = 0
  for x in xs {
    push = push + 1
  }
  return push
}

fn main() {
  let pop = [4, 5]
  push(pop, len(pop))
  print(pop(pop), pop)
  print(pop == pop)
}
