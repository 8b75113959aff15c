fn first_above(floor) {
  for x in [1, 5, 9] {
    if x > floor {
      return x
    }
  }
}

fn main() {
  for round in 0..2 {
    if round == 1 {
      let a = [7]
      let b = 1
    }
    for i in 3..9 {
      write(i, first_above(i * round * 3), "")
      if i == 4 {
        break
      }
    }
    print()
  }
}
