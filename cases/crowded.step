fn main() {
  if true {
    let gone = []
    for i in 0..100 {
      push(gone, i)
    }
  }
  let small = [1, 2, 3]
  pop(small)
  let xs = []
  let same = xs
  while true {
    push(same, 0)
  }
}
