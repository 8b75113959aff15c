type Change =
  | add_list
  | push(list: u8, times: u8)
  | replace(list: u8, at: u8)
  | pop(list: u8, times: u8)
  | clear(list: u8)

test "lists keep their own items as they're moved and packed" (changes: List<Change>) {
  var items = Items.new(), expected: List<List<Item>> = [[]]
  items.add_list()
  for turn, change in changes {
    match change {
      :add_list => {
        items.add_list()
        expected.push([])
      }
      :push(list, times) => for time in 0..times % 20 {
        items.push(list % expected.size, :number(turn * 100 + time))
        expected[list % expected.size].push(:number(turn * 100 + time))
      }
      :replace(list, at) => {
        id = list % expected.size
        if expected[id].is_empty() { continue }
        items.replace(id, at % expected[id].size, :number(-turn))
        expected[id][at % expected[id].size] = :number(-turn)
      }
      :pop(list, times) => for _ in 0..times % 20 {
        expect items.pop(list % expected.size) == expected[list % expected.size].pop()
      }
      :clear(list) => {
        items.clear(list % expected.size)
        expected[list % expected.size].clear()
      }
    }

    for id, list in expected { expect items.of(id) == list }
  }
}
