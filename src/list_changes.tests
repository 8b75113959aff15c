// Makes the same drawn changes to the real lists and to plain ones.
import ./items { Items }
import ./values { Item }

pub type Change =
  | add_list
  | push(list: u8, times: u8)
  | replace(list: u8, at: u8)
  | pop(list: u8, times: u8)
  | clear(list: u8)

pub data Compared { items: Items, expected: List<List<Item>> }

// There's one empty list to begin with.
pub fn Compared.new() -> Compared {
  var items = Items.new()
  items.add_list()
  Compared { items, expected: [[]] }
}

// `new_item` gives each item that the change puts in a list. They're counted from 0.
pub fn Compared.apply(edit self, change: Change, new_item: fn(Int) -> Item) {
  count = @expected.size
  match change {
    :add_list => {
      @items.add_list()
      @expected.push([])
    }
    :push(list, times) => for time in 0..times % 20 {
      @items.push(list % count, new_item(time))
      @expected[list % count].push(new_item(time))
    }
    :replace(list, at) => {
      edit expected = @expected[list % count]
      if expected.is_empty() { return }
      @items.replace(list % count, at % expected.size, new_item(0))
      expected[at % expected.size] = new_item(0)
    }
    :pop(list, times) => for _ in 0..times % 20 {
      expect @items.pop(list % count) == @expected[list % count].pop()
    }
    :clear(list) => {
      @items.clear(list % count)
      @expected[list % count].clear()
    }
  }
}
