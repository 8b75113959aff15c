// The items of one list. On average, nothing here takes longer for a longer list.
import ./values { Item }

// `most` is the greatest length since spare room was last given back.
pub type Items { pub readonly values: List<Item> = [], bytes: Int = 0, most: Size = 0 }
  // However the list has changed, its size as text is what measuring each item would give.
  claim @bytes == @values.sum(item => bytes_of(item))

pub fn Items.new() -> Items { Items {} }

// The size of a text such as `[1, true, "a b"]`. The brackets stand in for the last item's `, `.
pub fn Items.printed_size(self) -> Int { max(@bytes, "[]".size) }

pub fn Items.push(edit self, take item: Item) {
  claim @values == old @values + [old item]

  @bytes += bytes_of(item)
  @values.push(item)
  @most = max(@most, @values.size)
}

pub fn Items.replace(edit self, at: Size, take item: Item) {
  require at < @values.size
  claim @values == (old @values).with_item_at(at, old item)

  @bytes += bytes_of(item) - bytes_of(@values[at])
  @values[at] = item
}

pub fn Items.pop(edit self) -> Item? {
  claim old @values == if result is some(last) { @values + [last] } else { [] }
  claim result is not none or @values.is_empty()

  item = try @values.pop()
  @bytes -= bytes_of(item)

  // A popped item gives back its place, so its memory has to go back too. Waiting until half are
  // gone spreads the cost of the move over that many pops.
  if @values.size < @most / 2 {
    @values.shrink_to_fit()
    @most = @values.size
  }

  item
}

// What an item adds to its list's text, with the `, ` after it and any quotes.
fn bytes_of(item: Item) -> Int {
  values.printed_size(item) + (if item is :text(_) { 4 } else { 2 })
}
