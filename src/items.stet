// The items of one list. On average, nothing here takes longer for a longer list.
import ./values { Value }

// `most` is the greatest length since spare room was last given back.
pub type Items { pub readonly values: List<Value> = [], bytes: Int = 0, most: Size = 0 }

pub fn Items.new() -> Items { Items {} }

// The size of a text such as `[1, true, "a b"]`. The brackets stand in for the last item's `, `.
pub fn Items.printed_size(self) -> Int { max(@bytes, "[]".size) }

pub fn Items.push(edit self, take item: Value) {
  @bytes += bytes_of(item)
  @values.push(item)
  @most = max(@most, @values.size)
}

pub fn Items.replace(edit self, at: Size, take item: Value) {
  require at < @values.size

  @bytes += bytes_of(item) - bytes_of(@values[at])
  @values[at] = item
}

pub fn Items.pop(edit self) -> Value? {
  item = try @values.pop()
  @bytes -= bytes_of(item)

  // A popped item gives back its place, so its memory has to go back too. Waiting until half are
  // gone spreads the cost of the move over that many pops.
  if @values.size < @most / 2 {
    @values.shrink_to_fit()
    @most = @values.size
  }

  item
}

// What an item adds to its list's text, with the `, ` after it and any quotes.
fn bytes_of(item: Value) -> Int {
  item.printed_size() + (if item is :text(_) { 4 } else { 2 })
}
