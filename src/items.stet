// The items of all of a run's lists, side by side in one block. If each list had a block of its
// own, the allocator could be left with gaps between them that no limit on places would count.
//
// A list that outgrows its room moves to the end, and once the block is full, the lists are packed
// into a new one. On average, nothing here takes longer for a longer list.
import ./values { Item }

// A block has this many more cells than its lists call for, so that a small one isn't soon full.
pub const spare_cells = 100

// A list's `room` cells begin at `start`, and the first `length` of them are its items.
data Span { start: Size = 0, length: Size = 0, room: Size = 0, bytes: Int = 0 }

// A list's id is its index in `spans`. `count` is how many items there are in all, and `capacity`
// is how many cells the block was made for. The cells are Frozen so that `print` can pass a list on
// without a copy, and the spans aren't, so that it can then let that list go without one.
pub type Items {
  cells: Frozen<List<Item>>,
  spans: List<Span> = [],
  pub readonly count: Size = 0,
  pub readonly capacity: Size = 0,
}
  claim @cells.size <= @capacity and @count == @spans.sum(span => span.length)

  // No two lists share a cell.
  claim every span in @spans {
    span.length <= span.room and span.start + span.room <= @cells.size
  }
  claim every id, span in @spans {
    every other in 0..@spans.size { other == id or are_apart(span, @spans[other]) }
  }

  // However a list has changed, its size as text is what measuring each item would give.
  claim every span in @spans {
    span.bytes == @cells[span.start..span.start + span.length].sum(item => bytes_of(item))
  }

spec fn are_apart(a: Span, b: Span) -> Bool {
  a.room == 0 or b.room == 0 or a.start + a.room <= b.start or b.start + b.room <= a.start
}

pub fn Items.new() -> Items { Items { cells: Frozen.of([]) } }

pub spec fn Items.ids(self) -> Int { @spans.size }

pub fn Items.of(self, id: Size) -> [Item] {
  span = @spans[id]
  @cells[span.start..span.start + span.length]
}

// One list as it is now. While this is kept, a change to any list's cells copies them all.
pub type SharedList { cells: Frozen<List<Item>>, span: Span }
  claim @span.start + @span.length <= @cells.size
  claim @span.bytes == @cells[@span.start..@span.start + @span.length].sum(item => bytes_of(item))

pub fn Items.share(self, id: Size) -> SharedList {
  claim result.items() == @of(id)

  SharedList { cells: @cells, span: @spans[id] }
}

pub fn SharedList.items(self) -> [Item] { @cells[@span.start..@span.start + @span.length] }

// The size of a text such as `[1, true, "a b"]`. The brackets stand in for the last item's `, `.
pub fn SharedList.printed_size(self) -> Int { max(@span.bytes, "[]".size) }

// Whether every list but this one has the items that it had.
pub spec fn Items.differs_only_in(self, earlier: Items, id: Int) -> Bool {
  @ids() == earlier.ids()
    and every other in 0..@ids() { other == id or @of(other) == earlier.of(other) }
}

// Whether the block is the size that it was, or else no larger than what was in it called for.
pub spec fn Items.grew_in_proportion(self, earlier: Items) -> Bool {
  @capacity <= max(earlier.capacity, 2 * earlier.count + earlier.ids() / 2 + spare_cells)
}

// Adds an empty list, which has the next id.
pub fn Items.add_list(edit self) {
  claim @ids() == (old self).ids() + 1 and @of((old self).ids()).is_empty()
  claim every id in 0..(old self).ids() { @of(id) == (old self).of(id) }
  claim @count == old @count and @capacity == old @capacity

  @spans.push(Span {})
}

pub fn Items.clear(edit self, id: Size) {
  claim @of(id).is_empty() and @differs_only_in(old self, id)
  claim @count == old @count - (old self).of(id).size and @capacity == old @capacity

  @count -= @spans[id].length
  @spans[id] = Span {}
}

pub fn Items.push(edit self, id: Size, take item: Item) {
  claim @of(id) == (old self).of(id) + [old item] and @differs_only_in(old self, id)
  claim @count == old @count + 1 and @grew_in_proportion(old self)

  if @spans[id].length == @spans[id].room { @make_room(id) }
  edit span = @spans[id]
  span.bytes += bytes_of(item)
  end = span.start + span.length
  @cells.edit_value((edit cells) => { cells[end] = item })
  span.length += 1
  @count += 1
}

pub fn Items.replace(edit self, id: Size, at: Size, take item: Item) {
  require at < @of(id).size
  claim @of(id) == (old self).of(id).with_item_at(at, old item) and @differs_only_in(old self, id)
  claim @count == old @count and @capacity == old @capacity

  edit span = @spans[id]
  cell = span.start + at
  span.bytes += bytes_of(item) - bytes_of(@cells[cell])
  @cells.edit_value((edit cells) => { cells[cell] = item })
}

pub fn Items.pop(edit self, id: Size) -> Item? {
  claim if result is some(last) {
    (old self).of(id) == @of(id) + [last] and @count == old @count - 1
  } else {
    @of(id).is_empty() and identical(self, old self)
  }

  claim @differs_only_in(old self, id) and @capacity == old @capacity

  item: Item = try @of(id).last()
  @spans[id].bytes -= bytes_of(item)
  @spans[id].length -= 1
  @count -= 1
  item
}

// Makes room for one more item in a list that's full.
fn Items.make_room(edit self, id: Size) {
  claim @spans[id].length < @spans[id].room and @has_lists_of(old self)
  claim @grew_in_proportion(old self)

  if @spans[id].start + @spans[id].room == @cells.size and @cells.size < @capacity {
    @cells.edit_value((edit cells) => cells.push(:nothing))
    @spans[id].room += 1
    return
  }

  room = room_for(@spans[id].length + 1)
  if @cells.size + room > @capacity { @pack() }
  if @spans[id].length == @spans[id].room { @move_to_end(id, room) }
}

fn Items.move_to_end(edit self, id: Size, room: Size) {
  proved require id < @spans.size and @spans[id].length <= room <= @capacity - @cells.size
  claim @has_lists_of(old self) and @capacity == old @capacity
  claim @spans[id] == Span { ..(old @spans)[id], start: old @cells.size, room }

  span = @spans[id]
  @spans[id] = Span { ..span, start: @cells.size, room }
  @cells.edit_value((edit cells) => {
    for at in span.start..span.start + span.length { cells.push(cells[at]) }
    cells.grow_by(room - span.length, :nothing)
  })
}

// Moves the lists to a new block, with no gaps. The cells that are left over are in proportion to
// the items and the ids, so using them up pays for the next move.
fn Items.pack(edit self) {
  claim @has_lists_of(old self) and @grew_in_proportion(old self)
  claim @cells.size + spare_cells <= @capacity
  claim every span in @spans { span.room == room_for(span.length) }

  @capacity = max(@capacity, 2 * @count + @spans.size / 2 + spare_cells)
  var cells = List<Item>()
  cells.reserve_exact(@capacity)
  for id in 0..@spans.size {
    invariant cells.size <= 2 * (old @spans)[..id].sum(span => span.length)

    span = @spans[id]
    @spans[id] = Span { ..span, start: cells.size, room: room_for(span.length) }
    cells.extend(@cells[span.start..span.start + span.length])
    cells.grow_by(room_for(span.length) - span.length, :nothing)
  }

  @cells = Frozen.of(cells)
}

spec fn Items.has_lists_of(self, earlier: Items) -> Bool {
  @count == earlier.count
    and @ids() == earlier.ids()
    and every id in 0..@ids() { @of(id) == earlier.of(id) }
}

// A list gets half as much again, so that the pushes that fill it pay for moving it.
fn room_for(length: Size) -> Size { length + (length + 1) / 2 }

// What an item adds to its list's text, with the `, ` after it and any quotes.
fn bytes_of(item: Item) -> Int {
  values.printed_size(item) + (if item is :text(_) { 4 } else { 2 })
}
