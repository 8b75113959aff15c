// All of a run's lists, and the places that they take. A list can't hold a list, so counting its
// holders is enough to tell when it's gone.
import ./items { Items, SharedList, spare_cells }
import ./values { Fault, Item, Value }

// A list's id is its index in `holder_counts`, and `free_ids` has those that can be used again.
pub type Lists {
  pub readonly max_places: Size,
  pub readonly places: Size = 0,
  items: Items,
  holder_counts: List<Size> = [],
  free_ids: List<Size> = [],
}
  // A list takes one place, and one for each item, however many holders it has.
  claim @places == @holder_counts.count(holders => holders > 0) + @items.count
  claim @places <= @max_places

  // A list that has no holder takes none, and a new list never gets the id of one that has.
  claim @items.ids() == @holder_counts.size
  claim every id, holders in @holder_counts { holders > 0 or @items.of(id).is_empty() }
  claim every id in @free_ids { id < @holder_counts.size and @holder_counts[id] == 0 }
  claim every at, id in @free_ids {
    every earlier in 0..at { @free_ids[earlier] != id }
  }

  // Whatever lists have come and gone, what's kept for them is in proportion to the limit.
  claim @free_ids.size == @holder_counts.count(holders => holders == 0)
  claim @holder_counts.size <= @max_places
  claim @items.capacity <= 2 * @max_places + @max_places / 2 + spare_cells

// The items of the list that has this id, if there is one.
spec fn Lists.contents(self, id: Int) -> [Item]? {
  if @holders(id) > 0 { @items.of(id) } else { none }
}

spec fn Lists.holders(self, id: Int) -> Int {
  if 0 <= id < @holder_counts.size { @holder_counts[id] } else { 0 }
}

// Whether every list but this one has the items and the holders that it had.
spec fn Lists.differs_only_in(self, earlier: Lists, id: Int) -> Bool {
  @max_places == earlier.max_places and every other: Int {
    other == id
      or (@contents(other) == earlier.contents(other) and @holders(other) == earlier.holders(other))
  }
}

pub fn Lists.new(max_places: Size) -> Lists { Lists { max_places, items: Items.new() } }

// The value that this returns is the new list's one holder.
pub fn Lists.make(edit self, values: [Value]) -> Value {
  claim fails
    == (values.any(value => value is :list(_)) or old @places + 1 + values.size > @max_places)
  claim if fails { identical(self, old self) }
  claim if succeeds {
    result is :list(id)
      and (old self).holders(id) == 0
      and @holders(id) == 1
      and @contents(id) is some(made)
      and made == values
      and @differs_only_in(old self, id)
  }

  for value in values { _ = value.as_item() }
  @places = places_after(@places, 1 + values.size, @max_places)
  id = @free_ids.pop() else @holder_counts.size
  if id == @holder_counts.size {
    @holder_counts.push(0)
    @items.add_list()
  }

  @holder_counts[id] = 1
  for value in values { @items.push(id, value) }
  :list(id)
}

// Each copy of a value that's kept has to be passed to `hold`, and in the end to `release`.
pub inline fn Lists.hold(edit self, value: Value) {
  claim if value is :list(id) {
    @holders(id) == (old self).holders(id) + 1
      and @contents(id) == (old self).contents(id)
      and @differs_only_in(old self, id)
  }

  if value is :list(id) { @holder_counts[@held(id)] += 1 }
}

pub inline fn Lists.release(edit self, value: Value) {
  if value is :list(id) { @drop_holder(id) }
}

fn Lists.drop_holder(edit self, id: Size) {
  claim @holders(id) == (old self).holders(id) - 1 and @differs_only_in(old self, id)
  claim @holders(id) == 0 or @contents(id) == (old self).contents(id)

  @holder_counts[@held(id)] -= 1
  if @holder_counts[id] > 0 { return }

  @places = @places - 1 - @items.of(id).size
  @items.clear(id)
  @free_ids.push(id)
}

pub fn Lists.items_of(self, id: Size) -> [Item] { @items.of(@held(id)) }

pub fn Lists.share(self, id: Size) -> SharedList { @items.share(@held(id)) }

pub fn Lists.length(self, list: Value) -> Size { @items_of(list.as_list()).size }

pub fn Lists.item(self, list: Value, position: Value) -> Value {
  claim if list is :list(id) and position is :number(at) and @contents(id) is some(found) {
    if 0 <= at < found.size { succeeds and result == found[at] } else { fails }
  }

  values = @items_of(list.as_list())
  values[checked_position(position, values.size)]
}

pub fn Lists.replace(edit self, list: Value, position: Value, value: Value) {
  claim if fails { identical(self, old self) }
  claim if list is :list(id)
      and position is :number(at)
      and (old self).contents(id) is some(before) {
    fails == (value is :list(_) or not 0 <= at < before.size)
      and @differs_only_in(old self, id)
      and if succeeds {
        @contents(id) is some(after) and after == before.with_item_at(at, value)
      }
  }

  at = checked_position(position, @length(list))
  item = value.as_item()
  @items.replace(list.as_list(), at, item)
}

pub fn Lists.push(edit self, list: Value, value: Value) {
  claim if fails { identical(self, old self) }
  claim if list is :list(id) and (old self).contents(id) is some(before) {
    fails == (value is :list(_) or old @places == @max_places)
      and @differs_only_in(old self, id)
      and if succeeds { @contents(id) is some(after) and after == before + [value] }
  }

  id = @held(list.as_list())
  item = value.as_item()
  places = places_after(@places, 1, @max_places)
  @items.push(id, item)
  @places = places
}

pub fn Lists.pop(edit self, list: Value) -> Value {
  claim if list is :list(id) and (old self).contents(id) is some(before) {
    fails == before.is_empty()
      and @differs_only_in(old self, id)
      and if succeeds { @contents(id) is some(after) and before == after + [result] }
  }

  item = @items.pop(@held(list.as_list()))
    else fail Fault { message: "can't pop from an empty list" }
  @places -= 1
  item
}

fn Lists.held(self, id: Size) -> Size {
  if @holder_counts[id] == 0 { panic("a list lasts while it's held") }
  id
}

fn places_after(places: Size, added: Int, max_places: Size) -> Size {
  if places + added > max_places { fail Fault { message: "the lists need too much memory" } }
  places + added
}

fn checked_position(position: Value, length: Size) -> Size {
  at = position.as_number()
  if not 0 <= at < length {
    fail Fault { message: "position {at} is outside a list of length {length}" }
  }

  at
}
