// All of a run's lists, and the places that they take. A list can't hold a list, so counting its
// holders is enough to tell when it's gone.
import ./items { Items }
import ./values { Fault, Value }

// The items are Frozen so that `print` can pass them on without a copy.
type Entry { items: Frozen<Items>, holders: Int }

// A list's id is its index in `entries`, and `free_ids` has those that can be used again.
pub type Lists {
  pub readonly max_places: Size,
  pub readonly places: Size = 0,
  entries: List<Entry?> = [],
  free_ids: List<Size> = [],
}

pub fn Lists.new(max_places: Size) -> Lists { Lists { max_places } }

// The value that this returns is the new list's one holder.
pub fn Lists.make(edit self, values: [Value]) -> Value {
  var items = Items.new()
  for value in values { items.push(value.as_item()) }
  @places = places_after(@places, 1 + values.size, @max_places)
  id = @free_ids.pop() else @entries.size
  @entries.grow_to(id + 1, none)
  @entries[id] = Entry { items: Frozen.of(items), holders: 1 }
  :list(id)
}

// Each copy of a value that's kept has to be passed to `hold`, and in the end to `release`.
pub inline fn Lists.hold(edit self, value: Value) {
  if value is :list(id) { @entry(id).holders += 1 }
}

pub inline fn Lists.release(edit self, value: Value) {
  if value is :list(id) { @drop_holder(id) }
}

fn Lists.drop_holder(edit self, id: Size) {
  @entry(id).holders -= 1
  if @entry(id).holders > 0 { return }
  @places -= 1 + @items(id).values.size
  @entries[id] = none
  @free_ids.push(id)
}

pub fn Lists.items(self, id: Size) -> read Frozen<Items> { @entry(id).items }

pub fn Lists.length(self, list: Value) -> Size { @items(list.as_list()).values.size }

pub fn Lists.item(self, list: Value, position: Value) -> Value {
  values = @items(list.as_list()).values
  values[checked_position(position, values.size)]
}

pub fn Lists.replace(edit self, list: Value, position: Value, value: Value) {
  at = checked_position(position, @length(list))
  item = value.as_item()
  @entry(list.as_list()).items.edit_value((edit items) => items.replace(at, item))
}

pub fn Lists.push(edit self, list: Value, value: Value) {
  id = list.as_list()
  item = value.as_item()
  @places = places_after(@places, 1, @max_places)
  @entry(id).items.edit_value((edit items) => items.push(item))
}

pub fn Lists.pop(edit self, list: Value) -> Value {
  item = @entry(list.as_list()).items.edit_value((edit items) => items.pop())
    else fail Fault { message: "can't pop from an empty list" }
  @places -= 1
  item
}

fn Lists.entry(self, id: Size) -> edit Entry {
  @entries[id] else panic("a list lasts while it's held")
}

fn places_after(places: Size, added: Int, max_places: Size) -> Size {
  if places + added > max_places { fail Fault { message: "the lists need too much memory" } }
  places + added
}

fn checked_position(position: Value, length: Size) -> Size {
  at = position.as_number()
  if not 0 <= at < length {
    fail Fault { message: "position {at} is outside a list of length {length}" }
  }

  at
}
