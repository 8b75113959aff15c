// What a `print` or a `write` gives, and how that's turned into text.
import ./items { SharedList }
import ./values { Item, print_to, printed_size }

const piece_bytes = 4096

// One argument of a `print` or a `write`. A list's items are shared with the workspace, which would
// have to copy every list's if it changed one while the part was still kept.
pub type Printed = single(Item) | list(SharedList)

// What one `print` or `write` adds to the output. Its text can be thousands of times the size of
// the program.
pub data Part { values: List<Printed>, ends_line: Bool }

// Passes on the text, a piece at a time. Only an empty text has an empty piece.
pub fn Part.write<E>(self, add: fn(Str) fails E) {
  var piece = ""
  for at, printed in @values {
    pass_on_if_full(edit piece, add)
    if at > 0 { piece.push(' ') }
    match printed {
      :single(value) => print_to(value, edit piece)
      :list(list) => write_list(list.items(), edit piece, add)
    }
  }

  add(piece)
}

pub fn Part.add_to(self, edit text: Text) { @write(piece => text.add(piece)) }

type HasEnough {}

// The longest start of the text that has whole characters and at most this many bytes.
pub fn Part.first_bytes(self, count: Size) -> Text {
  claim result.size <= count

  var text = ""
  @write(piece => {
    text.add(piece)
    if text.size >= count { fail HasEnough {} }
  }) catch _ {}

  text.first_bytes(count)
}

fn write_list<E>(items: [Item], edit piece: Text, add: fn(Str) fails E) {
  piece.push('[')
  for at, item in items {
    pass_on_if_full(edit piece, add)
    if at > 0 { piece.add(", ") }
    if item is :text(text) { piece.add("\"{text}\"") } else { print_to(item, edit piece) }
  }

  piece.push(']')
}

fn pass_on_if_full<E>(edit piece: Text, add: fn(Str) fails E) {
  if piece.size >= piece_bytes {
    add(piece)
    piece.clear()
  }
}

fn Printed.bytes(self) -> Int {
  match self {
    :single(value) => printed_size(value)
    :list(list) => list.printed_size()
  }
}

// The size of the text, with a space between each two values. A list can hold one long text
// millions of times, so the sum may not fit in an Int.
pub fn Part.bytes(self) -> i128 {
  max(@values.sum(printed => i128(printed.bytes()) + 1) - 1, 0)
}
