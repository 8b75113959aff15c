// What a program prints, and how much of that is shown.
import ./items { Items }
import ./values { Item, print_to, printed_size }

const piece_bytes = 4096

// One argument of a `print`. A list's items are shared with the workspace, which would have to copy
// them if it changed that list while the part was still kept.
pub type Printed = single(Item) | list(Frozen<Items>)

// What one `print` writes. Its text can be thousands of times the size of the program, so it's
// never held whole.
pub data Part { values: List<Printed> }

// Passes on the text, a piece at a time. Only an empty text has an empty piece.
pub fn Part.write<E>(self, add: fn(Str) fails E) {
  var piece = ""
  for at, printed in @values {
    pass_on_if_full(edit piece, add)
    if at > 0 { piece.push(' ') }
    match printed {
      :single(value) => print_to(value, edit piece)
      :list(items) => write_list(items, edit piece, add)
    }
  }

  add(piece)
}

fn write_list<E>(items: Items, edit piece: Text, add: fn(Str) fails E) {
  piece.push('[')
  for at, item in items.values {
    pass_on_if_full(edit piece, add)
    if at > 0 { piece.add(", ") }
    if item is :text(text) { piece.add("\"{text}\"") } else { print_to(item, edit piece) }
  }

  piece.push(']')
}

fn pass_on_if_full<E>(edit piece: Text, add: fn(Str) fails E) {
  if piece.size >= piece_bytes {
    add(piece)
    piece.clear()
  }
}

fn Printed.bytes(self) -> Int {
  match self {
    :single(value) => printed_size(value)
    :list(items) => items.printed_size()
  }
}

// Each value is followed by a space, or by the end of the line. A list can hold one long text
// millions of times, so the sum may not fit in an Int.
pub fn Part.bytes(self) -> i128 { max(@values.sum(printed => i128(printed.bytes()) + 1), 1) }

// Decides which lines are shown. Only proofs have `sizes`, with the bytes of every line so far.
pub type Output {
  limit: Size,
  pub readonly left_out: Int,
  used: Size,
  sizes: ProofOnly<List<i128>>,
}
  claim 0 <= @left_out <= @sizes.size

  // The lines that are shown are the first ones. They fit, and one more wouldn't.
  claim @used == @sizes[..@sizes.size - @left_out].sum() and @used <= @limit
  claim if @left_out > 0 { @used + @sizes[@sizes.size - @left_out] > @limit }

pub fn Output.new(limit: Size) -> Output {
  Output { limit, left_out: 0, used: 0, sizes: proof_only([]) }
}

// Takes the next line into account, and says whether to show it.
pub fn Output.admit(edit self, part: Part) -> Bool {
  claim @limit == old @limit and @sizes == old @sizes + [part.bytes()]
  claim @left_out == if result { 0 } else { old @left_out + 1 }

  @sizes = proof_only(@sizes + [part.bytes()])
  if @left_out == 0 {
    bytes = part.bytes()
    if bytes <= @limit - @used {
      @used += Int(bytes)
      return true
    }
  }

  @left_out += 1
  false
}
