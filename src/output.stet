// What a program prints, and how much of that is shown.
import ./items { Items }
import ./values { Item, print_to, printed_size }

const piece_bytes = 4096

// One argument of a `print` or a `write`. A list's items are shared with the workspace, which would
// have to copy them if it changed that list while the part was still kept.
pub type Printed = single(Item) | list(Frozen<Items>)

// What one `print` or `write` adds to the output. Its text can be thousands of times the size of
// the program.
pub data Part { values: List<Printed>, ends_line: Bool }

// Passes on the text, a piece at a time. Only an empty text has an empty piece.
pub fn Part.write<E>(self, add: fn(Str) fails E) {
  var piece = ""
  for at, printed in @values {
    pass_on_if_full(edit piece, add)
    if at > 0 { piece.push(' ') }
    match printed {
      :single(value) => print_to(value, edit piece)
      :list(items) => write_list(items, edit piece, add)
    }
  }

  add(piece)
}

fn write_list<E>(items: Items, edit piece: Text, add: fn(Str) fails E) {
  piece.push('[')
  for at, item in items.values {
    pass_on_if_full(edit piece, add)
    if at > 0 { piece.add(", ") }
    if item is :text(text) { piece.add("\"{text}\"") } else { print_to(item, edit piece) }
  }

  piece.push(']')
}

fn pass_on_if_full<E>(edit piece: Text, add: fn(Str) fails E) {
  if piece.size >= piece_bytes {
    add(piece)
    piece.clear()
  }
}

fn Printed.bytes(self) -> Int {
  match self {
    :single(value) => printed_size(value)
    :list(items) => items.printed_size()
  }
}

// The size of the text, with a space between each two values. A list can hold one long text
// millions of times, so the sum may not fit in an Int.
pub fn Part.bytes(self) -> i128 {
  max(@values.sum(printed => i128(printed.bytes()) + 1) - 1, 0)
}

// Decides which lines are shown. That can't be told of a line until it ends, so `start` holds the
// text of its earlier parts, and `begun` counts their bytes. Only proofs have `sizes`, with the
// bytes of every line that has ended.
pub type Output {
  limit: Size,
  pub readonly left_out: Int = 0,
  used: Size = 0,
  begun: i128 = 0,
  start: Text = "",
  sizes: ProofOnly<List<i128>> = proof_only([]),
}
  claim @begun >= 0
  claim 0 <= @left_out <= @sizes.size

  // The lines that are shown are the first ones. They fit, and one more wouldn't.
  claim @used == @sizes[..@sizes.size - @left_out].sum() and @used <= @limit
  claim if @left_out > 0 { @used + @sizes[@sizes.size - @left_out] > @limit }

pub fn Output.new(limit: Size) -> Output { Output { limit } }

pub fn Output.is_mid_line(self) -> Bool { @begun > 0 }

// Takes the next part into account. If that ends a line that's to be shown, this returns the text
// that comes before it in the line.
pub fn Output.admit(edit self, part: Part) -> Text? {
  claim @limit == old @limit
  claim if part.ends_line {
    @sizes == old @sizes + [old @begun + part.bytes() + 1]
      and @begun == 0
      and @left_out == if result is none { old @left_out + 1 } else { 0 }
  } else {
    @sizes == old @sizes
      and @begun == old @begun + part.bytes()
      and @left_out == old @left_out
      and result is none
  }

  if not part.ends_line {
    @begun += part.bytes()
    if @left_out == 0 and @begun < @limit - @used { part.write(piece => @start.add(piece)) }
    return none
  }

  begun = replace(edit @begun, 0)
  @sizes = proof_only(@sizes + [begun + part.bytes() + 1])
  if @left_out == 0 {
    bytes = begun + part.bytes() + 1
    if bytes <= @limit - @used {
      @used += Int(bytes)
      return replace(edit @start, "")
    }
  }

  @left_out += 1
  none
}
