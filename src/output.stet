// What a program prints, and how much of that is shown.
import ./items { SharedList }
import ./values { Item, print_to, printed_size }

const piece_bytes = 4096
const max_cut_bytes = 80

// One argument of a `print` or a `write`. A list's items are shared with the workspace, which would
// have to copy every list's if it changed one while the part was still kept.
pub type Printed = single(Item) | list(SharedList)

// What one `print` or `write` adds to the output. Its text can be thousands of times the size of
// the program.
pub data Part { values: List<Printed>, ends_line: Bool }

// Passes on the text, a piece at a time. Only an empty text has an empty piece.
pub fn Part.write<E>(self, add: fn(Str) fails E) {
  var piece = ""
  for at, printed in @values {
    pass_on_if_full(edit piece, add)
    if at > 0 { piece.push(' ') }
    match printed {
      :single(value) => print_to(value, edit piece)
      :list(list) => write_list(list.items(), edit piece, add)
    }
  }

  add(piece)
}

fn Part.add_to(self, edit text: Text) { @write(piece => text.add(piece)) }

type HasEnough {}

// The longest start of the text that has whole characters and at most this many bytes.
fn Part.first_bytes(self, count: Size) -> Text {
  claim result.size <= count

  var text = ""
  @write(piece => {
    text.add(piece)
    if text.size >= count { fail HasEnough {} }
  }) catch _ {}

  text.first_bytes(count)
}

fn write_list<E>(items: [Item], edit piece: Text, add: fn(Str) fails E) {
  piece.push('[')
  for at, item in items {
    pass_on_if_full(edit piece, add)
    if at > 0 { piece.add(", ") }
    if item is :text(text) { piece.add("\"{text}\"") } else { print_to(item, edit piece) }
  }

  piece.push(']')
}

fn pass_on_if_full<E>(edit piece: Text, add: fn(Str) fails E) {
  if piece.size >= piece_bytes {
    add(piece)
    piece.clear()
  }
}

fn Printed.bytes(self) -> Int {
  match self {
    :single(value) => printed_size(value)
    :list(list) => list.printed_size()
  }
}

// The size of the text, with a space between each two values. A list can hold one long text
// millions of times, so the sum may not fit in an Int.
pub fn Part.bytes(self) -> i128 {
  max(@values.sum(printed => i128(printed.bytes()) + 1) - 1, 0)
}

// The bytes of every line that has ended.
spec data Ended { sizes: List<Int> }

// Decides which lines are shown. That can't be told of a line until it ends, so `start` holds the
// text of its earlier parts, and `begun` counts their bytes. If they can't all be held, `start`
// still has as much as a line that's cut short could show.
//
// If a line that's to be shown had more than `max_held` such bytes, it's put off, along with the
// later ones, for a second run to write. So a high limit can't exhaust memory.
pub type Output {
  limit: Size,
  max_held: Size,
  written: Int = 0,
  pub readonly put_off: Int = 0,
  pub readonly left_out: Int = 0,
  used: Size = 0,
  begun: i128 = 0,
  start: Text = "",
  ended: ProofOnly<Ended> = proof_only(Ended { sizes: [] }),
}
  claim @begun >= 0 and @written >= 0 and @put_off >= 0 and @left_out >= 0
  claim @written + @put_off + @left_out == @ended.sizes.size

  // The lines that are shown are the first ones. They fit, and one more wouldn't.
  claim @used == @ended.sizes[..@ended.sizes.size - @left_out].sum() and @used <= @limit
  claim if @left_out > 0 { @used + @ended.sizes[@ended.sizes.size - @left_out] > @limit }

// Only tests change `max_held`. It's well above the default limit, so few programs are run twice.
pub fn Output.new(limit: Size, max_held: Size = 1_000_000) -> Output { Output { limit, max_held } }

pub fn Output.is_mid_line(self) -> Bool { @begun > 0 }

// Lines of output are counted from 0 here.
pub fn Output.is_put_off(self, line: Int) -> Bool {
  // A line that's shown is either written at once or put off, and no other line is put off.
  claim result == (@written <= line < @ended.sizes.size - @left_out)

  @written <= line < @written + @put_off
}

// Takes the next part into account. If that ends a line that's to be written now, this returns the
// text that comes before it in the line.
pub inline fn Output.admit(edit self, part: Part) -> Text? {
  claim @limit == old @limit and @max_held == old @max_held
  claim if part.ends_line {
    @ended.sizes == old @ended.sizes + [old @begun + part.bytes() + 1] and @begun == 0
  } else {
    @ended.sizes == old @ended.sizes and @begun == old @begun + part.bytes()
  }

  claim (result is not none)
    == (part.ends_line and @left_out == 0 and old @put_off == 0 and old @begun <= @max_held)
  claim @written == old @written + (if result is none { 0 } else { 1 })

  // For a line that's known not to fit, or is beyond what may be held, only a start is kept.
  claim never uses Part.write except [Part.add_to, Part.first_bytes]
  claim before Part.add_to(_, _) {
    old @left_out == 0
      and old @used + old @begun + part.bytes() < old @limit
      and old @begun + part.bytes() <= old @max_held
  }

  claim before Part.first_bytes(_, count) {
    old @left_out == 0 and old @begun + count == max_cut_bytes
  }

  if not part.ends_line {
    has_whole_line = @start.size == @begun
    @begun += part.bytes()
    if @is_holding() {
      part.add_to(edit @start)
    } else if @left_out == 0 and has_whole_line and @start.size < max_cut_bytes {
      @start.add(part.first_bytes(max_cut_bytes - @start.size))
    }

    return none
  }

  is_held = @is_holding()
  begun = replace(edit @begun, 0)
  @ended = proof_only(Ended { sizes: @ended.sizes + [begun + part.bytes() + 1] })
  if @left_out == 0 {
    bytes = begun + part.bytes() + 1
    if bytes <= @limit - @used {
      @used += Int(bytes)
      if is_held {
        @written += 1
        return replace(edit @start, "")
      }

      @put_off += 1
      @start.clear()
      return none
    }
  }

  @left_out += 1
  none
}

// What's shown of the unfinished line if the run ends now, and that line has to be cut short.
pub fn Output.cut_line(self) -> Text? {
  // It takes the place of the first line that doesn't fit, and stays within the limit.
  claim if result is some(cut) {
    @left_out == 0
      and @ended.sizes.sum() + @begun + 1 > @limit
      and @ended.sizes.sum() + cut.size + 1 <= @limit
      and 0 < cut.size <= max_cut_bytes
      and @start.starts_with(cut)
  }

  // Any character has at most four bytes.
  claim if @left_out == 0 and @used + 5 <= @limit <= @used + @begun and not @start.is_empty() {
    result is not none
  }

  room = @limit - @used - 1
  if @left_out > 0 or @begun <= room { return none }
  cut = @start.first_bytes(min(room, max_cut_bytes))
  if cut.is_empty() { none } else { cut }
}

// Whether the line so far could still be written as soon as it ends.
fn Output.is_holding(self) -> Bool {
  @left_out == 0 and @put_off == 0 and @begun <= @max_held and @begun < @limit - @used
}
