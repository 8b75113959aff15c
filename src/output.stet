// Decides how much of what a program prints is shown.
import ./parts { Part }

const max_cut_bytes = 80

// The bytes of every line that has ended.
spec data Ended { sizes: List<Int> }

// Decides which lines are shown. That can't be told of a line until it ends, so `start` holds the
// text of its earlier parts, and `begun` counts their bytes. If they can't all be held, `start`
// still has as much as a line that's cut short could show.
//
// If a line that's to be shown had more than `max_held` such bytes, it's put off, along with the
// later ones, for a second run to write. So a high limit can't exhaust memory.
pub type Output {
  limit: Size,
  max_held: Size,
  written: Int = 0,
  pub readonly put_off: Int = 0,
  pub readonly left_out: Int = 0,
  used: Size = 0,
  begun: i128 = 0,
  start: Text = "",
  ended: ProofOnly<Ended> = proof_only(Ended { sizes: [] }),
}
  claim @begun >= 0 and @written >= 0 and @put_off >= 0 and @left_out >= 0
  claim @written + @put_off + @left_out == @ended.sizes.size

  // The lines that are shown are the first ones. They fit, and one more wouldn't.
  claim @used == @ended.sizes[..@ended.sizes.size - @left_out].sum() and @used <= @limit
  claim if @left_out > 0 { @used + @ended.sizes[@ended.sizes.size - @left_out] > @limit }

// Only tests change `max_held`. It's well above the default limit, so few programs are run twice.
pub fn Output.new(limit: Size, max_held: Size = 1_000_000) -> Output { Output { limit, max_held } }

pub fn Output.is_mid_line(self) -> Bool { @begun > 0 }

// Lines of output are counted from 0 here.
pub fn Output.is_put_off(self, line: Int) -> Bool {
  // A line that's shown is either written at once or put off, and no other line is put off.
  claim result == (@written <= line < @ended.sizes.size - @left_out)

  @written <= line < @written + @put_off
}

// Takes the next part into account. If that ends a line that's to be written now, this returns the
// text that comes before it in the line.
pub inline fn Output.admit(edit self, part: Part) -> Text? {
  claim @limit == old @limit and @max_held == old @max_held
  claim if part.ends_line {
    @ended.sizes == old @ended.sizes + [old @begun + part.bytes() + 1] and @begun == 0
  } else {
    @ended.sizes == old @ended.sizes and @begun == old @begun + part.bytes()
  }

  claim (result is not none)
    == (part.ends_line and @left_out == 0 and old @put_off == 0 and old @begun <= @max_held)
  claim @written == old @written + (if result is none { 0 } else { 1 })

  // For a line that's known not to fit, or is beyond what may be held, only a start is kept.
  claim never uses Part.write except [Part.add_to, Part.first_bytes]
  claim before Part.add_to(_, _) {
    old @left_out == 0
      and old @used + old @begun + part.bytes() < old @limit
      and old @begun + part.bytes() <= old @max_held
  }

  claim before Part.first_bytes(_, count) {
    old @left_out == 0 and old @begun + count == max_cut_bytes
  }

  if not part.ends_line {
    has_whole_line = @start.size == @begun
    @begun += part.bytes()
    if @is_holding() {
      part.add_to(edit @start)
    } else if @left_out == 0 and has_whole_line and @start.size < max_cut_bytes {
      @start.add(part.first_bytes(max_cut_bytes - @start.size))
    }

    return none
  }

  is_held = @is_holding()
  begun = replace(edit @begun, 0)
  @ended = proof_only(Ended { sizes: @ended.sizes + [begun + part.bytes() + 1] })
  if @left_out == 0 {
    bytes = begun + part.bytes() + 1
    if bytes <= @limit - @used {
      @used += Int(bytes)
      if is_held {
        @written += 1
        return replace(edit @start, "")
      }

      @put_off += 1
      @start.clear()
      return none
    }
  }

  @left_out += 1
  none
}

// What's shown of the unfinished line if the run ends now, and that line has to be cut short.
pub fn Output.cut_line(self) -> Text? {
  // It takes the place of the first line that doesn't fit, and stays within the limit.
  claim if result is some(cut) {
    @left_out == 0
      and @ended.sizes.sum() + @begun + 1 > @limit
      and @ended.sizes.sum() + cut.size + 1 <= @limit
      and 0 < cut.size <= max_cut_bytes
      and @start.starts_with(cut)
  }

  // Any character has at most four bytes.
  claim if @left_out == 0 and @used + 5 <= @limit <= @used + @begun and not @start.is_empty() {
    result is not none
  }

  room = @limit - @used - 1
  if @left_out > 0 or @begun <= room { return none }
  cut = @start.first_bytes(min(room, max_cut_bytes))
  if cut.is_empty() { none } else { cut }
}

// Whether the line so far could still be written as soon as it ends.
fn Output.is_holding(self) -> Bool {
  @left_out == 0 and @put_off == 0 and @begun <= @max_held and @begun < @limit - @used
}
