// Decides how much of what a program prints is shown.
//
// Whether a line fits can't be told until it ends. So each `write` goes to `extend_line`, which
// keeps its text back, and a `print` goes to `end_line`, where the line is:
// - left out, if it doesn't fit or an earlier line didn't;
// - written at once, if all of its text was held;
// - or else put off, along with the later lines, for a second run to write. That way, a high limit
//   can't exhaust memory.
//
// If the run ends in the middle of a line that doesn't fit, `cut_line` gives the start of it.
import ./parts { Part }

const max_cut_bytes = 80

// The bytes of every line that has ended.
spec data Ended { sizes: List<Int> }

// What's kept of a line that hasn't ended. Once any of its text has been dropped, no more can be
// added, since that would leave a gap.
type Kept =
  | whole(Text)  // All of its text so far.
  | start(Text)  // At least as much as it could show if it were cut short.

fn Kept.text(self) -> edit Text {
  match edit self {
    :whole(text) | :start(text) => text
  }
}

// Keeps only what a cut could show of a part, which lies between these bytes of its line.
inline fn Kept.add_start(edit self, part: Part, from: i128, to: i128) {
  :whole(text) = edit self else return
  if from < max_cut_bytes { text.add(part.first_bytes(Size(max_cut_bytes - from))) }
  if to > max_cut_bytes { self = :start(replace(edit text, "")) }
}

// `used` is how much of the limit the shown lines take, and `begun` counts the bytes of the line
// that hasn't ended. That line is held whole only up to `max_held` bytes. Once a line is left out,
// no later one can be shown, so `kept` is no longer used.
pub type Output {
  limit: Size,
  max_held: Size,
  written: Int = 0,
  pub readonly put_off: Int = 0,
  left_out: Int = 0,
  used: Size = 0,
  begun: i128 = 0,
  kept: Kept = :whole(""),
  ended: ProofOnly<Ended> = proof_only(Ended { sizes: [] }),
}
  claim @begun >= 0 and @written >= 0 and @put_off >= 0 and @left_out >= 0
  claim @written + @put_off + @left_out == @ended.sizes.size

  // The lines that are shown are the first ones. They fit, and one more wouldn't.
  claim @used == @ended.sizes[..@ended.sizes.size - @left_out].sum() and @used <= @limit
  claim if @left_out > 0 { @used + @ended.sizes[@ended.sizes.size - @left_out] > @limit }

  // Nothing has been dropped from a line that could still be written as soon as it ends.
  claim if @is_holding() { @kept is :whole(_) }

// Only tests change `max_held`. It's well above the default limit, so few programs are run twice.
pub fn Output.new(limit: Size, max_held: Size = 1_000_000) -> Output { Output { limit, max_held } }

pub fn Output.is_mid_line(self) -> Bool { @begun > 0 }

// Lines of output are counted from 0 here.
pub fn Output.is_put_off(self, line: Int) -> Bool {
  // A line that's shown is either written at once or put off, and no other line is put off.
  claim result == (@written <= line < @ended.sizes.size - @left_out)

  @written <= line < @written + @put_off
}

// Takes the next part into account. If that ends a line that's to be written now, this returns the
// text that comes before it in the line.
pub inline fn Output.admit(edit self, part: Part) -> Text? {
  claim @limit == old @limit and @max_held == old @max_held
  claim if part.ends_line {
    @ended.sizes == old @ended.sizes + [old @begun + part.bytes() + 1] and @begun == 0
  } else {
    @ended.sizes == old @ended.sizes and @begun == old @begun + part.bytes()
  }

  claim (result is not none)
    == (part.ends_line and @left_out == 0 and old @put_off == 0 and old @begun <= @max_held)
  claim @written == old @written + (if result is none { 0 } else { 1 })

  // For a line that's known not to fit, or is beyond what may be held, only a start is kept.
  claim never uses Part.write except [Part.add_to, Part.first_bytes]
  claim before Part.add_to(_, _) {
    old @left_out == 0
      and old @used + old @begun + part.bytes() < old @limit
      and old @begun + part.bytes() <= old @max_held
  }

  claim before Part.first_bytes(_, count) {
    old @left_out == 0 and old @begun + count == max_cut_bytes
  }

  if part.ends_line { return @end_line(part) }
  @extend_line(part)
  none
}

inline fn Output.extend_line(edit self, part: Part) {
  earlier = @begun
  @begun += part.bytes()
  if @is_holding() {
    part.add_to(edit @kept.text())
  } else if @left_out == 0 {
    @kept.add_start(part, from: earlier, to: @begun)
  }
}

inline fn Output.end_line(edit self, last: Part) -> Text? {
  is_held = @is_holding()
  size = @size_if_shown(last)
  @ended = proof_only(Ended { sizes: @ended.sizes + [@begun + last.bytes() + 1] })
  @begun = 0
  bytes = size else {
    @left_out += 1
    return none
  }

  @used += bytes
  match replace(edit @kept, :whole("")) {
    :whole(text) if is_held => {
      @written += 1
      text
    }
    else => {
      @put_off += 1
      none
    }
  }
}

// How much of the limit the line takes if this part ends it, or none if it has to be left out.
inline fn Output.size_if_shown(self, last: Part) -> Size? {
  if @left_out > 0 { return none }
  bytes = @begun + last.bytes() + 1
  if bytes <= @limit - @used { Size(bytes) } else { none }
}

// What's shown of the unfinished line if the run ends now, and that line has to be cut short.
pub fn Output.cut_line(self) -> Text? {
  // It takes the place of the first line that doesn't fit, and stays within the limit.
  claim if result is some(cut) {
    @left_out == 0
      and @ended.sizes.sum() + @begun + 1 > @limit
      and @ended.sizes.sum() + cut.size + 1 <= @limit
      and 0 < cut.size <= max_cut_bytes
      and @kept.text().starts_with(cut)
  }

  // Any character has at most four bytes.
  claim if @left_out == 0
      and @used + 5 <= @limit <= @used + @begun
      and not @kept.text().is_empty() {
    result is not none
  }

  room = @limit - @used - 1
  if @left_out > 0 or @begun <= room { return none }
  cut = @kept.text().first_bytes(min(room, max_cut_bytes))
  if cut.is_empty() { none } else { cut }
}

// What the student has to be told isn't shown. Only the first line that doesn't fit can be cut
// short, so it's never both.
pub type Missing = rest_of_line(start: Text) | lines(count: Int)

// This is for when the run is over, and its last line has been ended unless it's cut short.
pub fn Output.missing(self) -> Missing? {
  // A line that's cut short never hides that others were left out.
  claim if @left_out > 0 { result == :lines(@left_out) }

  if @cut_line() is some(start) { return :rest_of_line(start) }
  if @left_out > 0 { :lines(@left_out) } else { none }
}

// Whether the line so far could still be written as soon as it ends.
fn Output.is_holding(self) -> Bool {
  @left_out == 0 and @put_off == 0 and @begun <= @max_held and @begun < @limit - @used
}
