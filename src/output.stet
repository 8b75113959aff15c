// What a program prints, and how much of that is shown.
import ./values { Value }

// What one `print` writes. Its text can be thousands of times the size of the program, so that's
// only put together once it's known to fit.
pub data Line { values: List<Value> }

pub fn Line.text(self) -> Text {
  claim result.size + 1 == @bytes()

  var text = ""
  for at, value in @values {
    invariant text.size == max(@values[..at].sum(done => done.printed_size() + 1) - 1, 0)

    if at > 0 { text.push(' ') }
    value.print_to(edit text)
  }

  text
}

// Each value is followed by a space, or by the end of the line.
pub fn Line.bytes(self) -> Int { max(@values.sum(value => value.printed_size() + 1), 1) }

// Decides which lines are shown. Only proofs have `sizes`, with the bytes of every line so far.
pub type Output { limit: Size, pub readonly left_out: Int, used: Size, sizes: ProofOnly<List<Int>> }
  claim 0 <= @left_out <= @sizes.size

  // The lines that are shown are the first ones. They fit, and one more wouldn't.
  claim @used == @sizes[..@sizes.size - @left_out].sum() and @used <= @limit
  claim if @left_out > 0 { @used + @sizes[@sizes.size - @left_out] > @limit }

pub fn Output.new(limit: Size) -> Output {
  Output { limit, left_out: 0, used: 0, sizes: proof_only([]) }
}

// Returns the next line's text, or none if that line is left out.
pub fn Output.admit(edit self, line: Line) -> Text? {
  claim @limit == old @limit and @sizes == old @sizes + [line.bytes()]
  claim if result is some(text) {
    text == line.text() and @left_out == 0
  } else {
    @left_out == old @left_out + 1
  }

  // No text is built that's longer than the limit.
  claim before Line.text(built) { built.bytes() <= (old self).limit }

  bytes = line.bytes()
  @sizes = proof_only(@sizes + [bytes])
  if @left_out > 0 or bytes > @limit - @used {
    @left_out += 1
    return none
  }

  @used += bytes
  line.text()
}
