// What a program prints, and how much of that is shown.
import ./values { Value }

const piece_bytes = 4096

// What one `print` writes. Its text can be thousands of times the size of the program, so it's
// never held whole.
pub data Line { values: List<Value> }

// Passes on the line's text, a piece at a time. Only an empty line has an empty piece.
pub fn Line.write<E>(self, add: fn(Str) fails E) {
  var piece = ""
  for at, value in @values {
    if piece.size >= piece_bytes {
      add(piece)
      piece.clear()
    }

    if at > 0 { piece.push(' ') }
    value.print_to(edit piece)
  }

  add(piece)
}

// Each value is followed by a space, or by the end of the line.
pub fn Line.bytes(self) -> Int { max(@values.sum(value => value.printed_size() + 1), 1) }

// Decides which lines are shown. Only proofs have `sizes`, with the bytes of every line so far.
pub type Output { limit: Size, pub readonly left_out: Int, used: Size, sizes: ProofOnly<List<Int>> }
  claim 0 <= @left_out <= @sizes.size

  // The lines that are shown are the first ones. They fit, and one more wouldn't.
  claim @used == @sizes[..@sizes.size - @left_out].sum() and @used <= @limit
  claim if @left_out > 0 { @used + @sizes[@sizes.size - @left_out] > @limit }

pub fn Output.new(limit: Size) -> Output {
  Output { limit, left_out: 0, used: 0, sizes: proof_only([]) }
}

// Takes the next line into account, and says whether to show it.
pub fn Output.admit(edit self, line: Line) -> Bool {
  claim @limit == old @limit and @sizes == old @sizes + [line.bytes()]
  claim @left_out == if result { 0 } else { old @left_out + 1 }

  bytes = line.bytes()
  @sizes = proof_only(@sizes + [bytes])
  fits = @left_out == 0 and bytes <= @limit - @used
  if fits { @used += bytes } else { @left_out += 1 }
  fits
}
