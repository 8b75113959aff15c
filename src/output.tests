import ./printing { text_of }

test "a line takes its text's bytes, plus one" (numbers: List<Int>, text: Text) {
  others: List<Value> = [:text(Frozen.of(text)), :truth(true), :truth(false), :nothing]
  line = Line { values: numbers.map(number => Value.number(number)) + others[..each(0..=4)] }
  words = numbers.map(number => "{number}") + [text, "true", "false", "nothing"]
  expect text_of(line) == words[..line.values.size].join(" ")
  expect line.bytes() == text_of(line).size + 1
}
