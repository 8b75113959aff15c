import ./items { Items }
import ./printing { text_of }
import ./values { Value }

test "a part takes its text's bytes" (numbers: List<Int>, text: Text) {
  others: List<Value> = [:text(Frozen.of(text)), :truth(true), :truth(false), :nothing]
  values = numbers.map(number => Value.number(number)) + others[..each(0..=4)]
  part = Part { values: values.map(value => Printed.single(value)), ends_line: each(true, false) }
  words = numbers.map(number => "{number}") + [text, "true", "false", "nothing"]
  expect text_of(part) == words[..part.values.size].join(" ")
  expect part.bytes() == text_of(part).size
}

type Drawn = number(Int) | text(Text) | long_text | truth(Bool) | nothing
type Change = push(Drawn) | replace(u8, Drawn) | pop

// An item's value, and how a list shows it.
fn Drawn.shown(self) -> (Item, Text) {
  match self {
    :number(number) => (:number(number), "{number}")
    :text(text) => (:text(Frozen.of(text)), "\"{text}\"")
    :long_text => Drawn.text("é".repeat(piece_bytes)).shown()
    :truth(truth) => (:truth(truth), "{truth}")
    :nothing => (:nothing, "nothing")
  }
}

test "a list is measured by its text, however it has changed" (changes: List<Change>) {
  var list = Items.new(), words = List<Text>()
  list.add_list()
  for change in changes {
    match change {
      :push(item) => {
        list.push(0, item.shown().0)
        words.push(item.shown().1)
      }
      :replace(at, item) => if not words.is_empty() {
        list.replace(0, at % words.size, item.shown().0)
        words[at % words.size] = item.shown().1
      }
      :pop => expect (list.pop(0) is none) == (words.pop() is none)
    }

    part = Part { values: [:list(list.share(0)), :single(:number(7))], ends_line: true }
    expect text_of(part) == "[{words.join(", ")}] 7"
    expect part.bytes() == text_of(part).size
  }
}

test "a long list's text is never held whole" {
  var list = Items.new(), pieces = List<Size>()
  list.add_list()
  for _ in 0..10_000 { list.push(0, :truth(true)) }
  part = Part { values: [:list(list.share(0))], ends_line: true }
  part.write(piece => pieces.push(piece.size))
  expect pieces.sum() == 60_000 and pieces.all(size => 0 < size < piece_bytes + 9)
}
