import ./items { Items }
import ./list_changes { Change, Compared }
import ./printing { text_of }
import ./values { Value }

test "a part takes its text's bytes" (numbers: List<Int>, text: Text) {
  others: List<Value> = [:text(Frozen.of(text)), :truth(true), :truth(false), :nothing]
  values = numbers.map(number => Value.number(number)) + others[..each(0..=4)]
  part = Part { values: values.map(value => Printed.single(value)), ends_line: each(true, false) }
  words = numbers.map(number => "{number}") + [text, "true", "false", "nothing"]
  expect text_of(part) == words[..part.values.size].join(" ")
  expect part.bytes() == text_of(part).size
}

type Drawn = number(Int) | text(Text) | long_text | truth(Bool) | nothing

fn Drawn.item(self) -> Item {
  match self {
    :number(number) => :number(number)
    :text(text) => :text(Frozen.of(text))
    :long_text => :text(Frozen.of("é".repeat(piece_bytes)))
    :truth(truth) => :truth(truth)
    :nothing => :nothing
  }
}

fn shown_in_list(item: Item) -> Text {
  match item {
    :number(number) => "{number}"
    :text(text) => "\"{text}\""
    :truth(truth) => "{truth}"
    :nothing => "nothing"
    :list(_) | :cursor(_) => never
  }
}

test "a list is measured by its text, however it has changed" (changes: List<(Change, Drawn)>) {
  var lists = Compared.new()
  for (change, drawn) in changes {
    lists.apply(change, _ => drawn.item())
    for id, list in lists.expected {
      part = Part { values: [:list(lists.items.share(id)), :single(:number(7))], ends_line: true }
      expect text_of(part) == "[{list.map(item => shown_in_list(item)).join(", ")}] 7"
      expect part.bytes() == text_of(part).size
    }
  }
}

test "a long list's text is never held whole" {
  var list = Items.new(), pieces = List<Size>()
  list.add_list()
  for _ in 0..10_000 { list.push(0, :truth(true)) }
  part = Part { values: [:list(list.share(0))], ends_line: true }
  part.write(piece => pieces.push(piece.size))
  expect pieces.sum() == 60_000 and pieces.all(size => 0 < size < piece_bytes + 9)
}
