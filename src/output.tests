import ./items { Items }
import ./printing { text_of }
import ./values { Value }

test "a part takes its text's bytes" (numbers: List<Int>, text: Text) {
  others: List<Value> = [:text(Frozen.of(text)), :truth(true), :truth(false), :nothing]
  values = numbers.map(number => Value.number(number)) + others[..each(0..=4)]
  part = Part { values: values.map(value => Printed.single(value)), ends_line: each(true, false) }
  words = numbers.map(number => "{number}") + [text, "true", "false", "nothing"]
  expect text_of(part) == words[..part.values.size].join(" ")
  expect part.bytes() == text_of(part).size
}

type Drawn = number(Int) | text(Text) | long_text | truth(Bool) | nothing
type Change = push(Drawn) | replace(u8, Drawn) | pop

// An item's value, and how a list shows it.
fn Drawn.shown(self) -> (Item, Text) {
  match self {
    :number(number) => (:number(number), "{number}")
    :text(text) => (:text(Frozen.of(text)), "\"{text}\"")
    :long_text => Drawn.text("é".repeat(piece_bytes)).shown()
    :truth(truth) => (:truth(truth), "{truth}")
    :nothing => (:nothing, "nothing")
  }
}

test "a list is measured by its text, however it has changed" (changes: List<Change>) {
  var list = Items.new(), words = List<Text>()
  list.add_list()
  for change in changes {
    match change {
      :push(item) => {
        list.push(0, item.shown().0)
        words.push(item.shown().1)
      }
      :replace(at, item) => if not words.is_empty() {
        list.replace(0, at % words.size, item.shown().0)
        words[at % words.size] = item.shown().1
      }
      :pop => expect (list.pop(0) is none) == (words.pop() is none)
    }

    part = Part { values: [:list(list.share(0)), :single(:number(7))], ends_line: true }
    expect text_of(part) == "[{words.join(", ")}] 7"
    expect part.bytes() == text_of(part).size
  }
}

test "a long list's text is never held whole" {
  var list = Items.new(), pieces = List<Size>()
  list.add_list()
  for _ in 0..10_000 { list.push(0, :truth(true)) }
  part = Part { values: [:list(list.share(0))], ends_line: true }
  part.write(piece => pieces.push(piece.size))
  expect pieces.sum() == 60_000 and pieces.all(size => 0 < size < piece_bytes + 9)
}

fn part_of(texts: [Text], ends_line: Bool) -> Part {
  Part { values: texts.map(text => Printed.single(:text(Frozen.of(text)))), ends_line }
}

test "a line takes its parts' bytes plus one, and is shown whole or not at all" {
  limit = each(0..=9)
  var shown = Output.new(limit)
  expect shown.admit(part_of(["é"], false)) is none
  expect shown.admit(part_of(["1", "2"], false)) is none
  expect shown.admit(part_of(["b"], true)) == if limit >= 7 { "é1 2" } else { none }
  expect shown.admit(part_of([], true)) == if limit >= 8 { "" } else { none }
  expect shown.left_out == if limit >= 8 { 0 } else if limit == 7 { 1 } else { 2 }
}

test "only a part that has some text begins a line, whether or not it fits" {
  var shown = Output.new(each(0, 99))
  _ = shown.admit(part_of([], false))
  _ = shown.admit(part_of([""], false))
  expect not shown.is_mid_line()
  _ = shown.admit(part_of(["", ""], false))
  _ = shown.admit(part_of([""], false))
  expect shown.is_mid_line()
  _ = shown.admit(part_of([], true))
  expect not shown.is_mid_line()
}

test "past 80 bytes, no more of a line is held than could be shown, or than `max_held`" {
  most = each(9, 99)
  var shown = each(Output.new(most + 1), Output.new(1000, max_held: most))
  for _ in 0..100 { _ = shown.admit(part_of(["ab"], false)) }
  expect shown.start == "ab".repeat(max(most, 80) / 2)
}

test "a line that fits but wasn't held is put off, with the later ones that fit" {
  var shown = Output.new(9, max_held: 2)
  _ = shown.admit(part_of(["ab"], false))
  expect shown.admit(part_of([], true)) == "ab"
  _ = shown.admit(part_of(["abc"], false))
  for _ in 0..4 { expect shown.admit(part_of([], true)) is none }
  expect List.filled_by(5, line => shown.is_put_off(line)) == [false, true, true, true, false]
  expect shown.left_out == 1
}
