import ./parts { Printed }

fn part_of(texts: [Text], ends_line: Bool) -> Part {
  Part { values: texts.map(text => Printed.single(:text(Frozen.of(text)))), ends_line }
}

test "a line takes its parts' bytes plus one, and is shown whole or not at all" {
  limit = each(0..=9)
  var shown = Output.new(limit)
  expect shown.admit(part_of(["é"], false)) is none
  expect shown.admit(part_of(["1", "2"], false)) is none
  expect shown.admit(part_of(["b"], true)) == if limit >= 7 { "é1 2" } else { none }
  expect shown.admit(part_of([], true)) == if limit >= 8 { "" } else { none }
  expect shown.left_out == if limit >= 8 { 0 } else if limit == 7 { 1 } else { 2 }
}

test "only a part that has some text begins a line, whether or not it fits" {
  var shown = Output.new(each(0, 99))
  _ = shown.admit(part_of([], false))
  _ = shown.admit(part_of([""], false))
  expect not shown.is_mid_line()
  _ = shown.admit(part_of(["", ""], false))
  _ = shown.admit(part_of([""], false))
  expect shown.is_mid_line()
  _ = shown.admit(part_of([], true))
  expect not shown.is_mid_line()
}

test "past 80 bytes, no more of a line is held than could be shown, or than `max_held`" {
  most = each(9, 99)
  var shown = each(Output.new(most + 1), Output.new(1000, max_held: most))
  for _ in 0..100 { _ = shown.admit(part_of(["ab"], false)) }
  expect shown.kept.text() == "ab".repeat(max(most, 80) / 2)
}

test "a line that fits but wasn't held is put off, with the later ones that fit" {
  var shown = Output.new(9, max_held: 2)
  _ = shown.admit(part_of(["ab"], false))
  expect shown.admit(part_of([], true)) == "ab"
  _ = shown.admit(part_of(["abc"], false))
  for _ in 0..4 { expect shown.admit(part_of([], true)) is none }
  expect List.filled_by(5, line => shown.is_put_off(line)) == [false, true, true, true, false]
  expect shown.left_out == 1
}
