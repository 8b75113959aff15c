import ./output { Line }

// The whole text of a line, for tests to compare.
pub fn text_of(line: Line) -> Text {
  var text = ""
  line.write(piece => text.add(piece))
  text
}
