import ./output { Part }

// The whole text of a part, for tests to compare.
pub fn text_of(part: Part) -> Text {
  var text = ""
  part.write(piece => text.add(piece))
  text
}
