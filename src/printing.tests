import ./parts { Part }

// The whole text of a part, for tests to compare.
pub fn text_of(part: Part) -> Text {
  var text = ""
  part.write(piece => text.add(piece))
  text
}

pub fn text_and_end_of(part: Part) -> Text {
  text_of(part) + (if part.ends_line { "\n" } else { "" })
}
