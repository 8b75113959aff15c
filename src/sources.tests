// Reads the programs that tests write. In all of them, `;` stands for a line break.
import ./parser
import ./program { Program }
import ./rewriter { Rewritten }

pub fn with_line_breaks(source: Str) -> Text { source.replace(";", "\n") }

pub fn parsed(source: Str) -> Program {
  text = with_line_breaks(source)
  parser.parse(text.lines())
}

pub fn rewritten(source: Str) -> Rewritten { rewriter.rewrite(parsed(source)) }
