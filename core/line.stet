// What wrapping, tables and shortening return, or fail with.
import ./abilities { Terminal }
import ./piece { Piece }

// One line, with all of its markers.
pub data Line { pieces: List<Piece> = [], width: Int = 0 }

pub spec fn are_printable(lines: [Line], terminal: Terminal) -> Bool {
  every line in lines { is_printable(line.pieces, terminal) }
}

pub spec fn is_printable(line: [Piece], terminal: Terminal) -> Bool {
  every piece in line { piece.suits(terminal) and piece.content is not :line_break }
}

// The width that was asked for is less than the least that would do.
pub data TooNarrow { needed: Int }

pub TooNarrow is Shown {
  fn text(self) -> Text { "this needs a width of at least {@needed}" }
}
