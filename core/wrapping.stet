// Makes the lines of a wrapped document.
import ./abilities { Terminal }
import ./flow { Flow }
import ./line { Line, TooNarrow, are_printable, is_printable }
import ./open_markers { OpenMarkers }
import ./paragraph { Character, break_lines, width_of }
import ./piece { Piece }

pub fn wrap(flow: Flow, width: Int) -> List<Line> fails TooNarrow {
  from flow

  claim if succeeds {
    every line in result { 0 <= line.width <= width }
  }

  claim if width < flow.least_width() {
    fails TooNarrow { needed } and needed == flow.least_width()
  } else {
    succeeds
  }

  claim every terminal: Terminal {
    if succeeds and flow.suits(terminal) { are_printable(result, terminal) }
  }

  needed = flow.least_width()
  if width < needed { fail TooNarrow { needed } }

  var lines = List<Line>(), markers = OpenMarkers {}
  for paragraph in flow.paragraphs {
    for extent in break_lines(paragraph, width) {
      characters = paragraph[extent.start..extent.end]
      lines.push(Line {
        pieces: pieces_showing(flow, characters, edit markers),
        width: width_of(characters),
      })
    }
  }

  lines
}

// The pieces from the first of the characters to the last, inside the markers that are open there.
fn pieces_showing(flow: Flow, characters: [Character], edit markers: OpenMarkers) -> List<Piece> {
  from flow

  claim every terminal: Terminal {
    if flow.suits(terminal) { is_printable(result, terminal) }
  }

  first = characters.first() else return []
  last = characters[characters.size - 1]

  markers.advance(flow.pieces, first.piece)
  var line = markers.reopen(flow.pieces)
  for at in first.piece..last.piece + 1 {
    piece = flow.pieces[at]
    start = if at == first.piece { first.start } else { 0 }
    end = if at == last.piece { last.end } else { piece.text().size }
    line.push(match piece.content {
      :text(_) | :address(_) => Piece { ..piece, content: :text(piece.text()[start..end]) }
      :open(_) | :close(_) => piece
      :line_break => panic("a paragraph has no line break in it")
    })
  }

  markers.advance(flow.pieces, last.piece + 1)
  markers.close(edit line, flow.pieces)
  line
}
