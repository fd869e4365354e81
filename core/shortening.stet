// Fits a document on one line, with an ellipsis in place of what's cut off.
import ./abilities { Terminal }
import ./commands { link_text }
import ./flow { Flow, starts_in }
import ./glyph { text_width }
import ./line { Line, TooNarrow, is_printable }
import ./open_markers { OpenMarkers }
import ./paragraph { Character, width_of }
import ./piece { Piece, filled, is_unbroken }
import ./safe_text { made_safe, never_shrinks, splits }
import ./screen { Cell, painted }

part proofs/shortening

// Returns the whole flow if it fits, or else as much of its start as fits before an ellipsis. The
// flow can't have a line break, so lay it out with those as spaces.
pub fn shorten(flow: Flow, width: Int, terminal: Terminal) -> Line fails TooNarrow {
  from flow
  proved require flow.paragraphs.size == 1

  claim if succeeds { result.width <= width }
  claim if flow.full_width() <= width {
    succeeds and filled(result.pieces, terminal) == flow.cells(terminal)
  } else if succeeds {
    is_cut_short(filled(result.pieces, terminal), flow.cells(terminal), terminal)
  }

  claim if fails TooNarrow { needed } { width < needed <= flow.full_width() }
  claim if succeeds and flow.suits(terminal) { is_printable(result.pieces, terminal) }

  characters = flow.paragraphs[0]
  full = width_of(characters)
  if full <= width { return Line { pieces: flow.pieces, width: full } }

  // The ellipsis stands where a character would, inside that character's markers. So a later
  // place for it is never narrower than an earlier one.
  ellipsis = ellipsis_for(terminal.ascii_only)
  var replaced: Character? = none, line_width = 0, needed = full, used = 0
  for character in characters {
    used += character.added
    columns = used - text_width(text_of(flow, character), terminal.ascii_only) + ellipsis.width
    needed = min(needed, columns)
    if columns > width { break }
    replaced = character
    line_width = columns
  }

  character = replaced else fail TooNarrow { needed }
  Line { pieces: end_at(flow, character, ellipsis.text), width: line_width }
}

// Whether the line starts as the whole does, and has an ellipsis in place of one of its cells, in
// that cell's look and link. This doesn't say what follows, which should just be closing markers.
pub spec fn is_cut_short(line: [Cell], whole: [Cell], terminal: Terminal) -> Bool {
  any at in 0..whole.size {
    ends_at(at, line, whole, if terminal.ascii_only { "..." } else { "…" })
  }
}

spec fn ends_at(at: Int, line: [Cell], whole: [Cell], ending: [u8]) -> Bool {
  0 <= at < whole.size
    and at + ending.size <= line.size
    and line[..at + ending.size] == whole[..at] + painted(ending, whole[at].look, whole[at].link)
}

data Ellipsis { text: Str, width: Size }

// A terminal that doesn't know UTF-8 could take a byte of U+2026 for a control character.
fn ellipsis_for(ascii_only: Bool) -> Ellipsis {
  if ascii_only { Ellipsis { text: "...", width: 3 } } else { Ellipsis { text: "…", width: 1 } }
}

fn text_of(flow: Flow, character: Character) -> Str {
  flow.pieces[character.piece].text()[character.start..character.end]
}

// All that comes before the character, and then the ending in its look, link and markers.
fn end_at(flow: Flow, character: Character, take ending: Str) -> List<Piece> {
  proved require starts_in(character, flow.pieces) and is_unbroken(flow.pieces)

  claim every terminal: Terminal {
    if flow.suits(terminal) { is_printable(result, terminal) }
  }

  claim every terminal: Terminal {
    ends_at(
      cells_before(flow, character, terminal).size,
      filled(result, terminal),
      flow.cells(terminal),
      made_safe(old ending, terminal.ascii_only),
    )
  } by {
    ending_takes_its_place(flow, character, old ending, result, terminal)
  }

  piece = flow.pieces[character.piece]
  var line = copy flow.pieces[..character.piece], markers = OpenMarkers {}
  line.push(Piece { ..piece, content: :text(piece.text()[..character.start]) })
  line.push(Piece { ..piece, content: :text(ending) })
  markers.advance(flow.pieces, character.piece)
  markers.close(edit line, flow.pieces)
  line
}
