// A document that has been split into characters, so that it can be measured, wrapped and
// shortened.
import ./abilities { Terminal }
import ./glyph { glyphs, text_width }
import ./marker { Brackets }
import ./paragraph { Character, break_lines, width_of }
import ./piece { Piece, all_suit }

pub type Flow { pieces: List<Piece>, paragraphs: List<List<Character>> }

// One line, with all of its markers.
pub data Line { pieces: List<Piece> = [], width: Int = 0 }

pub spec fn Flow.suits(self, terminal: Terminal) -> Bool { all_suit(@pieces, terminal) }

pub spec fn are_printable(lines: [Line], terminal: Terminal) -> Bool {
  every line in lines { is_printable(line.pieces, terminal) }
}

pub spec fn is_printable(line: [Piece], terminal: Terminal) -> Bool {
  every piece in line { piece.suits(terminal) and piece.content is not :line_break }
}

// The width that was asked for is less than the least that would do.
pub data TooNarrow { needed: Int }

pub TooNarrow is Shown {
  fn text(self) -> Text { "this needs a width of at least {@needed}" }
}

pub fn Flow.new(take pieces: List<Piece>, terminal: Terminal) -> Flow {
  paragraphs = paragraphs_of(pieces, terminal.ascii_only)
  Flow { pieces, paragraphs }
}

fn paragraphs_of(pieces: [Piece], ascii_only: Bool) -> List<List<Character>> {
  var paragraphs = List<List<Character>>(), characters = List<Character>()

  // The columns of the markers that are open, and of those that opened since the last character.
  var around = 0, opened = 0
  for at, piece in pieces {
    match piece.content {
      :open(brackets) => {
        around += brackets.width
        opened += brackets.width
      }
      :close(brackets) => {
        // A marked role with no content counts as a character.
        if pieces[at - 1].content is :open(_) {
          characters.push(Character {
            piece: at,
            start: 0,
            end: 0,
            is_space: false,
            alone: around,
            added: opened,
          })
        }

        around -= brackets.width
        opened = 0
      }
      :line_break => paragraphs.push(replace(edit characters, []))
      :text(_) | :address(_) => {
        var start = 0
        for glyph in glyphs(piece.text(), ascii_only) {
          end = start + glyph.size
          (alone, added) = (around + glyph.width, opened + glyph.width)
          is_space = piece.text()[start..end] == " "
          characters.push(Character { piece: at, start, end, is_space, alone, added })
          start = end
          opened = 0
        }
      }
    }
  }

  paragraphs.push(characters)
  paragraphs
}

// The columns of its widest line, given unlimited room.
pub fn Flow.full_width(self) -> Int {
  var widest = 0
  for paragraph in @paragraphs { widest = max(widest, width_of(paragraph)) }
  widest
}

// The columns of its widest character, with the markers around it.
pub fn Flow.least_width(self) -> Int {
  claim result >= 0
  claim every paragraph in @paragraphs {
    every character in paragraph { character.alone <= result }
  }

  claim result == 0 or any paragraph in @paragraphs {
    any character in paragraph { character.alone == result }
  }

  var widest = 0
  for paragraph in @paragraphs {
    for character in paragraph { widest = max(widest, character.alone) }
  }

  widest
}

pub fn Flow.wrap(self, width: Int) -> List<Line> fails TooNarrow {
  claim if succeeds {
    every line in result { 0 <= line.width <= width }
  }

  claim if width < @least_width() {
    fails TooNarrow { needed } and needed == @least_width()
  } else {
    succeeds
  }

  claim every terminal: Terminal {
    if succeeds and @suits(terminal) { are_printable(result, terminal) }
  }

  needed = @least_width()
  if width < needed { fail TooNarrow { needed } }

  var lines = List<Line>(), markers = OpenMarkers {}
  for paragraph in @paragraphs {
    for extent in break_lines(paragraph, width) {
      characters = paragraph[extent.start..extent.end]
      lines.push(Line { pieces: @cut(characters, edit markers), width: width_of(characters) })
    }
  }

  lines
}

// The pieces from the first of the characters to the last, inside the markers that are open there.
fn Flow.cut(self, characters: [Character], edit markers: OpenMarkers) -> List<Piece> {
  from self

  claim every terminal: Terminal {
    if @suits(terminal) { is_printable(result, terminal) }
  }

  first = characters.first() else return []
  last = characters[characters.size - 1]

  markers.advance(@pieces, first.piece)
  var line: List<Piece> =
    markers.openings.map(at => Piece { ..@pieces[at], content: :open(@marker_at(at)) })
  for at in first.piece..last.piece + 1 {
    piece = @pieces[at]
    start = if at == first.piece { first.start } else { 0 }
    end = if at == last.piece { last.end } else { piece.text().size }
    line.push(match piece.content {
      :text(_) | :address(_) => Piece { ..piece, content: :text(piece.text()[start..end]) }
      :open(_) | :close(_) => piece
      :line_break => panic("a paragraph has no line break in it")
    })
  }

  markers.advance(@pieces, last.piece + 1)
  @close_markers(edit line, markers)
  line
}

// Returns the whole flow if it fits, or else as much of its start as fits before an ellipsis.
pub fn Flow.shorten(self, width: Int, ascii_only: Bool) -> Line fails TooNarrow {
  [characters] = @paragraphs else panic("line breaks are laid out as spaces for shortening")
  full = width_of(characters)
  if full <= width { return Line { pieces: @pieces, width: full } }

  // The ellipsis stands where a character would, inside that character's markers. So a later
  // place for it is never narrower than an earlier one.
  ellipsis = ellipsis_for(ascii_only)
  var replaced: Character? = none, line_width = 0, needed = full, used = 0
  for character in characters {
    used += character.added
    columns = used - text_width(@text_of(character), ascii_only) + ellipsis.width
    needed = min(needed, columns)
    if columns > width { break }
    replaced = character
    line_width = columns
  }

  character = replaced else fail TooNarrow { needed }
  Line { pieces: @end_at(character, ellipsis.text), width: line_width }
}

data Ellipsis { text: Str, width: Size }

// A terminal that doesn't know UTF-8 could take a byte of U+2026 for a control character.
fn ellipsis_for(ascii_only: Bool) -> Ellipsis {
  if ascii_only { Ellipsis { text: "...", width: 3 } } else { Ellipsis { text: "…", width: 1 } }
}

fn Flow.text_of(self, character: Character) -> Str {
  @pieces[character.piece].text()[character.start..character.end]
}

// All that comes before the character, and then the ending in its look, link and markers.
fn Flow.end_at(self, character: Character, take ending: Str) -> List<Piece> {
  piece = @pieces[character.piece]
  var line = copy @pieces[..character.piece], markers = OpenMarkers {}
  line.push(Piece { ..piece, content: :text(piece.text()[..character.start]) })
  line.push(Piece { ..piece, content: :text(ending) })
  markers.advance(@pieces, character.piece)
  @close_markers(edit line, markers)
  line
}

fn Flow.close_markers(self, edit line: List<Piece>, markers: OpenMarkers) {
  from self

  for at in reverse markers.openings {
    line.push(Piece { ..@pieces[at], content: :close(@marker_at(at)) })
  }
}

fn Flow.marker_at(self, opening: Size) -> read Brackets {
  :open(brackets) = @pieces[opening].content else panic("this piece opens a marker")
  brackets
}

// Which of the pieces before `position` open a marker that isn't closed by then, outermost first.
type OpenMarkers { openings: List<Size> = [], position: Size = 0 }

fn OpenMarkers.advance(edit self, pieces: [Piece], position: Size) {
  for at in @position..position {
    if pieces[at].content is :open(_) { @openings.push(at) }
    if pieces[at].content is :close(_) { _ = @openings.pop() }
  }

  @position = position
}
