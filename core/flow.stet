// A document that has been split into characters, so that it can be measured, wrapped and
// shortened.
import ./abilities { Terminal }
import ./commands { link_text }
import ./glyph { glyphs, text_width }
import ./marker { Brackets }
import ./paragraph { Character, break_lines, width_of }
import ./piece { Piece, all_suit, filled }
import ./safe_text { made_safe, never_shrinks, splits }
import ./screen { Cell, painted }

pub type Flow { pieces: List<Piece>, paragraphs: List<List<Character>> }
  claim if @paragraphs.size == 1 { is_unbroken(@pieces) }
  claim every paragraph in @paragraphs {
    every character in paragraph { starts_in(character, @pieces) }
  }

spec fn is_unbroken(pieces: [Piece]) -> Bool {
  every piece in pieces { piece.content is not :line_break }
}

spec fn starts_in(character: Character, pieces: [Piece]) -> Bool {
  character.piece < pieces.size and character.start < pieces[character.piece].text().size
}

// One line, with all of its markers.
pub data Line { pieces: List<Piece> = [], width: Int = 0 }

pub spec fn Flow.suits(self, terminal: Terminal) -> Bool { all_suit(@pieces, terminal) }

pub spec fn Flow.cells(self, terminal: Terminal) -> [Cell] { filled(@pieces, terminal) }

pub spec fn are_printable(lines: [Line], terminal: Terminal) -> Bool {
  every line in lines { is_printable(line.pieces, terminal) }
}

pub spec fn is_printable(line: [Piece], terminal: Terminal) -> Bool {
  every piece in line { piece.suits(terminal) and piece.content is not :line_break }
}

// The width that was asked for is less than the least that would do.
pub data TooNarrow { needed: Int }

pub TooNarrow is Shown {
  fn text(self) -> Text { "this needs a width of at least {@needed}" }
}

pub fn Flow.new(take pieces: List<Piece>, terminal: Terminal) -> Flow {
  proved require every piece in pieces { not piece.text().is_empty() }

  paragraphs = paragraphs_of(pieces, terminal.ascii_only)
  Flow { pieces, paragraphs }
}

fn paragraphs_of(pieces: [Piece], ascii_only: Bool) -> List<List<Character>> {
  proved require every piece in pieces { not piece.text().is_empty() }

  claim if result.size == 1 { is_unbroken(pieces) }
  claim every paragraph in result {
    every character in paragraph { starts_in(character, pieces) }
  }

  var paragraphs = List<List<Character>>(), characters = List<Character>()

  // The columns of the markers that are open, and of those that opened since the last character.
  var around = 0, opened = 0
  for at, piece in pieces {
    match piece.content {
      :open(brackets) => {
        around += brackets.width
        opened += brackets.width
      }
      :close(brackets) => {
        // A marked role with no content counts as a character.
        if pieces[at - 1].content is :open(_) {
          characters.push(Character {
            piece: at,
            start: 0,
            end: 0,
            is_space: false,
            alone: around,
            added: opened,
          })
        }

        around -= brackets.width
        opened = 0
      }
      :line_break => paragraphs.push(replace(edit characters, []))
      :text(_) | :address(_) => {
        var start = 0
        for glyph in glyphs(piece.text(), ascii_only) {
          end = start + glyph.size
          (alone, added) = (around + glyph.width, opened + glyph.width)
          is_space = piece.text()[start..end] == " "
          characters.push(Character { piece: at, start, end, is_space, alone, added })
          start = end
          opened = 0
        }
      }
    }
  }

  paragraphs.push(characters)
  paragraphs
}

// The columns of its widest line, given unlimited room.
pub fn Flow.full_width(self) -> Int {
  var widest = 0
  for paragraph in @paragraphs { widest = max(widest, width_of(paragraph)) }
  widest
}

// The columns of its widest character, with the markers around it.
pub fn Flow.least_width(self) -> Int {
  claim result >= 0
  claim every paragraph in @paragraphs {
    every character in paragraph { character.alone <= result }
  }

  claim result == 0 or any paragraph in @paragraphs {
    any character in paragraph { character.alone == result }
  }

  var widest = 0
  for paragraph in @paragraphs {
    for character in paragraph { widest = max(widest, character.alone) }
  }

  widest
}

pub fn Flow.wrap(self, width: Int) -> List<Line> fails TooNarrow {
  claim if succeeds {
    every line in result { 0 <= line.width <= width }
  }

  claim if width < @least_width() {
    fails TooNarrow { needed } and needed == @least_width()
  } else {
    succeeds
  }

  claim every terminal: Terminal {
    if succeeds and @suits(terminal) { are_printable(result, terminal) }
  }

  needed = @least_width()
  if width < needed { fail TooNarrow { needed } }

  var lines = List<Line>(), markers = OpenMarkers {}
  for paragraph in @paragraphs {
    for extent in break_lines(paragraph, width) {
      characters = paragraph[extent.start..extent.end]
      lines.push(Line { pieces: @cut(characters, edit markers), width: width_of(characters) })
    }
  }

  lines
}

// The pieces from the first of the characters to the last, inside the markers that are open there.
fn Flow.cut(self, characters: [Character], edit markers: OpenMarkers) -> List<Piece> {
  from self

  claim every terminal: Terminal {
    if @suits(terminal) { is_printable(result, terminal) }
  }

  first = characters.first() else return []
  last = characters[characters.size - 1]

  markers.advance(@pieces, first.piece)
  var line: List<Piece> =
    markers.openings.map(at => Piece { ..@pieces[at], content: :open(@marker_at(at)) })
  for at in first.piece..last.piece + 1 {
    piece = @pieces[at]
    start = if at == first.piece { first.start } else { 0 }
    end = if at == last.piece { last.end } else { piece.text().size }
    line.push(match piece.content {
      :text(_) | :address(_) => Piece { ..piece, content: :text(piece.text()[start..end]) }
      :open(_) | :close(_) => piece
      :line_break => panic("a paragraph has no line break in it")
    })
  }

  markers.advance(@pieces, last.piece + 1)
  @close_markers(edit line, markers)
  line
}

// Returns the whole flow if it fits, or else as much of its start as fits before an ellipsis.
pub fn Flow.shorten(self, width: Int, terminal: Terminal) -> Line fails TooNarrow {
  claim if succeeds { result.width <= width }
  claim if @full_width() <= width {
    succeeds and filled(result.pieces, terminal) == @cells(terminal)
  } else if succeeds {
    is_cut_short(filled(result.pieces, terminal), @cells(terminal), terminal)
  }

  claim if fails TooNarrow { needed } { width < needed <= @full_width() }
  claim if succeeds and @suits(terminal) { is_printable(result.pieces, terminal) }

  [characters] = @paragraphs else panic("line breaks are laid out as spaces for shortening")
  full = width_of(characters)
  if full <= width { return Line { pieces: @pieces, width: full } }

  // The ellipsis stands where a character would, inside that character's markers. So a later
  // place for it is never narrower than an earlier one.
  ellipsis = ellipsis_for(terminal.ascii_only)
  var replaced: Character? = none, line_width = 0, needed = full, used = 0
  for character in characters {
    used += character.added
    columns = used - text_width(@text_of(character), terminal.ascii_only) + ellipsis.width
    needed = min(needed, columns)
    if columns > width { break }
    replaced = character
    line_width = columns
  }

  character = replaced else fail TooNarrow { needed }
  Line { pieces: @end_at(character, ellipsis.text), width: line_width }
}

// Whether the line starts as the whole does, and has an ellipsis in place of one of its cells, in
// that cell's look and link. This doesn't say what follows, which should just be closing markers.
pub spec fn is_cut_short(line: [Cell], whole: [Cell], terminal: Terminal) -> Bool {
  any at in 0..whole.size {
    ends_at(at, line, whole, if terminal.ascii_only { "..." } else { "…" })
  }
}

spec fn ends_at(at: Int, line: [Cell], whole: [Cell], ending: [u8]) -> Bool {
  0 <= at < whole.size
    and at + ending.size <= line.size
    and line[..at + ending.size] == whole[..at] + painted(ending, whole[at].look, whole[at].link)
}

data Ellipsis { text: Str, width: Size }

// A terminal that doesn't know UTF-8 could take a byte of U+2026 for a control character.
fn ellipsis_for(ascii_only: Bool) -> Ellipsis {
  if ascii_only { Ellipsis { text: "...", width: 3 } } else { Ellipsis { text: "…", width: 1 } }
}

fn Flow.text_of(self, character: Character) -> Str {
  @pieces[character.piece].text()[character.start..character.end]
}

spec fn Flow.cells_before(self, character: Character, terminal: Terminal) -> [Cell] {
  piece = @pieces[character.piece]
  filled(@pieces[..character.piece], terminal)
    + Piece { ..piece, content: :text(piece.text()[..character.start]) }.cells(terminal)
}

// The whole has the cells before a character, and then one in the look and link of its piece.
proof fn Flow.goes_on(self, character: Character, terminal: Terminal) {
  require starts_in(character, @pieces) and is_unbroken(@pieces)
  require @pieces[character.piece].text().is_boundary(character.start)

  spec piece = @pieces[character.piece]
  spec (before, whole) = (@cells_before(character, terminal), @cells(terminal))
  claim before.size < whole.size and whole[..before.size] == before
  claim whole[before.size].look == piece.look and whole[before.size].link == link_text(piece.link)

  (front, back) = (piece.text()[..character.start], piece.text()[character.start..])
  splits(piece.text(), front, back, terminal.ascii_only)
  never_shrinks(back, terminal.ascii_only)
  prove whole
    == filled(@pieces[..character.piece], terminal)
      + piece.cells(terminal)
      + filled(@pieces[character.piece + 1..], terminal)
}

// All that comes before the character, and then the ending in its look, link and markers.
fn Flow.end_at(self, character: Character, take ending: Str) -> List<Piece> {
  proved require starts_in(character, @pieces) and is_unbroken(@pieces)

  claim every terminal: Terminal {
    if @suits(terminal) { is_printable(result, terminal) }
  }

  claim every terminal: Terminal {
    ends_at(
      @cells_before(character, terminal).size,
      filled(result, terminal),
      @cells(terminal),
      made_safe(old ending, terminal.ascii_only),
    )
  }

  piece = @pieces[character.piece]
  var line = copy @pieces[..character.piece], markers = OpenMarkers {}
  line.push(Piece { ..piece, content: :text(piece.text()[..character.start]) })
  line.push(Piece { ..piece, content: :text(ending) })
  spec shown = line
  markers.advance(@pieces, character.piece)
  @close_markers(edit line, markers)
  prove every terminal: Terminal {
    ends_at(
      @cells_before(character, terminal).size,
      filled(line, terminal),
      @cells(terminal),
      made_safe(ending, terminal.ascii_only),
    )
  } by {
    @goes_on(character, terminal)
    prove filled(shown, terminal)
      == @cells_before(character, terminal)
        + Piece { ..piece, content: :text(ending) }.cells(terminal)
    prove filled(line, terminal) == filled(shown, terminal) + filled(line[shown.size..], terminal)
  }

  line
}

fn Flow.close_markers(self, edit line: List<Piece>, markers: OpenMarkers) {
  from self

  claim line.size >= (old line).size and identical(line[..(old line).size], old line)

  for at in reverse markers.openings {
    line.push(Piece { ..@pieces[at], content: :close(@marker_at(at)) })
  }
}

fn Flow.marker_at(self, opening: Size) -> read Brackets {
  :open(brackets) = @pieces[opening].content else panic("this piece opens a marker")
  brackets
}

// Which of the pieces before `position` open a marker that isn't closed by then, outermost first.
type OpenMarkers { openings: List<Size> = [], position: Size = 0 }

fn OpenMarkers.advance(edit self, pieces: [Piece], position: Size) {
  for at in @position..position {
    if pieces[at].content is :open(_) { @openings.push(at) }
    if pieces[at].content is :close(_) { _ = @openings.pop() }
  }

  @position = position
}
