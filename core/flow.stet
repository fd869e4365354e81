// A document that has been split into characters, each with the columns that it takes.
import ./abilities { Terminal }
import ./glyph { glyphs }
import ./paragraph { Character, width_of }
import ./piece { Piece, all_suit, filled, is_unbroken }
import ./screen { Cell }

pub type Flow { pub readonly pieces: List<Piece>, pub readonly paragraphs: List<List<Character>> }
  claim (@paragraphs.size == 1) == is_unbroken(@pieces)
  claim every paragraph in @paragraphs {
    every character in paragraph { starts_in(character, @pieces) }
  }

pub spec fn starts_in(character: Character, pieces: [Piece]) -> Bool {
  character.piece < pieces.size and character.start < pieces[character.piece].text().size
}

pub spec fn Flow.suits(self, terminal: Terminal) -> Bool { all_suit(@pieces, terminal) }

pub spec fn Flow.cells(self, terminal: Terminal) -> [Cell] { filled(@pieces, terminal) }

pub fn Flow.new(take pieces: List<Piece>, terminal: Terminal) -> Flow {
  proved require every piece in pieces { not piece.text().is_empty() }

  paragraphs = paragraphs_of(pieces, terminal.ascii_only)
  Flow { pieces, paragraphs }
}

fn paragraphs_of(pieces: [Piece], ascii_only: Bool) -> List<List<Character>> {
  proved require every piece in pieces { not piece.text().is_empty() }

  claim (result.size == 1) == is_unbroken(pieces)
  claim every paragraph in result {
    every character in paragraph { starts_in(character, pieces) }
  }

  var paragraphs = List<List<Character>>(), characters = List<Character>()

  // The columns of the markers that are open, and of those that opened since the last character.
  var around = 0, opened = 0
  for at, piece in pieces {
    match piece.content {
      :open(brackets) => {
        around += brackets.width
        opened += brackets.width
      }
      :close(brackets) => {
        // A marked role with no content counts as a character.
        if pieces[at - 1].content is :open(_) {
          characters.push(Character {
            piece: at,
            start: 0,
            end: 0,
            is_space: false,
            alone: around,
            added: opened,
          })
        }

        around -= brackets.width
        opened = 0
      }
      :line_break => paragraphs.push(replace(edit characters, []))
      :text(_) | :address(_) => {
        var start = 0
        for glyph in glyphs(piece.text(), ascii_only) {
          end = start + glyph.size
          (alone, added) = (around + glyph.width, opened + glyph.width)
          is_space = piece.text()[start..end] == " "
          characters.push(Character { piece: at, start, end, is_space, alone, added })
          start = end
          opened = 0
        }
      }
    }
  }

  paragraphs.push(characters)
  paragraphs
}

// The columns of its widest line, given unlimited room.
pub fn Flow.full_width(self) -> Int {
  var widest = 0
  for paragraph in @paragraphs { widest = max(widest, width_of(paragraph)) }
  widest
}

// The columns of its widest character, with the markers around it.
pub fn Flow.least_width(self) -> Int {
  claim result >= 0
  claim every paragraph in @paragraphs {
    every character in paragraph { character.alone <= result }
  }

  claim result == 0 or any paragraph in @paragraphs {
    any character in paragraph { character.alone == result }
  }

  var widest = 0
  for paragraph in @paragraphs {
    for character in paragraph { widest = max(widest, character.alone) }
  }

  widest
}
