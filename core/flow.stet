// A document that has been split into characters, so that it can be measured and wrapped.
import ./abilities { Terminal }
import ./glyph { glyphs }
import ./paragraph { Character, width_of }
import ./piece { Piece }

pub type Flow { paragraphs: List<List<Character>> }

pub fn Flow.new(pieces: [Piece], terminal: Terminal) -> Flow {
  Flow { paragraphs: paragraphs_of(pieces, terminal.ascii_only) }
}

fn paragraphs_of(pieces: [Piece], ascii_only: Bool) -> List<List<Character>> {
  var paragraphs = List<List<Character>>(), characters = List<Character>()

  // The columns of the markers that are open, and of those that opened since the last character.
  var around = 0, opened = 0
  for at, piece in pieces {
    match piece.content {
      :open(brackets) => {
        around += brackets.width
        opened += brackets.width
      }
      :close(brackets) => {
        // A marked role with no content counts as a character.
        if pieces[at - 1].content is :open(_) {
          characters.push(Character { piece: at, start: 0, end: 0, alone: around, added: opened })
        }

        around -= brackets.width
        opened = 0
      }
      :line_break => paragraphs.push(replace(edit characters, []))
      :text(_) | :address(_) => {
        var start = 0
        for glyph in glyphs(piece.text(), ascii_only) {
          end = start + glyph.size
          (alone, added) = (around + glyph.width, opened + glyph.width)
          characters.push(Character { piece: at, start, end, alone, added })
          start = end
          opened = 0
        }
      }
    }
  }

  paragraphs.push(characters)
  paragraphs
}

// The columns of its widest line, given unlimited room.
pub fn Flow.full_width(self) -> Int {
  var widest = 0
  for paragraph in @paragraphs { widest = max(widest, width_of(paragraph)) }
  widest
}
