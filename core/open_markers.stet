// Tracks the markers around a place in a document, so that a line that starts or ends there can
// have both sides of them.
import ./marker { Brackets }
import ./piece { Piece }

// Which of the pieces before `position` open a marker that isn't closed by then, outermost first.
pub data OpenMarkers { openings: List<Size> = [], position: Size = 0 }

pub fn OpenMarkers.advance(edit self, pieces: [Piece], position: Size) {
  for at in @position..position {
    if pieces[at].content is :open(_) { @openings.push(at) }
    if pieces[at].content is :close(_) { _ = @openings.pop() }
  }

  @position = position
}

// The start of a line that's inside these markers.
pub fn OpenMarkers.reopen(self, pieces: [Piece]) -> List<Piece> {
  from pieces

  @openings.map(at => Piece { ..pieces[at], content: :open(marker_at(at, pieces)) })
}

pub fn OpenMarkers.close(self, edit line: List<Piece>, pieces: [Piece]) {
  from pieces

  claim line.size >= (old line).size and identical(line[..(old line).size], old line)

  for at in reverse @openings {
    line.push(Piece { ..pieces[at], content: :close(marker_at(at, pieces)) })
  }
}

fn marker_at(opening: Size, pieces: [Piece]) -> read Brackets {
  :open(brackets) = pieces[opening].content else panic("this piece opens a marker")
  brackets
}
