// The characters from one line break to the next.

pub data Character {
  // Which of the document's pieces it's in, and which bytes of that piece's text.
  piece: Size,
  start: Size,
  end: Size,
  // Its columns with all the markers around it, which is what it takes at the start of a line.
  alone: Size,
  // Its columns with just the markers that aren't also around the character before it.
  added: Size,
}

// The columns of a line that shows these characters.
pub fn width_of(line: [Character]) -> Int {
  first = line.first() else return 0
  first.alone + line[1..].sum(character => character.added)
}
