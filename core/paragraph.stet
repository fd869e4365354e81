// The characters from one line break to the next, and where they're wrapped.

pub data Character {
  // Which of the document's pieces it's in, and which bytes of that piece's text.
  piece: Size,
  start: Size,
  end: Size,
  is_space: Bool,
  // Its columns with all the markers around it, which is what it takes at the start of a line.
  alone: Size,
  // Its columns with just the markers that aren't also around the character before it.
  added: Size,
}

// The columns of a line that shows these characters.
pub fn width_of(line: [Character]) -> Int {
  first = line.first() else return 0
  first.alone + line[1..].sum(character => character.added)
}

// Which of a paragraph's characters a line shows.
pub data Extent { start: Size, end: Size }

// Chooses the paragraph's lines. What's between them is spaces, which are dropped.
pub fn break_lines(characters: [Character], width: Int) -> List<Extent> {
  var lines = List<Extent>(), start = 0
  loop {
    end = start + first_line_size(characters[start..], width)
    lines.push(Extent { start, end })
    start = end
    if ends_word(characters, end) {
      while start < characters.size and characters[start].is_space { start += 1 }
    }

    if start == characters.size { return lines }
  }
}

// The characters that fit but are left over have no place to break, so they all go on the next
// line. That's why none is looked at more than a few times.
fn first_line_size(characters: [Character], width: Int) -> Size {
  fitting = count_fitting(characters, width)
  if fitting == characters.size { return fitting }
  for at in reverse 0..fitting + 1 {
    if ends_word(characters, at) { return at }
  }

  fitting
}

fn count_fitting(characters: [Character], width: Int) -> Size {
  var used = 0
  for at, character in characters {
    used += if at == 0 { character.alone } else { character.added }
    if used > width { return at }
  }

  characters.size
}

// Whether a run of spaces starts here, with something before it.
fn ends_word(characters: [Character], at: Size) -> Bool {
  0 < at < characters.size and characters[at].is_space and not characters[at - 1].is_space
}
