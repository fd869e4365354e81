// The characters from one line break to the next, and where they're wrapped.

pub data Character {
  // Which of the document's pieces it's in, and which bytes of that piece's text.
  piece: Size,
  start: Size,
  end: Size,
  is_space: Bool,
  // Its columns with all the markers around it, which is what it takes at the start of a line.
  alone: Size,
  // Its columns with just the markers that aren't also around the character before it.
  added: Size,
}

// The columns of a line that shows these characters.
pub spec fn columns_in(line: [Character]) -> Int {
  claim result >= 0

  last = line.last() else return 0
  if line.size == 1 { last.alone } else { columns_in(line[..line.size - 1]) + last.added }
}

pub fn width_of(line: [Character]) -> Int {
  claim result == columns_in(line)

  first = line.first() else return 0
  first.alone + line[1..].sum(character => character.added)
}

// Which of a paragraph's characters a line shows.
pub data Extent { start: Size, end: Size }

// Whether the lines show each character before `end` once and in order, but for spaces after a
// line.
spec fn cover(lines: [Extent], characters: [Character], end: Int) -> Bool {
  last = lines.last() else return end == 0
  last.start <= last.end <= end <= characters.size
    and (every at in last.end..end { characters[at].is_space })
    and cover(lines[..lines.size - 1], characters, last.start)
}

pub spec fn Extent.fits(self, characters: [Character], width: Int) -> Bool {
  @start <= @end <= characters.size and columns_in(characters[@start..@end]) <= width
}

// Chooses the paragraph's lines.
pub fn break_lines(characters: [Character], width: Int) -> List<Extent> {
  proved require width >= 0 and every character in characters { character.alone <= width }

  claim every line in result { line.fits(characters, width) }
  claim not result.is_empty() and cover(result, characters, characters.size)
  claim if columns_in(characters) <= width { result == [Extent { start: 0, end: characters.size }] }
  claim terminates

  var lines = List<Extent>(), start = 0
  loop {
    invariant cover(lines, characters, start)
    invariant if columns_in(characters) <= width { lines.is_empty() }
    decreases characters.size - start

    end = start + first_line_size(characters[start..], width)
    lines.push(Extent { start, end })
    start = end
    if ends_word(characters, end) {
      while start < characters.size and characters[start].is_space { start += 1 }
    }

    if start == characters.size { return lines }
  }
}

// The characters that fit but are left over have no place to break, so they all go on the next
// line. That's why none is looked at more than a few times.
fn first_line_size(characters: [Character], width: Int) -> Size {
  proved require width >= 0

  claim result <= characters.size and columns_in(characters[..result]) <= width
  claim if characters.first() is some(first) and first.alone <= width { result > 0 }
  claim if columns_in(characters) <= width { result == characters.size }

  fitting = count_fitting(characters, width)
  if fitting == characters.size { return fitting }
  for at in reverse 0..fitting + 1 {
    if ends_word(characters, at) { return at }
  }

  fitting
}

fn count_fitting(characters: [Character], width: Int) -> Size {
  proved require width >= 0

  claim result <= characters.size and columns_in(characters[..result]) <= width
  claim if result < characters.size {
    width < columns_in(characters[..result + 1]) <= columns_in(characters)
  }

  var used = 0
  for at, character in characters {
    used += if at == 0 { character.alone } else { character.added }
    if used > width { return at }
  }

  characters.size
}

// Whether a run of spaces starts here, with something before it.
fn ends_word(characters: [Character], at: Size) -> Bool {
  0 < at < characters.size and characters[at].is_space and not characters[at - 1].is_space
}
