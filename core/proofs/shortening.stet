// Why a line that's ended at a character shows the document's start, and then the ending.
part of shortening

spec fn cells_before(flow: Flow, character: Character, terminal: Terminal) -> [Cell] {
  piece = flow.pieces[character.piece]
  filled(flow.pieces[..character.piece], terminal)
    + Piece { ..piece, content: :text(piece.text()[..character.start]) }.cells(terminal)
}

// The whole has the cells before a character, and then one in the look and link of its piece.
proof fn goes_on(flow: Flow, character: Character, terminal: Terminal) {
  require starts_in(character, flow.pieces) and is_unbroken(flow.pieces)
  require flow.pieces[character.piece].text().is_boundary(character.start)

  spec piece = flow.pieces[character.piece]
  spec (before, whole) = (cells_before(flow, character, terminal), flow.cells(terminal))
  claim before.size < whole.size and whole[..before.size] == before
  claim whole[before.size].look == piece.look and whole[before.size].link == link_text(piece.link)

  (front, back) = (piece.text()[..character.start], piece.text()[character.start..])
  splits(piece.text(), front, back, terminal.ascii_only)
  never_shrinks(back, terminal.ascii_only)
  prove whole
    == filled(flow.pieces[..character.piece], terminal)
      + piece.cells(terminal)
      + filled(flow.pieces[character.piece + 1..], terminal)
}

// `line` has the pieces up to the character, then the ending, and then anything at all.
proof fn ending_takes_its_place(
  flow: Flow,
  character: Character,
  ending: Str,
  line: [Piece],
  terminal: Terminal,
) {
  require starts_in(character, flow.pieces) and is_unbroken(flow.pieces)
  require flow.pieces[character.piece].text().is_boundary(character.start)

  spec piece = flow.pieces[character.piece]
  spec front = Piece { ..piece, content: :text(piece.text()[..character.start]) }
  spec last = Piece { ..piece, content: :text(ending) }
  spec shown = flow.pieces[..character.piece] + [front, last]

  require shown.size <= line.size and identical(line[..shown.size], shown)

  claim ends_at(
    cells_before(flow, character, terminal).size,
    filled(line, terminal),
    flow.cells(terminal),
    made_safe(ending, terminal.ascii_only),
  )

  goes_on(flow, character, terminal)
  prove filled(line, terminal) == filled(shown, terminal) + filled(line[shown.size..], terminal)
}
