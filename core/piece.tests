test "pieces read as what they show, across changes of look" {
  pieces = [
    Piece { content: :text("a"), look: Look {}, link: none },
    Piece { content: :text(".te"), look: Look { foreground: :palette(1) }, link: none },
    Piece { content: :text("st"), look: Look {}, link: none },
  ]

  expect read_as(pieces, "a.test", Terminal {}) and read_as([], "", Terminal {})
  expect not read_as(pieces, each("b.test", ".test", "a.tes", "a.tests"), Terminal {})
}

test "a line feed in text reads as its escape, and a line break as a line feed" {
  pieces = [
    Piece { content: :text("\n"), look: Look {}, link: none },
    Piece { content: :line_break, look: Look {}, link: none },
  ]

  expect read_as(pieces, "\\n\n", Terminal {})
  expect not read_as(pieces, each("\n\n", `\n\n`), Terminal {})
}
