test "emphasis that the terminal lacks is replaced by the nearest that it has" {
  italic = Style { italic: true }
  bold = Style { weight: :bold }
  underline = Style { underline: true }
  dim = Style { weight: :dim }
  expect nearest_style(italic, Terminal { italic: true, underline: true }) == italic
  expect nearest_style(italic, Terminal { bold: true, underline: true }) == underline
  expect nearest_style(italic, Terminal { bold: true }) == bold
  expect nearest_style(bold, Terminal { underline: true }) == underline
  expect nearest_style(underline, Terminal { bold: true }) == bold
  expect nearest_style(Style { strikethrough: true }, Terminal { dim: true }) == dim
  expect nearest_style(dim, Terminal { bold: true, underline: true }) == Style {}
  expect nearest_style(bold, Terminal {}) == Style {}
}

test "colors are dropped where there are none, and the emphasis stays" {
  wanted = Style { foreground: :palette(1), background: :rgb(0xffffff), weight: :bold }
  expect nearest_style(wanted, Terminal { bold: true }) == Style { weight: :bold }
}

test "a very dark color doesn't become black on black" {
  wanted = Style { foreground: :rgb(0x303030) }
  expect nearest_style(wanted, Terminal { colors: :ansi16 }) == Style { foreground: :palette(8) }

  on_paper = Terminal { colors: :ansi16, foreground: 0x000000, background: 0xffffff }
  expect nearest_style(wanted, on_paper) == Style { foreground: :palette(0) }
}

test "text that would match its own background gets another color" {
  terminal = Terminal { colors: :ansi16 }
  expect nearest_style(Style { background: :palette(7) }, terminal)
    == Style { foreground: :palette(8), background: :palette(7) }
}

test "a palette in which nothing can be read isn't used" {
  terminal = Terminal { colors: :ansi16, named_colors: [0x000000; 16] }
  expect nearest_style(Style { foreground: :palette(1) }, terminal) == Style {}
}
