test "emphasis that the terminal lacks is replaced by the nearest that it has" {
  italic = Style { italic: true }
  bold = Style { weight: :bold }
  underline = Style { underline: true }
  dim = Style { weight: :dim }
  normal = Style { weight: :normal }
  expect nearest_style(italic, Terminal { italic: true, underline: true }) == italic
  expect nearest_style(italic, Terminal { bold: true, underline: true }) == underline
  expect nearest_style(italic, Terminal { bold: true }) == bold
  expect nearest_style(bold, Terminal { underline: true }) == Style { ..normal, underline: true }
  expect nearest_style(underline, Terminal { bold: true }) == bold
  expect nearest_style(Style { strikethrough: true }, Terminal { dim: true }) == dim
  expect nearest_style(dim, Terminal { bold: true, underline: true }) == normal
  expect nearest_style(bold, Terminal {}) == normal
}

test "colors are dropped where there are none, and the emphasis stays" {
  wanted = Style { foreground: :palette(1), background: :rgb(0xffffff), weight: :bold }
  expect nearest_style(wanted, Terminal { bold: true }) == Style { weight: :bold }
}

test "a very dark color doesn't become black on black" {
  wanted = Style { foreground: :rgb(0x303030) }
  expect nearest_style(wanted, Terminal { colors: :ansi16 }) == Style { foreground: :palette(8) }

  on_paper = Terminal { colors: :ansi16, foreground: 0x000000, background: 0xffffff }
  expect nearest_style(wanted, on_paper) == Style { foreground: :palette(0) }
}

test "text that would match its own background gets another color" {
  terminal = Terminal { colors: :ansi16 }
  expect nearest_style(Style { background: :palette(7) }, terminal)
    == Style { foreground: :palette(8), background: :palette(7) }
}

test "a palette in which nothing can be read isn't used" {
  terminal = Terminal { colors: :ansi16, named_colors: [0x000000; 16] }
  expect nearest_style(Style { foreground: :palette(1) }, terminal) == Style {}
}

test "bold isn't given up for a strikethrough that the terminal lacks" {
  expect nearest_style(
    Style { weight: :bold, strikethrough: true },
    Terminal { bold: true, dim: true },
  ) == Style { weight: :bold }
}

test "a color that can only be read without dim is kept" {
  terminal = Terminal { colors: :ansi16, dim: true, named_colors: [0x333333; 16] }
  expect nearest_style(Style { foreground: :palette(1), weight: :dim }, terminal)
    == Style { foreground: :palette(1), weight: :normal }
  expect nearest_style(Style { foreground: :palette(1), strikethrough: true }, terminal)
    == Style { foreground: :palette(1) }
}
