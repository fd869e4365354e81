const terminal = Terminal { colors: :ansi16, bold: true, italic: true }

test "a style inherits what it leaves out, and can turn off what it doesn't want" {
  outer = Look { foreground: :palette(1), weight: :bold, italic: true }
  expect Style {}.inside(outer, terminal) == outer
  expect Style { foreground: :palette(2), italic: false }.inside(outer, terminal)
    == Look { foreground: :palette(2), weight: :bold }
}

test "a color isn't inherited if it would hide the text" {
  on_red = Look { background: :palette(1), weight: :bold }
  expect Style { foreground: :palette(1) }.inside(on_red, terminal)
    == Look { foreground: :palette(1), weight: :bold }
  expect Style { background: :palette(4) }.inside(Look { foreground: :palette(4) }, terminal)
    == Look { background: :palette(4) }
}

test "black text isn't legible on gray if bold would turn it gray" {
  look = Look { foreground: :palette(0), background: :palette(8) }
  expect not look.is_legible(terminal)
  expect look.is_legible(Terminal { ..terminal, bold_brightens: false })
}

test "dim is given up before an inherited color is" {
  outer = Look { background: :palette(8), weight: :dim }
  expect Style { foreground: :palette(249) }.inside(outer, Terminal { colors: :ansi256, dim: true })
    == Look { foreground: :palette(249), background: :palette(8) }
}
