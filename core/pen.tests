const terminal = Terminal { colors: :ansi16, bold: true }
const red = Look { foreground: :palette(1) }

test "pieces in the same look share a sequence, and the output ends in the default" {
  var pen = Pen.new(terminal)
  pen.print("a", red, none)
  pen.print("b", red, none)
  pen.print("c", Look { ..red, weight: :bold }, none)
  expect pen.finish() == "\u{1b}[31mab\u{1b}[1mc\u{1b}[0m"
}

test "a look with no text is never sent" {
  var pen = Pen.new(terminal)
  pen.print("a", Look {}, none)
  pen.print("", red, none)
  pen.print("b", Look {}, none)
  expect pen.finish() == "ab"
}

test "a background is lifted for a line break" {
  var pen = Pen.new(terminal)
  on_white = Look { ..red, background: :palette(7) }
  pen.print("a", on_white, none)
  pen.break_line(on_white, none)
  pen.print("b", on_white, none)
  expect pen.finish() == "\u{1b}[31;47ma\u{1b}[49m\n\u{1b}[47mb\u{1b}[0m"
}
