test "the report keeps its meanings in a pipe" {
  expect Sheet.new(theme, Terminal {}).render(report()).lines() == [
    "Building 'src/'",
    "[success: compiled 12 files]",
    `[warning: skipped '\x1b[2J.txt', which is empty]`,
    "!can't read 'src/main.c'!",
    "see the manual <https://example.com/e7>",
  ]
}

test "the report and the table fit a narrow pipe" {
  sheet = Sheet.new(theme, Terminal {})
  expect sheet.wrap(report(), width)[2..] == [
    `[warning: skipped '\x1b[2J.txt',]`,
    "[warning: which is empty]",
    "!can't read 'src/main.c'!",
    "see the manual",
    "<https://example.com/e7>",
  ]

  expect sheet.table(listing(), width, [:left, :right]) == [
    "File      Lines  Result",
    "'util.c'      7  [success: built]",
    "                 [success: with]",
    "                 [success: no]",
    "                 [success: errors]",
    "'日本.c'    120  !failed!",
    "total       127",
  ]
}

test "the report can be shortened to one line" {
  expect Sheet.new(theme, Terminal {}).shorten(report(), width)
    == "Building 'src/' [success: compil…]"
}
