test "the report keeps its meanings in a pipe" {
  expect Sheet.new(theme, Terminal {}).render(report()).lines() == [
    "Building 'src/'",
    "[success: compiled 12 files]",
    `[warning: skipped '\x1b[2J.txt', which is empty]`,
    "!can't read 'src/main.c'!",
    "see the manual <https://example.com/e7>",
  ]
}
