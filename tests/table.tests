import termstyle { RoleError, Span, Terminal, TooNarrow }
import ./helpers/example { path, pipe, sheet_for, true_color }

fn row(texts: [Str]) -> List<List<Span>> { texts.map(text => [Span.text(text)]) }

fn listing() -> List<List<List<Span>>> {
  [
    [[path("a.c")], [:text("7")], [:text("built without errors")]],
    [[path("日本.c")], [:text("120")], [:text("ok")]],
    [[:text("total")], [:text("127")]],
  ]
}

test "cells are wrapped to their columns, and aligned" {
  expect pipe().table(listing(), 28, [:left, :right]) == [
    "'a.c'       7  built without",
    "               errors",
    "'日本.c'  120  ok",
    "total     127",
  ]
}

test "a table that can't fit says what it needs" {
  expect pipe().table(listing(), each(9, Int.min_value())) fails TooNarrow { needed: 10 }
  expect pipe().table(listing(), each(10, Int.max_value())) succeeds
}

test "padding has no style" {
  expect true_color().table(listing(), 28, [:left, :right]) == [
    "\u{1b}[36ma.c\u{1b}[0m       7  built without",
    "             errors",
    "\u{1b}[36m日本.c\u{1b}[0m  120  ok",
    "total   127",
  ]
}

test "a gap has no link" {
  link: Span = :link("u", [:text("x")])
  shown = "\u{1b}]8;;u\u{1b}\\x\u{1b}]8;;\u{1b}\\"
  expect sheet_for(Terminal { links: true }).table([[[link], [link]]], 9) == ["{shown}  {shown}"]
}

test "the rightmost of the widest columns narrows" {
  expect pipe().table([row(["aa bb", "cc dd"])], 11) == ["aa bb  cc", "       dd"]
}

test "each of a cell's lines is aligned, and its column keeps its width" {
  expect pipe().table([row(["aaa b", "c"])], 7, [:right, :right, :right]) == [" aaa  c", "   b"]
}

test "a line may end in a cell's own spaces, but not in padding" {
  expect pipe().table([row(["a ", ""]), row(["bcd", "e"])], 9, [:left, :right]) == ["a ", "bcd  e"]
}

test "an empty column keeps its gaps" {
  expect pipe().table([row(["", "a", "", "b", ""])], 10) == ["  a    b"]
  expect pipe().table([row(["", "a", "", "b", ""])], 9) fails TooNarrow { needed: 10 }
}

test "no rows give no lines, and an empty row gives one" {
  expect pipe().table([], each(-1, 0, 80)).is_empty()
  expect pipe().table([[]], 0) == [""]
  expect pipe().table([[]], -1) fails TooNarrow { needed: 0 }
  expect pipe().table([row([]), row(["a", "b"])], 4) == ["", "a  b"]
}

test "the first unknown role is reported before a lack of width" {
  rows: List<List<List<Span>>> = [[[:text("a")], [:role("x", [])]], [[:role("y", [])]]]
  expect pipe().table(rows, 0) fails RoleError.unknown("x")
}
