import termstyle { RoleError, Span, Terminal, TooNarrow }
import ./helpers/example { path, pipe, sheet_for, skipped, true_color, warning }

fn shortened(text: Str, width: Int) -> Text { true_color().shorten([:text(text)], width) }

test "the ellipsis has the look of the first character that it replaces" {
  (amber, cyan, reset) = ("\u{1b}[38;2;255;175;0m", "\u{1b}[36m", "\u{1b}[0m")
  sheet = true_color()
  expect sheet.shorten([skipped()], 26) == "{amber}skipped {cyan}my notes.txt{amber} today{reset}"
  expect sheet.shorten([skipped()], 25) == "{amber}skipped {cyan}my notes.txt{amber} tod…{reset}"
  expect sheet.shorten([skipped()], 9) == "{amber}skipped {cyan}…{reset}"
  expect sheet.shorten([skipped()], 8) == "{amber}skipped…{reset}"
}

test "a wide character is kept whole or not at all, and nothing is padded" {
  expect shortened("日本語です", 10) == "日本語です"
  expect shortened("日本語です", 7) == "日本語…"
  expect shortened("日本語です", 6) == "日本…"
  expect shortened("日本語です", each(1, 2)) == "…"
}

test "an accent stays with its letter, and an escape isn't cut" {
  text = "e\u{301}\u{1b}xyz"
  expect shortened(text, 8) == "e\u{301}\\x1bxyz"
  expect shortened(text, 6) == "e\u{301}\\x1b…"
  expect shortened(text, 5) == "e\u{301}…"
}

test "each line break is a space" {
  spans: List<Span> = [:text("one"), :line_break, :line_break, :text("two")]
  expect true_color().shorten(spans, 8) == "one  two"
  expect true_color().shorten(spans, 7) == "one  t…"
  expect pipe().shorten([warning([:line_break])], 80) == "[warning:  ]"
  expect pipe().shorten([:link("a b", [:text("a"), :line_break, :text("b")])], 3) == "a b"
}

test "spaces at the end aren't dropped without an ellipsis" {
  expect shortened("ab ", 3) == "ab "
  expect shortened("ab ", 2) == "a…"
}

test "a cut link leads to its whole address, and a shown address is cut like text" {
  spans: List<Span> = [:text("see "), :link("https://x.io/a", [:text("the help")])]
  (open, close) = ("\u{1b}]8;;https://x.io/a\u{1b}\\", "\u{1b}]8;;\u{1b}\\")
  linking = sheet_for(Terminal { ..Terminal.of(:true_color), links: true })
  expect linking.shorten(spans, 8) == "see {open}the…{close}"
  expect linking.shorten(spans, 5) == "see {open}…{close}"
  expect linking.shorten(spans, 4) == "see…"
  expect true_color().shorten(spans, 20) == "see the help <https…"
}

test "too little width fails with the least that would do" {
  expect shortened("abc", 1) == "…"
  expect shortened("abc", each(0, Int.min_value())) fails TooNarrow { needed: 1 }
  expect true_color().shorten([], each(0, Int.max_value())) == ""
  expect true_color().shorten([], -1) fails TooNarrow { needed: 0 }
  expect shortened("\u{200b}", 0) == "\u{200b}"
  expect shortened("\u{200b}", -1) fails TooNarrow { needed: 0 }
}

test "an unknown role fails though it's cut off, and before a lack of width" {
  spans: List<Span> = [:text("abcdef"), :role("nope", [])]
  expect true_color().shorten(spans, each(3, 0)) fails RoleError.unknown("nope")
}

test "the ellipsis is inside the markers of the first character that it replaces" {
  expect pipe().shorten([skipped()], 39) == "[warning: skipped 'my notes.txt' today]"
  expect pipe().shorten([skipped()], 38) == "[warning: skipped 'my notes.txt' tod…]"
  expect pipe().shorten([skipped()], 34) == "[warning: skipped 'my notes.txt'…]"
  expect pipe().shorten([skipped()], 33) == "[warning: skipped 'my notes.tx…']"
  expect pipe().shorten([skipped()], 30) == "[warning: skipped 'my notes…']"
  expect pipe().shorten([skipped()], 22) == "[warning: skipped '…']"
  expect pipe().shorten([skipped()], each(21, 20, 19)) == "[warning: skipped…]"
  expect pipe().shorten([skipped()], 12) == "[warning: …]"
  expect pipe().shorten([skipped()], 11) fails TooNarrow { needed: 12 }
}

test "markers that are cut off need no room" {
  expect pipe().shorten([:text("a"), warning([:text("b")])], each(1, 11)) == "…"
}

test "a marked role with no content is a character that can be kept or replaced" {
  expect pipe().shorten([path(""), :text("ab")], 3) == "''…"
  expect pipe().shorten([path(""), path("")], 3) == "'…'"
  expect pipe().shorten([path("")], 2) == "''"
  expect pipe().shorten([path("")], 1) fails TooNarrow { needed: 2 }
}

test "a terminal that only knows ASCII gets three dots" {
  sheet = sheet_for(Terminal { ascii_only: true })
  expect sheet.shorten([:text("abcdef")], 5) == "ab..."
  expect sheet.shorten([:text("a…bcde")], 12) == `a\u{2026}...`
  expect sheet.shorten([:text("a…bcde")], 11) == "a..."
  expect sheet.shorten([:text("abcdef")], 2) fails TooNarrow { needed: 3 }
  expect sheet.shorten([:text("ab")], 1) fails TooNarrow { needed: 2 }
}
