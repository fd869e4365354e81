import termstyle { RoleError, Span, Terminal, TooNarrow }
import ./helpers/example { path, pipe, sheet_for, skipped, true_color, warning }

fn wrapped(text: Str, width: Int) -> List<Text> { pipe().wrap([:text(text)], width) }

test "each line sets its own style, and ends in the default" {
  amber = "\u{1b}[38;2;255;175;0m"
  expect true_color().wrap([skipped()], 24)
    == ["{amber}skipped \u{1b}[36mmy notes.txt\u{1b}[0m", "{amber}today\u{1b}[0m"]
}

test "each line has its own markers, which count toward the width" {
  expect pipe().wrap([skipped()], 24)
    == ["[warning: skipped 'my']", "[warning: 'notes.txt']", "[warning: today]"]
  expect pipe().wrap([skipped()], 13) fails TooNarrow { needed: 14 }
  expect pipe().wrap([skipped()], 14) succeeds
}

test "only the spaces at a wrap are dropped" {
  expect pipe().wrap([:text("  ab   cdefghi "), :line_break, :line_break, :text("j ")], 5)
    == ["  ab", "cdefg", "hi ", "", "j "]
  expect wrapped("abcde  ", 5) == ["abcde"]
  expect pipe().wrap([:text("abcde  "), :line_break, :text(" f")], 5) == ["abcde", " f"]
}

test "spaces that begin a line are kept, even if they don't fit on it" {
  expect wrapped("       a", 3) == ["   ", "   ", " a"]
  expect wrapped(" abcd", 3) == [" ab", "cd"]
  expect pipe().wrap([path(" abc")], 4) == ["' a'", "'bc'"]
}

test "only a plain space is a place to wrap" {
  space = each("\u{a0}", " \u{301}")
  expect wrapped("a{space}bc", 3) == ["a{space}b", "c"]
  expect pipe().wrap([:text("a"), path("bc")], 4) == ["a'b'", "'c'"]
}

test "a character is never broken" {
  text = "日本語 e\u{301}\u{1b}x"
  expect wrapped(text, 5) == ["日本", "語", "e\u{301}\\x1b", "x"]
  expect wrapped(text, 3) fails TooNarrow { needed: 4 }
  expect wrapped("🇯🇵🇫🇷👩\u{200d}👧", 3) == ["🇯🇵", "🇫🇷", "👩\u{200d}👧"]
}

test "an escape is one character, and text that only looks like one isn't" {
  expect wrapped("\r\n", 3) == [`\r`, `\n`]
  expect wrapped(`\x1b`, 3) == [`\x1`, "b"]
  expect sheet_for(Terminal { ascii_only: true }).wrap([:text("e\u{301}")], 8) == ["e", `\u{0301}`]
}

test "markers are only on the lines that show some of their content" {
  expect pipe().wrap([warning([:text("a"), :line_break, :line_break, :text("b")])], 80)
    == ["[warning: a]", "", "[warning: b]"]
  expect pipe().wrap([path("ab "), :text("cd")], 4) == ["'ab'", "cd"]
  expect pipe().wrap([:text("ab "), path(" "), :text(" cd")], 4) == ["ab", "cd"]
  expect pipe().wrap([:text("a"), warning([:line_break]), :text("b")], 1) == ["a", "b"]
}

test "a marked role with no content is a character of no width" {
  expect pipe().wrap([:text("a "), path(""), :text(" b")], 2) == ["a", "''", "b"]
  expect pipe().wrap([warning([path(""), path("")])], 13) == ["[warning: '']", "[warning: '']"]
  expect pipe().wrap([warning([])], 10) fails TooNarrow { needed: 11 }
}

test "a broken link leads to its whole address from every line" {
  spans: List<Span> = [:text("see "), :link("https://x.io/a", [:text("the help")])]
  (open, close) = ("\u{1b}]8;;https://x.io/a\u{1b}\\", "\u{1b}]8;;\u{1b}\\")
  expect sheet_for(Terminal { links: true }).wrap(spans, 8)
    == ["see {open}the{close}", "{open}help{close}"]
  expect pipe().wrap(spans, 16) == ["see the help", "<https://x.io/a>"]
}

test "a broken URL that is its own label isn't repeated" {
  expect pipe().wrap([:link("a.test", [:text("a.test")])], 4) == ["a.te", "st"]
}

test "an empty document is one empty line" {
  expect pipe().wrap([], each(0, 1, Int.max_value())) == [""]
  expect pipe().wrap([], each(-1, Int.min_value())) fails TooNarrow { needed: 0 }
}

test "an unknown role is reported before a lack of width" {
  expect pipe().wrap([:text("a"), :role("nope", [])], 0) fails RoleError.unknown("nope")
}

test "a lack of width says what's needed" {
  expect "{TooNarrow { needed: 14 }}" == "this needs a width of at least 14"
}
