import termstyle { Role, RoleError, Sheet, Span, Terminal, Theme, TooNarrow }
import unicode
import ./helpers/example { path, pipe, sheet_for, skipped, true_color, warning }

test "markers count where they're shown" {
  expect true_color().measure([skipped()]) == 26
  expect pipe().measure([skipped()]) == 39
  expect pipe().measure([path("a"), path("b")]) == 6
}

test "the widest line counts, with the markers that it would have" {
  expect pipe().measure([]) == 0
  expect pipe().measure([warning([:text("a"), :line_break, :text("bcd"), :line_break])]) == 14
  expect pipe().measure([warning([:line_break]), :text("ab")]) == 2
  expect pipe().measure([warning([path("")])]) == 13
}

test "wide characters and emoji take two columns, and accents none" {
  expect pipe().measure([:text(each("日", "🇯🇵", "👩\u{200d}👧", "👍🏽", "❤\u{fe0f}"))]) == 2
  expect pipe().measure([:text("👩🏽\u{200d}❤\u{fe0f}\u{200d}💋\u{200d}👨🏻")]) == 2
  expect pipe().measure([:text("e\u{301}")]) == 1
}

fn joined_women(count: Size) -> Span { :text(List.filled(count, "\u{1f469}").join("\u{200d}")) }

test "each emoji that's joined after the fourth takes two more columns, and can't be broken off" {
  expect [4, 5, 6].map(count => pipe().measure([joined_women(count)])) == [2, 4, 6]
  expect pipe().wrap([joined_women(5)], 3) fails TooNarrow { needed: 4 }
}

test "an Arabic verse sign takes a column, and stays with its digit" {
  verses: List<Span> = [:text("\u{6dd}1 \u{6dd}2 \u{6dd}3")]
  expect pipe().measure(verses) == 8
  expect pipe().wrap(verses, 5) == ["\u{6dd}1 \u{6dd}2", "\u{6dd}3"]
  expect pipe().wrap(verses, 1) fails TooNarrow { needed: 2 }
  expect pipe().shorten(verses, 5) == "\u{6dd}1 …"
  expect pipe().table([[verses, [:text("x")]]], 8) == ["\u{6dd}1 \u{6dd}2  x", "\u{6dd}3"]
}

// Whether Unicode says that it's drawn on the character before it, or isn't drawn at all.
fn needs_no_column(c: Char) -> Bool {
  is_joining_jamo = Int(c) is 0x1160..=0x11ff | 0xd7b0..=0xd7ff

  // These lay out annotations and hieroglyphs.
  is_layout_control = Int(c) is 0xfff9..=0xfffb | 0x13430..=0x1343f
  unicode.category(c) is :nonspacing_mark | :enclosing_mark
    or unicode.is_default_ignorable(c)
    or is_joining_jamo
    or is_layout_control
}

test "every visible character in Unicode takes a column" {
  set_time_limit(120s)
  sheet = pipe()
  for code in 0..=0x10ffff {
    c = Char.of(u32(code)) else continue
    if not needs_no_column(c) {
      expect (code, sheet.measure([:text("{c}")]) > 0) == (code, true)
    }
  }
}

test "a sign that's put before a number adds one column to whatever it joins" {
  sign = each(
    "\u{600}\u{601}\u{602}\u{603}\u{604}\u{605}\u{6dd}\u{70f}\u{890}\u{891}\u{8e2}\u{110bd}\u{110cd}".char_list()
  )
  sheet = pipe()
  for next in [
    "",
    "1",
    "١",
    " ",
    "日",
    "e\u{301}",
    "1\u{fe0f}\u{20e3}",
    "👩\u{200d}👧",
    "\n",
    "{sign}1",
  ] {
    expect sheet.measure([:text("{sign}{next}")]) == 1 + sheet.measure([:text(next)])
  }
}

test "characters aren't joined across pieces of text" {
  expect pipe().measure([:text("👩\u{200d}"), :text("👧")]) == 4
}

test "an escape is as wide as it's spelled" {
  expect pipe().measure([:text("\u{1b}\r\n")]) == 8
  expect sheet_for(Terminal { ascii_only: true }).measure([:text("e\u{301}")]) == 9
}

test "a marker is measured like text" {
  roles: List<Role> = [Role { name: "a", marker: :around("「", "\t") }, Role { name: "b" }]
  theme = Theme { roles, distinct: [["a", "b"]] }
  expect Sheet.new(theme, Terminal {}).measure([:role("a", [])]) == 4
  expect Sheet.new(theme, Terminal { ascii_only: true }).measure([:role("a", [])]) == 10
}

test "an address counts where it's shown" {
  expect pipe().measure([:link("a b", [:text("x")])]) == "x <a%20b>".size
  expect sheet_for(Terminal { links: true }).measure([:link("a b", [:text("x")])]) == 1
}

test "measuring fails for an unknown role" {
  expect pipe().measure([warning([:role("nope", [])])]) fails RoleError.unknown("nope")
}
