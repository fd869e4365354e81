// Measuring, wrapping, tables and shortening should take time in proportion to their input and
// output. Each of these runs out of time if it takes the product of two of its sizes.
import termstyle { Role, Sheet, Span, Terminal, Theme, TooNarrow }
import ./helpers/example { path, pipe, sheet_for, true_color }

const count = 100_000

fn nested(name: Str, take content: List<Span>) -> List<Span> {
  var spans = content
  for _ in 0..count { spans = [:role(name, take spans)] }
  spans
}

test "a long run of one character can be wrapped" {
  character = each("xx", "  ", "🇯🇵", "\n", "xx ")
  expect pipe().wrap([:text(character.repeat(count))], 2).size == count
}

test "a line doesn't pay for roles that it doesn't show" {
  expect true_color().wrap(nested("path", [:text("x".repeat(count))]), 1).size == count

  breaks = nested("path", List.filled(count, Span.line_break))
  expect pipe().wrap(breaks, 1).size == count + 1
}

test "measuring doesn't pay for the markers of each line" {
  lines = List.filled(count, Span.link("", [:text("x"), :line_break]))
  expect pipe().measure(nested("path", lines)) == 2 * count + 1
}

test "shortening doesn't go back over what it keeps" {
  character = each("x", " ", "🇯🇵", "\n", "\u{200b}")
  text = character.repeat(count)
  width = pipe().measure([:text(text)]) + 1
  expect pipe().shorten([:text(text + "yz")], width) == pipe().render([:text(text + "…")])
}

test "shortening pays for the markers around a character just once" {
  (spans, quotes) = (nested("path", List.filled(count, Span.line_break)), "'".repeat(count))
  expect pipe().shorten(spans, 3 * count - 1) == "{quotes}{" ".repeat(count - 2)}…{quotes}"
}

test "a long marker costs nothing until it's shown" {
  roles: List<Role> = [
    Role { name: "a", marker: :around("<".repeat(count), ">") },
    Role { name: "b" },
  ]
  sheet = Sheet.new(Theme { roles, distinct: [["a", "b"]] }, Terminal {})
  spans = List.filled(count, Span.link("u", [:role("a", [])]))
  expect sheet.measure(spans) == count * (count + "> <u>".size)
  expect sheet.wrap(spans, 80) fails TooNarrow { needed } and needed == count + 1
  expect sheet.shorten(spans, count + 2) == "{"<".repeat(count)}>…"
}

// The tests of links set a limit in time, for the reason in size.tests.
test "a line doesn't pay for a long link once for each piece" {
  set_time_limit(30s)
  spans: List<Span> = [:link("u".repeat(16_000_000), List.filled(count, path("x")))]
  expect sheet_for(Terminal { links: true }).wrap(spans, 2 * count).size == 2
  expect sheet_for(Terminal { links: true }).shorten(spans, 3 * count - 1).count("x") == count - 2
}

test "a line doesn't pay for each of the equal links around it" {
  set_time_limit(30s)
  var spans: List<Span> = [:text("x".repeat(2000))]
  for _ in 0..2000 {
    spans = [:link("u".repeat(100_000), [:role("path", take spans)])]
  }

  expect sheet_for(Terminal { links: true }).wrap(spans, 4001).size == 2000
  expect sheet_for(Terminal { links: true }).shorten(spans, 4001).count("'") == 4000
}

test "a table doesn't pay for missing cells, or for short ones beside a tall one" {
  cell: List<Span> = [:text("x")]
  wide = [List.filled(count, Span.line_break)] + List.filled(count, cell)
  rows = [wide] + List.filled(count, List.filled(1, cell))
  expect pipe().table(rows, 3 * count + 1).size == 2 * count + 1
}

test "many columns can shrink a long way" {
  cell: List<Span> = [:text("x         ")]
  expect pipe().table([List.filled(count, cell)], 3 * count - 2) == ["x" + "  x".repeat(count - 1)]
}
