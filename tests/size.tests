// Rendering should take time in proportion to the document and its output. Each of these runs out
// of time if every span costs as much as something large that's around it.
//
// The tests of long links set a limit in time. The usual one is in steps, which count every byte
// when two copies of a Frozen are compared, though the program skips them.
import termstyle { Role, Sheet, Span, Style, Terminal, Theme }

const theme = Theme { roles: [Role { name: "strong", style: Style { weight: :bold } }] }

const count = 100_000

fn many(span: Span) -> List<Span> { List.filled(count, span) }

test "a long link can have a label in many pieces" {
  set_time_limit(30s)
  url = "u".repeat(8_000_000)
  expect Sheet.new(theme, Terminal { links: true }).render([:link(url, many(:text("x")))])
    == "\u{1b}]8;;{url}\u{1b}\\{"x".repeat(count)}\u{1b}]8;;\u{1b}\\"
}

test "no kind of span is slower inside a long link, or after one with the same URL" {
  set_time_limit(30s)
  terminal = Terminal { bold: true, links: each(true, false) }
  url = "u".repeat(16_000_000)
  piece: Span =
    each(:text("x"), :line_break, :role("strong", [:text("x")]), :link("", [:text("x")]))

  output = Sheet.new(theme, terminal).render([:link(url, [:text("a")]), :link(url, many(piece))])
  expect output.count(if piece is :line_break { "\n" } else { "x" }) == count
}

test "a link isn't slower after a long text" {
  spans: List<Span> = [:text("t".repeat(16_000_000))] + many(:link("u", [:text("x")]))
  expect Sheet.new(theme, Terminal {}).render(spans).count("x <u>") == count
}
