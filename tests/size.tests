// Rendering should take time in proportion to the document and its output. Each of these runs out
// of time if every span costs as much as something large that's around it.
import termstyle { Role, Sheet, Span, Style, Terminal, Theme }

const theme = Theme { roles: [Role { name: "strong", style: Style { weight: :bold } }] }

const count = 100_000

fn many(span: Span) -> List<Span> { List.filled(count, span) }

test "no kind of span is slower inside a long link, or after one with the same URL" {
  terminal = Terminal { bold: true, links: each(true, false) }
  url = "u".repeat(16_000_000)
  piece: Span =
    each(:text("x"), :line_break, :role("strong", [:text("x")]), :link("", [:text("x")]))

  output = Sheet.new(theme, terminal).render([:link(url, [:text("a")]), :link(url, many(piece))])
  expect output.count(if piece is :line_break { "\n" } else { "x" }) == count
}

test "a link isn't slower after a long text" {
  spans: List<Span> = [:text("t".repeat(16_000_000))] + many(:link("u", [:text("x")]))
  expect Sheet.new(theme, Terminal {}).render(spans).count("x <u>") == count
}
