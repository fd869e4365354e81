import termstyle { Role, Sheet, Span, Style, Terminal, Theme }
import ./helpers/samples { with_carets }

const theme = Theme { roles: [Role { name: "strong", style: Style { weight: :bold } }] }

// Renders with `«url»` in place of each OSC 8 sequence.
fn linked(spans: [Span]) -> Text {
  output = Sheet.new(theme, Terminal { bold: true, links: true }).render(spans)
  with_carets(output.replace("\u{1b}]8;;", "«").replace("\u{1b}\\", "»"))
}

fn unlinked(spans: [Span]) -> Text { Sheet.new(theme, Terminal {}).render(spans) }

test "a link is an escape sequence where it can be, and text elsewhere" {
  spans: List<Span> = [:link("https://a.test", [:text("help")]), :text(".")]
  expect linked(spans) == "«https://a.test»help«»."
  expect unlinked(spans) == "help <https://a.test>."
}

test "a link stays open across changes of style, and is closed at the end" {
  expect linked([:link("u", [:text("a"), :role("strong", [:text("b")])])]) == "«u»a^[1mb^[0m«»"
}

test "the innermost link wins, and the outer one resumes" {
  spans: List<Span> = [:link("u", [:text("a"), :link("v", [:text("b")]), :text("c")])]
  expect linked(spans) == "«u»a«v»b«u»c«»"
  expect unlinked(spans) == "ab <v>c <u>"
}

test "a URL that is its own label isn't repeated" {
  expect unlinked([:link("a.test", [:role("strong", [:text("a")]), :text(".test")])]) == "a.test"
  expect unlinked([:link("a.test/x", [:text("a.test")])]) == "a.test <a.test/x>"
}

test "a link without a label shows its URL, and one without a URL is just its label" {
  expect linked([:link("u", [:text("")])]) == "«u»u«»"
  expect unlinked([:link("u", [])]) == "u"
  expect linked([:link("", [:text("a")])]) == "a"
  expect unlinked([:link("", [:text("a")])]) == "a"
}

test "a URL can't end its escape sequence or its brackets" {
  spans: List<Span> = [:link("a%20b c\u{7}\u{1b}\\\u{9c}>é", [:text("x")])]
  expect linked(spans) == `«a%20b%20c%07%1B\%C2%9C%3E%C3%A9»x«»`
  expect unlinked(spans) == `x <a%20b%20c%07%1B\%C2%9C%3E%C3%A9>`
  expect unlinked([:link("a<b", [:text("x")])]) == "x <a%3Cb>"
}
