// The documents that the slow models of wrapping, tables and shortening are tried on, with their
// theme and terminals.
import random
import termstyle { Role, Sheet, Span, Style, Terminal, Theme }

// None of these joins the one before it.
pub table Letter | typed: Str | shown: Str | width: Int {
  space          | " "        | " "        | 1
  plain          | "u"        | "u"        | 1
  accented       | "e\u{301}" | "e\u{301}" | 1
  accented_space | " \u{301}" | " \u{301}" | 1
  wide           | "日"       | "日"       | 2
  flag           | "🇯🇵"       | "🇯🇵"       | 2
  verse_number   | "\u{6dd}1" | "\u{6dd}1" | 2
  invisible      | "\u{200b}" | "\u{200b}" | 0
  line_feed      | "\n"       | `\n`       | 2
  escape         | "\u{1b}"   | `\x1b`     | 4
}

pub table Name | open: Str | close: Str | width: Int {
  a            | "[a: "    | "]"        | 5
  b            | "'"       | "'"        | 2
  c            | "「"      | " )"       | 4
  never_marked | "?"       | "?"        | 2
}

pub table Url | text: Str {
  empty       | ""
  short       | "u"
  long        | "a.test"
}

pub type Node = text(List<Letter>) | line_break | role(Name, List<Node>) | link(Url, List<Node>)

// On the last two, a and b compete for one look, so they have markers as well as styles.
pub const terminals = [
  Terminal {},
  Terminal { ..Terminal.of(:true_color), italic: true, links: true },
  Terminal { italic: true },
  Terminal { italic: true, strikethrough: true, links: true },
]

pub fn model_sheet(terminal: Terminal) -> Sheet {
  roles = Name.all.map(name => {
    style = match name {
      :a | :b => Style { foreground: termstyle.red, italic: true }
      :c => Style { background: termstyle.blue }
      :never_marked => Style { weight: :bold, strikethrough: true }
    }

    Role { name: name.name, style, marker: :around(name.open, name.close) }
  })

  Sheet.new(Theme { roles, distinct: [["a", "b", "c"]] }, terminal)
}

pub fn spans_of(nodes: [Node]) -> List<Span> {
  nodes.map(node => match node {
    :text(letters) => Span.text(letters.map(letter => letter.typed).join(""))
    :line_break => Span.line_break
    :role(name, content) => Span.role(name.name, spans_of(content))
    :link(url, content) => Span.link(url.text, spans_of(content))
  })
}

// Documents with more words in them than generated ones tend to have.
pub fn random_nodes(edit rng: random.Rng, depth: Int) -> List<Node> {
  letters = Letter.all[..] + [Letter.space, :space, :space, :space, :plain, :plain, :plain, :plain]
  List.filled_by(rng.below(4), _ => match rng.below(if depth > 0 { 10 } else { 6 }) {
    0 => Node.line_break
    1..=5 => Node.text(List.filled_by(rng.below(7), _ => letters[rng.below(letters.size)]))
    6..=8 => Node.role(Name.all[rng.below(4)], random_nodes(edit rng, depth - 1))
    else => Node.link(Url.all[rng.below(3)], random_nodes(edit rng, depth - 1))
  })
}
