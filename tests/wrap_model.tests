// A slow model of measuring, wrapping and cutting a line short, written from the rules alone. It
// takes each character's look and link from ordinary rendering, and the strict screen reads each
// line by itself.
import random
import termstyle { Role, Sheet, Span, Style, Terminal, Theme, TooNarrow }
import ./screen { Cell, display, text_of }

// None of these joins the one before it.
pub table Letter | typed: Str | shown: Str | width: Int {
  space          | " "        | " "        | 1
  plain          | "u"        | "u"        | 1
  accented       | "e\u{301}" | "e\u{301}" | 1
  accented_space | " \u{301}" | " \u{301}" | 1
  wide           | "日"       | "日"       | 2
  flag           | "🇯🇵"       | "🇯🇵"       | 2
  verse_number   | "\u{6dd}1" | "\u{6dd}1" | 2
  invisible      | "\u{200b}" | "\u{200b}" | 0
  line_feed      | "\n"       | `\n`       | 2
  escape         | "\u{1b}"   | `\x1b`     | 4
}

pub table Name | open: Str | close: Str | width: Int {
  a            | "[a: "    | "]"        | 5
  b            | "'"       | "'"        | 2
  c            | "「"      | " )"       | 4
  never_marked | "?"       | "?"        | 2
}

pub table Url | text: Str {
  empty       | ""
  short       | "u"
  long        | "a.test"
}

pub type Node = text(List<Letter>) | line_break | role(Name, List<Node>) | link(Url, List<Node>)

// On the last two, a and b compete for one look, so they have markers as well as styles.
pub const terminals = [
  Terminal {},
  Terminal { ..Terminal.of(:true_color), italic: true, links: true },
  Terminal { italic: true },
  Terminal { italic: true, strikethrough: true, links: true },
]

pub fn sheet_for(terminal: Terminal) -> Sheet {
  roles = Name.all.map(name => {
    style = match name {
      :a | :b => Style { foreground: termstyle.red, italic: true }
      :c => Style { background: termstyle.blue }
      :never_marked => Style { weight: :bold, strikethrough: true }
    }

    Role { name: name.name, style, marker: :around(name.open, name.close) }
  })

  Sheet.new(Theme { roles, distinct: [["a", "b", "c"]] }, terminal)
}

pub fn spans_of(nodes: [Node]) -> List<Span> {
  nodes.map(node => match node {
    :text(letters) => Span.text(letters.map(letter => letter.typed).join(""))
    :line_break => Span.line_break
    :role(name, content) => Span.role(name.name, spans_of(content))
    :link(url, content) => Span.link(url.text, spans_of(content))
  })
}

// Documents with more words in them than generated ones tend to have.
pub fn random_nodes(edit rng: random.Rng, depth: Int) -> List<Node> {
  letters = Letter.all[..] + [Letter.space, :space, :space, :space, :plain, :plain, :plain, :plain]
  List.filled_by(rng.below(4), _ => match rng.below(if depth > 0 { 10 } else { 6 }) {
    0 => Node.line_break
    1..=5 => Node.text(List.filled_by(rng.below(7), _ => letters[rng.below(letters.size)]))
    6..=8 => Node.role(Name.all[rng.below(4)], random_nodes(edit rng, depth - 1))
    else => Node.link(Url.all[rng.below(3)], random_nodes(edit rng, depth - 1))
  })
}

type Kind = character | line_break | open | close
data Token { kind: Kind, shown: Text, width: Int = 0, cells: List<Cell> = [] }

fn ascii(text: Str) -> List<Token> {
  text.char_list().map(c => Token { kind: :character, shown: "{c}", width: 1 })
}

fn tokens_of(nodes: [Node], sheet: Sheet, terminal: Terminal) -> List<Token> {
  nodes.flat_map(node => match node {
    :text(letters) =>
      letters.map(it => Token { kind: :character, shown: it.shown, width: it.width })
    :line_break => [Token { kind: :line_break, shown: "\n" }]
    :role(name, content) => {
      var inner = tokens_of(content, sheet, terminal)
      if sheet.render([:role(name.name, [])]).is_empty() { return inner }
      if inner.is_empty() { inner.push(Token { kind: :character, shown: "" }) }
      [Token { kind: :open, shown: name.open, width: name.width }]
        + inner
        + [Token { kind: :close, shown: name.close }]
    }
    :link(url, content) => {
      label = tokens_of(content, sheet, terminal)
      if label.is_empty() { return ascii(url.text) }
      is_own_label = label.map(token => token.shown).join("") == url.text
      if url == :empty or terminal.links or is_own_label { return label }
      label + ascii(" <{url.text}>")
    }
  })
}

// A character's token, and the opening tokens of the roles around it.
data Character { at: Size, roles: List<Size> }

pub type Model { tokens: List<Token>, paragraphs: List<List<Character>>, closing: Map<Size, Size> }
pub data Line { cells: List<Cell>, width: Int }

pub fn Model.new(nodes: [Node], sheet: Sheet, terminal: Terminal) -> Model {
  var tokens = tokens_of(nodes, sheet, terminal), used = 0
  rendered = display(sheet.render(spans_of(nodes)), terminal)
  expect text_of(rendered) == tokens.map(token => token.shown).join("")
  for edit token in tokens {
    token.cells = copy rendered[used..used + token.shown.char_count()]
    used += token.cells.size
  }

  var paragraphs: List<List<Character>> = [[]], roles = List<Size>(), closing = Map<Size, Size>()
  for at, token in tokens {
    match token.kind {
      :character => paragraphs[paragraphs.size - 1].push(Character { at, roles })
      :line_break => paragraphs.push([])
      :open => roles.push(at)
      :close => closing[roles.remove(roles.size - 1)] = at
    }
  }

  Model { tokens, paragraphs, closing }
}

fn Model.line(self, characters: [Character]) -> Line {
  shown = characters.flat_map(it => [it.at] + it.roles + it.roles.map(role => @closing[role]))
  tokens = Set.of(shown).keys().sorted().map(at => @tokens[at])
  Line { cells: tokens.flat_map(token => token.cells), width: tokens.sum(token => token.width) }
}

pub fn Model.measure(self) -> Int { @paragraphs.map(it => @line(it).width).max() else 0 }

pub fn Model.needed(self) -> Int {
  @paragraphs.flat_map(paragraph => paragraph.map(it => @line([it]).width)).max() else 0
}

pub fn Model.wrap(self, width: Int) -> List<Line> {
  @paragraphs.flat_map(paragraph => @wrap_line(paragraph, width))
}

fn Model.wrap_line(self, characters: [Character], width: Int) -> List<Line> {
  if @line(characters).width <= width { return [@line(characters)] }

  spaces = characters.map(it => @tokens[it.at].shown == " ")
  var last_fit = 0, last_run: Int? = none
  for size in 1..characters.size {
    if @line(characters[..size]).width > width { break }
    last_fit = size
    if spaces[size] and not spaces[size - 1] { last_run = size }
  }

  end = last_run else last_fit
  var next = end
  while last_run is not none and spaces.get(next) == true { next += 1 }

  if next == characters.size { return [@line(characters[..end])] }
  [@line(characters[..end])] + @wrap_line(characters[next..], width)
}

// The first line with an ellipsis in place of each character in turn, and nothing after that.
pub fn Model.cuts(self) -> List<Line> {
  characters = @paragraphs[0]
  List.filled_by(characters.size, kept => {
    at = characters[kept].at

    // A role with no content has its look only in its marker.
    cell = @tokens[at].cells.first() else @tokens[at - 1].cells[0]
    var changed = self
    changed.tokens[at] = Token {
      kind: :character,
      shown: "…",
      width: 1,
      cells: [Cell { ..cell, char: '…' }],
    }

    changed.line(characters[..kept + 1])
  })
}

fn compare(nodes: [Node], sheet: Sheet, terminal: Terminal) {
  (spans, model) = (spans_of(nodes), Model.new(nodes, sheet, terminal))
  (needed, full) = (model.needed(), model.measure())
  expect sheet.measure(spans) == full
  expect sheet.wrap(spans, needed - 1) fails TooNarrow { needed: reported } and reported == needed
  for width in [needed, needed + 1, needed + 3, (needed + full) / 2, max(needed, full - 1), full] {
    lines = model.wrap(width)
    expect sheet.wrap(spans, width).map(it => display(it, terminal)) == lines.map(it => it.cells)
    expect lines.all(line => line.width <= width)
  }
}

test "generated documents wrap as the model does" (nodes: List<Node>, choice: u8) {
  terminal = terminals[choice % terminals.size]
  compare(nodes, sheet_for(terminal), terminal)
}

test "wordy documents wrap as the model does" {
  at = each(0..terminals.size)
  sheet = sheet_for(terminals[at])
  var rng = random.new(at)
  for _ in 0..500 { compare(random_nodes(edit rng, 3), sheet, terminals[at]) }
}

test "some of the model's terminals show markers in a style" {
  expect sheet_for(terminals[each(2, 3)]).render([:role("b", [])]) == "\u{1b}[3m''\u{1b}[0m"
}
