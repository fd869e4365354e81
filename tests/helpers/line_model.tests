// A slow model of measuring, wrapping and cutting a line short, written from the rules alone. It
// takes each character's look and link from ordinary rendering, and the strict screen reads each
// line by itself.
import termstyle { Sheet, Terminal }
import ./documents { Node, spans_of }
import ./screen { Cell, display, text_of }

type Kind = character | line_break | open | close
data Token { kind: Kind, shown: Text, width: Int = 0, cells: List<Cell> = [] }

fn ascii(text: Str) -> List<Token> {
  text.char_list().map(c => Token { kind: :character, shown: "{c}", width: 1 })
}

fn tokens_of(nodes: [Node], sheet: Sheet, terminal: Terminal) -> List<Token> {
  nodes.flat_map(node => match node {
    :text(letters) =>
      letters.map(it => Token { kind: :character, shown: it.shown, width: it.width })
    :line_break => [Token { kind: :line_break, shown: "\n" }]
    :role(name, content) => {
      var inner = tokens_of(content, sheet, terminal)
      if sheet.render([:role(name.name, [])]).is_empty() { return inner }
      if inner.is_empty() { inner.push(Token { kind: :character, shown: "" }) }
      [Token { kind: :open, shown: name.open, width: name.width }]
        + inner
        + [Token { kind: :close, shown: name.close }]
    }
    :link(url, content) => {
      label = tokens_of(content, sheet, terminal)
      if label.is_empty() { return ascii(url.text) }
      is_own_label = label.map(token => token.shown).join("") == url.text
      if url == :empty or terminal.links or is_own_label { return label }
      label + ascii(" <{url.text}>")
    }
  })
}

// A character's token, and the opening tokens of the roles around it.
data Character { at: Size, roles: List<Size> }

pub type Model { tokens: List<Token>, paragraphs: List<List<Character>>, closing: Map<Size, Size> }
pub data Line { cells: List<Cell>, width: Int }

pub fn Model.new(nodes: [Node], sheet: Sheet, terminal: Terminal) -> Model {
  var tokens = tokens_of(nodes, sheet, terminal), used = 0
  rendered = display(sheet.render(spans_of(nodes)), terminal)
  expect text_of(rendered) == tokens.map(token => token.shown).join("")
  for edit token in tokens {
    token.cells = copy rendered[used..used + token.shown.char_count()]
    used += token.cells.size
  }

  var paragraphs: List<List<Character>> = [[]], roles = List<Size>(), closing = Map<Size, Size>()
  for at, token in tokens {
    match token.kind {
      :character => paragraphs[paragraphs.size - 1].push(Character { at, roles })
      :line_break => paragraphs.push([])
      :open => roles.push(at)
      :close => closing[roles.remove(roles.size - 1)] = at
    }
  }

  Model { tokens, paragraphs, closing }
}

fn Model.line(self, characters: [Character]) -> Line {
  shown = characters.flat_map(it => [it.at] + it.roles + it.roles.map(role => @closing[role]))
  tokens = Set.of(shown).keys().sorted().map(at => @tokens[at])
  Line { cells: tokens.flat_map(token => token.cells), width: tokens.sum(token => token.width) }
}

pub fn Model.measure(self) -> Int { @paragraphs.map(it => @line(it).width).max() else 0 }

pub fn Model.needed(self) -> Int {
  @paragraphs.flat_map(paragraph => paragraph.map(it => @line([it]).width)).max() else 0
}

pub fn Model.wrap(self, width: Int) -> List<Line> {
  @paragraphs.flat_map(paragraph => @wrap_line(paragraph, width))
}

fn Model.wrap_line(self, characters: [Character], width: Int) -> List<Line> {
  if @line(characters).width <= width { return [@line(characters)] }

  spaces = characters.map(it => @tokens[it.at].shown == " ")
  var last_fit = 0, last_run: Int? = none
  for size in 1..characters.size {
    if @line(characters[..size]).width > width { break }
    last_fit = size
    if spaces[size] and not spaces[size - 1] { last_run = size }
  }

  end = last_run else last_fit
  var next = end
  while last_run is not none and spaces.get(next) == true { next += 1 }

  if next == characters.size { return [@line(characters[..end])] }
  [@line(characters[..end])] + @wrap_line(characters[next..], width)
}

// The first line with an ellipsis in place of each character in turn, and nothing after that.
pub fn Model.cuts(self) -> List<Line> {
  characters = @paragraphs[0]
  List.filled_by(characters.size, kept => {
    at = characters[kept].at

    // A role with no content has its look only in its marker.
    cell = @tokens[at].cells.first() else @tokens[at - 1].cells[0]
    var changed = self
    changed.tokens[at] = Token {
      kind: :character,
      shown: "…",
      width: 1,
      cells: [Cell { ..cell, char: '…' }],
    }

    changed.line(characters[..kept + 1])
  })
}
