// Renders generated documents, and compares what a terminal makes of them with a slow model.
import termstyle { Color, Sheet, Span, Style, Terminal }
import ./helpers/eye { as_sent }
import ./helpers/screen { Cell, Paint, display, text_of }
import ./helpers/themes { theme_of, with_markers }

type Name = a | b | c
type Node = text(Text) | line_break | role(Name, List<Node>) | link(Text, List<Node>)

fn spans_of(nodes: [Node]) -> List<Span> {
  nodes.map(node => match node {
    :text(text) => Span.text(text)
    :line_break => Span.line_break
    :role(name, content) => Span.role(name.name, spans_of(content))
    :link(url, content) => Span.link(url, spans_of(content))
  })
}

// The roles keep their default markers, which mustn't show, since none of them is distinct.
fn sheet_of(styles: [Style; 3], terminal: Terminal) -> Sheet {
  Sheet.new(with_markers(theme_of(styles), [:name, :name, :name]), terminal)
}

test "any terminal gets only what it declares and needs, and ends in its default style" (
  styles: [Style; 3],
  terminal: Terminal,
  nodes: List<Node>,
) {
  // Every role follows every other, whatever else was generated.
  var all = nodes
  for outer in Name.all {
    for inner in Name.all {
      all.push(:role(outer, [:text("x"), :role(inner, [:text("y")])]))
    }
  }

  cells = display(sheet_of(styles, terminal).render(spans_of(all)), terminal)
  expect text_of(cells).ends_with("xy".repeat(9))
}

const capable = Terminal {
  colors: :true_color,
  bold: true,
  dim: true,
  italic: true,
  underline: true,
  strikethrough: true,
  links: true,
}

// The colors become light on dark, so that none of them is replaced for being unreadable.
fn readable(style: Style) -> Style {
  Style {
    ..style,
    foreground: style.foreground.map(color => match color {
      :default => Color.default
      :palette(index) => Color.palette(u8([3, 14, 208][index % 3]))
      :rgb(rgb) => Color.rgb(rgb | 0x808080)
    }),
    background: style.background.map(color => match color {
      :default => Color.default
      :palette(index) => Color.palette(u8([0, 17][index % 2]))
      :rgb(rgb) => Color.rgb(rgb & 0x1f1f1f)
    }),
  }
}

// A simpler document, whose text needs no escapes and whose links have labels.
type Piece = letter | line_break | role(Name, List<Piece>) | link(Name, List<Piece>)

fn nodes_of(pieces: [Piece]) -> List<Node> {
  pieces.map(piece => match piece {
    :letter => Node.text("x")
    :line_break => Node.line_break
    :role(name, content) => Node.role(name, nodes_of(content + [:letter]))
    :link(name, content) => Node.link(name.name, nodes_of(content + [:letter]))
  })
}

fn model(nodes: [Node], styles: [Style; 3], paint: Paint, link: Str) -> List<Cell> {
  nodes.flat_map(node => match node {
    :text(text) => text.char_list().map(char => Cell { char, paint, link })
    :line_break => [Cell { char: '\n', paint: Paint { ..paint, background: [] }, link }]
    :link(url, content) => model(content, styles, paint, url)
    :role(name, content) => model(content, styles, painted(paint, styles[Int(name)]), link)
  })
}

fn painted(outer: Paint, style: Style) -> Paint {
  var paint = outer
  if style.foreground is some(color) { paint.foreground = as_sent(color) }
  if style.background is some(color) { paint.background = as_sent(color) }
  if style.weight is some(weight) {
    paint.bold = weight == :bold
    paint.dim = weight == :dim
  }

  if style.italic is some(is_on) { paint.italic = is_on }
  if style.underline is some(is_on) { paint.underline = is_on }
  if style.strikethrough is some(is_on) { paint.strikethrough = is_on }
  paint
}

test "a capable terminal shows each character as the theme asks" (
  wanted: [Style; 3],
  pieces: List<Piece>,
) {
  styles = [readable(wanted[0]), readable(wanted[1]), readable(wanted[2])]
  nodes = nodes_of(pieces)
  output = sheet_of(styles, capable).render(spans_of(nodes))
  expect display(output, capable) == model(nodes, styles, Paint {}, "")
}
