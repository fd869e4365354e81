// Compares shortening with a slow model, which tries every place to cut and every width.
import random
import termstyle { Sheet, Span, Terminal, TooNarrow }
import ./helpers/documents { Node, model_sheet, random_nodes, spans_of, terminals }
import ./helpers/example
import ./helpers/line_model { Model }
import ./helpers/screen { display, text_of }

fn with_spaces(nodes: [Node]) -> List<Node> {
  nodes.map(node => match node {
    :text(_) => node
    :line_break => Node.text([:space])
    :role(name, content) => Node.role(name, with_spaces(content))
    :link(url, content) => Node.link(url, with_spaces(content))
  })
}

fn compare(nodes: [Node], sheet: Sheet, terminal: Terminal) {
  (spans, spaced) = (spans_of(nodes), with_spaces(nodes))
  model = Model.new(spaced, sheet, terminal)
  (cuts, full) = (model.cuts(), model.measure())
  least = min(full, cuts.map(cut => cut.width).min() else full)

  for width in -1..full {
    if cuts.last_where(cut => cut.width <= width) is some(cut) {
      expect display(sheet.shorten(spans, width), terminal) == cut.cells
    } else {
      expect sheet.shorten(spans, width) fails TooNarrow { needed } and needed == least
    }
  }

  for width in [full, full + 1] {
    expect [sheet.shorten(spans, width)] == sheet.wrap(spans_of(spaced), width)
  }
}

test "wordy documents shorten as the model does" {
  at = each(0..terminals.size)
  sheet = model_sheet(terminals[at])
  var rng = random.new(at)
  for _ in 0..300 { compare(random_nodes(edit rng, 3), sheet, terminals[at]) }
}

// Trying every width takes the square of a document's size.
type Texts = List<Text> where it.size <= 4 and it.all(text => text.size <= 16)

// Under `ascii_only` a cell is a column, so this needs none of the package's counting.
test "any text is cut to the width in plain ASCII" (texts: Texts) {
  terminal = Terminal { ..Terminal.of(:true_color), ascii_only: true }
  sheet = example.sheet_for(terminal)
  spans = texts.map(text => Span.link(text, [example.path(text), :text("u")]))
  whole = display(sheet.render(spans), terminal)
  for width in 3..whole.size {
    line = display(sheet.shorten(spans, width), terminal)
    kept = line.size - 3
    expect line.size <= width and line[..kept] == whole[..kept]
    expect text_of(line[kept..]) == "..."
    expect line[kept..].all(dot => dot.paint == whole[kept].paint)
  }

  expect display(sheet.shorten(spans, whole.size), terminal) == whole
}
