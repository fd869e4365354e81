// Compares measuring and wrapping with a slow model.
import random
import termstyle { Sheet, Terminal, TooNarrow }
import ./helpers/documents { Node, model_sheet, random_nodes, spans_of, terminals }
import ./helpers/line_model { Model }
import ./helpers/screen { display }

fn compare(nodes: [Node], sheet: Sheet, terminal: Terminal) {
  (spans, model) = (spans_of(nodes), Model.new(nodes, sheet, terminal))
  (needed, full) = (model.needed(), model.measure())
  expect sheet.measure(spans) == full
  expect sheet.wrap(spans, needed - 1) fails TooNarrow { needed: reported } and reported == needed
  for width in [needed, needed + 1, needed + 3, (needed + full) / 2, max(needed, full - 1), full] {
    lines = model.wrap(width)
    expect sheet.wrap(spans, width).map(it => display(it, terminal)) == lines.map(it => it.cells)
    expect lines.all(line => line.width <= width)
  }
}

test "generated documents wrap as the model does" (nodes: List<Node>, choice: u8) {
  terminal = terminals[choice % terminals.size]
  compare(nodes, model_sheet(terminal), terminal)
}

test "wordy documents wrap as the model does" {
  at = each(0..terminals.size)
  sheet = model_sheet(terminals[at])
  var rng = random.new(at)
  for _ in 0..500 { compare(random_nodes(edit rng, 3), sheet, terminals[at]) }
}

test "some of the model's terminals show markers in a style" {
  expect model_sheet(terminals[each(2, 3)]).render([:role("b", [])]) == "\u{1b}[3m''\u{1b}[0m"
}
