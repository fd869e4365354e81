// A slow model of tables, written from the rules alone. It pads every cell, and then trims the
// line.
import random
import termstyle { Alignment, Sheet, Terminal, TooNarrow }
import ./helpers/documents { Node, model_sheet, random_nodes, spans_of, terminals }
import ./helpers/line_model { Line, Model }
import ./helpers/screen { Cell, Paint, display }

fn total(widths: [Int]) -> Int { widths.sum() + 2 * max(widths.size - 1, 0) }

fn narrowed(full: [Int], needs: [Int], width: Int) -> List<Int> {
  var widths = copy full
  while total(widths) > width {
    can_shrink = List.filled_by(widths.size, at => at).filter(at => widths[at] > needs[at])
    widest = can_shrink.max_by(at => (widths[at], at)) else panic("the table doesn't fit")
    widths[widest] -= 1
  }

  widths
}

fn row_lines(row: [Model], widths: [Int], alignments: [Alignment]) -> List<List<Cell>> {
  var cells = List.filled_by(row.size, at => row[at].wrap(widths[at]))
  height = cells.map(lines => lines.size).max() else 1
  for edit lines in cells { lines.grow_to(height, Line { cells: [], width: 0 }) }

  blank = Cell { char: ' ', paint: Paint {}, link: "" }
  List.filled_by(height, at => {
    var line = List<Cell>(), end = 0
    for column, lines in cells {
      padding = List.filled(widths[column] - lines[at].width, blank)
      is_right = alignments.get(column) is some(:right)
      if is_right { line += padding }
      line += lines[at].cells
      if not lines[at].cells.is_empty() { end = line.size }
      if not is_right { line += padding }
      line += [blank, blank]
    }

    line.truncate(end)
    line
  })
}

fn compare(rows: [List<List<Node>>], alignments: [Alignment], sheet: Sheet, terminal: Terminal) {
  count = rows.map(row => row.size).max() else 0
  models = rows.map(row => {
    (row + List.filled(count - row.size, List<Node>())).map(it => Model.new(it, sheet, terminal))
  })

  full = List.filled_by(count, at => models.map(row => row[at].measure()).max() else 0)
  needs = List.filled_by(count, at => models.map(row => row[at].needed()).max() else 0)
  (least, most) = (total(needs), total(full))
  spans = rows.map(row => row.map(cell => spans_of(cell)))
  if not rows.is_empty() {
    expect sheet.table(spans, least - 1, alignments) fails TooNarrow { needed } and needed == least
  }

  for width in [least, least + 1, least + 4, (least + most) / 2, max(least, most - 1), most + 1] {
    widths = narrowed(full, needs, width)
    expect sheet.table(spans, width, alignments).map(line => display(line, terminal))
      == models.flat_map(row => row_lines(row, widths, alignments))
  }
}

test "generated tables come out as the model's do" (
  rows: List<List<List<Node>>>,
  alignments: List<Alignment>,
  choice: u8,
) {
  terminal = terminals[choice % terminals.size]
  compare(rows, alignments, model_sheet(terminal), terminal)
}

test "wordy tables come out as the model's do" {
  at = each(0..terminals.size)
  sheet = model_sheet(terminals[at])
  var rng = random.new(at)
  for _ in 0..150 {
    alignments = List.filled_by(rng.below(5), _ => Alignment.all[rng.below(2)])
    rows = List.filled_by(rng.below(4), _ => {
      List.filled_by(rng.below(5), _ => random_nodes(edit rng, 2))
    })

    compare(rows, alignments, sheet, terminals[at])
  }
}
