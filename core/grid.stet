// Lays out rows of cells as the lines of a table.
import ./abilities { Terminal }
import ./columns { Column, fit_columns }
import ./flow { Flow }
import ./line { Line, TooNarrow, are_printable, is_printable }
import ./piece { Piece }
import ./style { Look }
import ./wrapping { wrap }

pub type Alignment = left | right

const gap = 2

pub spec fn row_suits(row: [Flow], terminal: Terminal) -> Bool {
  every cell in row { cell.suits(terminal) }
}

pub fn lay_out_table(rows: [List<Flow>], width: Int, alignments: [Alignment]) -> List<Line>
    fails TooNarrow {
  from rows

  claim if succeeds {
    every line in result { line.width <= width }
  }

  claim every terminal: Terminal {
    if succeeds and (every row in rows { row_suits(row, terminal) }) {
      are_printable(result, terminal)
    }
  }

  if rows.is_empty() { return [] }
  widths = column_widths(columns_of(rows), width)
  var lines = List<Line>()
  for row in rows { lines.append(lay_out_row(row, widths, alignments)) }
  lines
}

fn columns_of(rows: [List<Flow>]) -> List<Column> {
  var columns = List<Column>()
  for row in rows {
    for at, cell in row {
      if at == columns.size { columns.push(Column {}) }
      columns[at].least = max(columns[at].least, cell.least_width())
      columns[at].full = max(columns[at].full, cell.full_width())
    }
  }

  columns
}

spec fn fit_in(widths: [Int], width: Int) -> Bool {
  (every each in widths { each >= 0 }) and table_width(widths) <= width
}

spec fn table_width(widths: [Int]) -> Int { widths.sum() + gap * max(widths.size - 1, 0) }

fn column_widths(columns: [Column], width: Int) -> List<Int> fails TooNarrow {
  claim if succeeds { result.size == columns.size and fit_in(result, width) }

  gaps = gap * max(columns.size - 1, 0)
  needed = columns.sum(column => column.least) + gaps
  if width < needed { fail TooNarrow { needed } }
  fit_columns(columns, width - gaps)
}

// A line is only padded when something is put on it. So none ends in padding, and a cell that's
// short or missing costs nothing.
fn lay_out_row(row: [Flow], widths: [Int], alignments: [Alignment]) -> List<Line> fails TooNarrow {
  from row
  proved require every each in widths { each >= 0 }

  claim if succeeds {
    every line in result { line.width <= table_width(widths) }
  }

  claim every terminal: Terminal {
    if succeeds and row_suits(row, terminal) { are_printable(result, terminal) }
  }

  var lines: List<Line> = [Line {}], left = 0
  for column, cell in row {
    invariant column <= widths.size and left == widths[..column].sum() + gap * column

    is_right = alignments.get(column) is some(:right)
    for at, part in wrap(cell, widths[column]) {
      invariant every i, line in lines {
        line.width <= if i < at { left + widths[column] } else { left }
      }

      if at == lines.size { lines.push(Line {}) }
      place(edit lines[at], part, if is_right { left + widths[column] - part.width } else { left })
    }

    left += widths[column] + gap
  }

  lines
}

const spaces = "                                "

fn place(edit line: Line, take part: Line, start: Int) {
  proved require line.width <= start

  claim line.width <= max(old line.width, start + (old part).width)

  claim every terminal: Terminal {
    if is_printable(old line.pieces, terminal) and is_printable((old part).pieces, terminal) {
      is_printable(line.pieces, terminal)
    }
  }

  if part.pieces.is_empty() { return }
  while line.width < start {
    size = min(start - line.width, spaces.size)
    line.pieces.push(Piece { content: :text(spaces[..size]), look: Look {}, link: none })
    line.width += size
  }

  line.width += part.width
  line.pieces.append(take part.pieces)
}
