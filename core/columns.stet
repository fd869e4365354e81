// How a table's width is shared among its columns.

// The least width that all of its cells can be wrapped to, and the width of the widest.
pub data Column { least: Size = 0, full: Size = 0 }

// Narrows the widest column that can shrink, the rightmost on a tie, until they fit in `room`.
//
// Doing that a step at a time would be slow. It comes to the same thing to cap them all at the
// highest limit that fits, and then give what's left to the leftmost of those that were capped.
pub fn fit_columns(columns: [Column], room: Int) -> List<Int> {
  proved require columns.sum(column => column.least) <= room

  claim result.size == columns.size and result.sum() <= room
  claim every at, column in columns { column.least <= result[at] <= max(column.least, column.full) }

  limit = highest_limit(columns, room)
  var widths = List<Int>(), spare = room - total_capped(columns, limit)
  for at, column in columns {
    invariant widths.size == at and spare >= 0
    invariant widths.sum() + spare + columns[at..].sum(each => each.capped(limit)) == room

    width = column.capped(if spare > 0 { limit + 1 } else { limit })
    spare -= width - column.capped(limit)
    widths.push(width)
  }

  widths
}

fn highest_limit(columns: [Column], room: Int) -> Int {
  proved require columns.sum(column => column.least) <= room

  claim columns.sum(column => column.capped(result)) <= room

  var low = 0, high = columns.map(column => column.full).max() else 0
  while low < high {
    // `low` always fits, since a limit of 0 leaves each column at its least.
    invariant columns.sum(column => column.capped(low)) <= room

    middle = high - (high - low) / 2
    if total_capped(columns, middle) <= room { low = middle } else { high = middle - 1 }
  }

  low
}

fn total_capped(columns: [Column], limit: Int) -> Int {
  columns.sum(column => column.capped(limit))
}

fn Column.capped(self, limit: Int) -> Int { max(@least, min(@full, limit)) }
