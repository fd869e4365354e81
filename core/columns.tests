fn narrowed_by_steps(columns: [Column], room: Int) -> List<Int> {
  var widths: List<Int> = columns.map(column => column.full)
  while widths.sum() > room {
    can_shrink = List.filled_by(columns.size, at => at).filter(at => widths[at] > columns[at].least)
    widest = can_shrink.max_by(at => (widths[at], at)) else panic("the room is too small")
    widths[widest] -= 1
  }

  widths
}

type Small = Int where 0 <= it <= 6

test "columns end up as they would by narrowing a step at a time" (sizes: List<(Small, Small)>) {
  columns = sizes.map(((a, b)) => Column { least: min(a, b), full: max(a, b) })
  for room in columns.sum(column => column.least)..=columns.sum(column => column.full) + 2 {
    expect fit_columns(columns, room) == narrowed_by_steps(columns, room)
  }
}

test "the rightmost narrows first on a tie, unless it can't" {
  column = Column { least: 1, full: 5 }
  expect fit_columns([column, column, column], 10) == [4, 3, 3]
  expect fit_columns([column, column, Column { least: 5, full: 5 }], 10) == [3, 2, 5]
}
