// A theme that has been fitted to a terminal.
import ./abilities { Terminal }
import ./assignment { Assignment, all_allowed, all_usable, assign }
import ./commands { is_harmless }
import ./flow { Flow }
import ./grid { Alignment, lay_out_table }
import ./layout { lay_out }
import ./line { Line, TooNarrow, is_printable }
import ./piece { filled, write }
import ./screen { Screen }
import ./shortening { is_cut_short, shorten }
import ./span { Breaks, Span, are_known, are_legible, cells_of, nothing_vanishes }
import ./style { Look }
import ./substitute { nearest_style }
import ./theme { RoleError, RolePair, Theme, quoted }
import ./wrapping { wrap }

pub type Sheet {
  terminal: Terminal,
  assignment: Assignment,
  // The distinct roles that may look alike. Only `new_lossy` leaves any.
  pub readonly collisions: List<RolePair>,
}
  claim all_usable(@assignment.styles, @terminal)
  claim all_allowed(@assignment.styles, @assignment.surroundings, @terminal)

// Some roles that were marked as distinct couldn't be kept apart on this terminal.
pub data Collision { pairs: List<RolePair> }

pub Collision is Shown {
  fn text(self) -> Text {
    listed = @pairs.map(pair => "{quoted(pair.first)} and {quoted(pair.second)}").join(", ")
    "these roles may look alike on this terminal: {listed}"
  }
}

// Gives each role the nearest style that the terminal supports. Where distinct roles would look
// alike, it tries another close color, then bold and underline, and then markers. Fails if two of
// them still can't be kept apart.
pub fn Sheet.new(theme: Theme, terminal: Terminal) -> Sheet fails RoleError | Collision {
  claim if succeeds {
    result.terminal == terminal and every pair: RolePair {
      if theme.separates(pair) { result.assignment.keeps_apart(pair, terminal) }
    }
  }

  claim if Sheet.new_lossy(theme, terminal) returns lossy {
    if lossy.collisions.is_empty() {
      succeeds and identical(result, lossy)
    } else {
      fails Collision { pairs } and pairs == lossy.collisions
    }
  } else {
    fails RoleError
  }

  sheet = Sheet.new_lossy(theme, terminal)
  if not sheet.collisions.is_empty() { fail Collision { pairs: sheet.collisions } }
  sheet
}

// Like `new`, but lists the roles that couldn't be kept apart in `collisions`, and carries on.
pub fn Sheet.new_lossy(theme: Theme, terminal: Terminal) -> Sheet fails RoleError {
  claim if succeeds {
    result.terminal == terminal and every pair: RolePair {
      result.collisions.has(pair)
        == (theme.separates(pair) and not result.assignment.keeps_apart(pair, terminal))
    }
  }

  // Each role has a style, and no marker but its own. One that isn't distinct gets just its nearest
  // style.
  claim if succeeds {
    every name: Text { result.assignment.styles.has(name) == theme.has_role(name) }
  }

  claim if succeeds {
    every role in theme.roles {
      if result.assignment.markers.get(role.name) is some(brackets) {
        theme.is_distinct(role.name)
          and brackets == role.marker.brackets(role.name, terminal.ascii_only)
      }
    }
  }

  claim if succeeds {
    every role in theme.roles {
      theme.is_distinct(role.name)
        or result.assignment.styles.get(role.name) == nearest_style(role.style, terminal)
    }
  }

  claim succeeds == theme.is_valid()

  theme.validate()
  assignment = assign(theme, terminal)
  collisions =
    theme.distinct_pairs().keys().filter(pair => not assignment.keeps_apart(pair, terminal))
  Sheet { terminal, assignment, collisions }
}

// Returns the text to write to the terminal, which has to be in its default style, and will be
// again afterward. Fails if a span names a role that the theme doesn't have.
pub fn Sheet.render(self, spans: [Span]) -> Text fails RoleError {
  claim if succeeds { Screen {}.receive(result, @terminal).is_at_rest() }
  claim if succeeds {
    Screen {}.receive(result, @terminal).cells
      == cells_of(spans, Look {}, [], :kept, @assignment, @terminal)
  }

  claim succeeds == are_known(spans, @assignment)
  claim if succeeds {
    are_legible(Screen {}.receive(result, @terminal).cells, @terminal)
  }

  claim if succeeds { is_harmless(result) }

  proof nothing_vanishes(spans, Look {}, [], :kept, @assignment, @terminal)
  write(lay_out(spans, :kept, @assignment, @terminal), @terminal)
}

// Returns the columns of the widest line, as wrapping would show it with unlimited room.
pub fn Sheet.measure(self, spans: [Span]) -> Int fails RoleError {
  claim succeeds == are_known(spans, @assignment)

  @flow(spans).full_width()
}

// Returns lines of at most `width` columns, without line feeds. Each can be printed alone. Fails if
// some character wouldn't fit with the markers around it.
pub fn Sheet.wrap(self, spans: [Span], width: Int) -> List<Text> fails RoleError | TooNarrow {
  claim if succeeds {
    every line in result { stands_alone(line, @terminal) }
  }

  claim (fails RoleError) == not are_known(spans, @assignment)

  wrap(@flow(spans), width).map(line => @write_line(line))
}

// Returns the lines of a table of at most `width` columns. Each row is a list of cells, and each
// cell is a document that's wrapped to its column. A column with no alignment is aligned left.
pub fn Sheet.table(
  self,
  rows: [List<List<Span>>],
  width: Int,
  alignments: [Alignment] = [],
) -> List<Text> fails RoleError | TooNarrow {
  claim if succeeds {
    every line in result { stands_alone(line, @terminal) }
  }

  claim (fails RoleError) == any row in rows {
    any cell in row { not are_known(cell, @assignment) }
  }

  cells = rows.map(row => row.map(cell => @flow(cell)))
  lay_out_table(cells, width, alignments).map(line => @write_line(line))
}

// Returns one line of at most `width` columns, with a space for each line break. If the document
// doesn't fit, the line has its start and then an ellipsis, which is "..." under `ascii_only`.
// Fails if neither the document nor an ellipsis, in the markers of its first character, would fit.
pub fn Sheet.shorten(self, spans: [Span], width: Int) -> Text fails RoleError | TooNarrow {
  claim if succeeds { stands_alone(result, @terminal) }
  claim (fails RoleError) == not are_known(spans, @assignment)

  spec whole = cells_of(spans, Look {}, [], :as_spaces, @assignment, @terminal)
  claim if succeeds {
    shown = Screen {}.receive(result, @terminal).cells
    shown == whole or is_cut_short(shown, whole, @terminal)
  }

  @write_line(shorten(@flow(spans, :as_spaces), width, @terminal))
}

fn Sheet.flow(self, spans: [Span], breaks: Breaks = :kept) -> Flow fails RoleError {
  claim succeeds == are_known(spans, @assignment)
  claim if succeeds { result.suits(@terminal) }
  claim if succeeds and breaks is :as_spaces { result.paragraphs.size == 1 }
  claim if succeeds {
    result.cells(@terminal) == cells_of(spans, Look {}, [], breaks, @assignment, @terminal)
  }

  Flow.new(lay_out(spans, breaks, @assignment, @terminal), @terminal)
}

fn Sheet.write_line(self, line: Line) -> Text {
  proved require is_printable(line.pieces, @terminal)

  claim stands_alone(result, @terminal)
  claim Screen {}.receive(result, @terminal).cells == filled(line.pieces, @terminal)

  write(line.pieces, @terminal)
}

// Whether it's a single line that keeps the rules of output when it's printed by itself.
spec fn stands_alone(line: Str, terminal: Terminal) -> Bool {
  shown = Screen {}.receive(line, terminal)
  shown.is_at_rest()
    and is_harmless(line)
    and every cell in shown.cells { cell.byte != '\n' and cell.look.is_legible(terminal) }
}
