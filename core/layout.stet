// Turns nested spans into a flat list of pieces.
import ./abilities { Terminal }
import ./address { Address, Addresses, encoded }
import ./assignment { Assignment, all_usable }
import ./commands { link_text }
import ./marker { Brackets }
import ./piece { Content, Piece, all_suit, can_show, filled, is_unbroken, read_as }
import ./safe_text { made_safe, never_shrinks, printable_ascii_is_safe }
import ./screen { Cell, painted, text_of }
import ./span { Breaks, Span, after_label, are_known, cells_of, is_known, span_cells }
import ./style { Look }
import ./theme { RoleError }

// A span that has been opened, with the part of its content that's still to come.
type Frame { rest: [Span], look: Look, link: Address?, ending: Ending }

// What's left to do when a span's content has been shown.
type Ending = nothing | marker(read Brackets) | link(Label)

type Label { url: Str, address: Address, first_piece: Size, start: ProofOnly<Position> }
  claim @address.text() == encoded(@url)

// How many cells come before a label. The code only counts pieces, and the claims only see cells.
spec data Position { cells: Int }

spec fn Frame.suits(self, terminal: Terminal) -> Bool { can_show(@look, @link, terminal) }

// The cells once the frame has been closed, if these were there before.
spec fn Frame.closed(self, cells: [Cell], terminal: Terminal) -> [Cell] {
  text = match @ending {
    :nothing => []
    :marker(brackets) => made_safe(brackets.close, terminal.ascii_only)
    :link(label) =>
      after_label(text_of(cells[min(max(label.start.cells, 0), cells.size)..]), label.url, terminal)
  }

  cells + painted(text, @look, link_text(@link))
}

// The cells once all the open spans have been finished, innermost first.
spec fn finished(
  open: [Frame],
  cells: [Cell],
  breaks: Breaks,
  assignment: Assignment,
  terminal: Terminal,
) -> [Cell] {
  frame = open.last() else return cells
  finished(
    open[..open.size - 1],
    frame.finished(cells, breaks, assignment, terminal),
    breaks,
    assignment,
    terminal,
  )
}

spec fn Frame.finished(
  self,
  cells: [Cell],
  breaks: Breaks,
  assignment: Assignment,
  terminal: Terminal,
) -> [Cell] {
  @closed(cells + cells_of(@rest, @look, link_text(@link), breaks, assignment, terminal), terminal)
}

spec fn Frame.has_started(self, pieces: [Piece], terminal: Terminal) -> Bool {
  if @ending is :link(label) {
    label.first_piece <= pieces.size
      and label.start.cells == filled(pieces[..label.first_piece], terminal).size
  } else {
    true
  }
}

// No piece is empty, so a label is empty just when it has no pieces.
spec fn all_show(pieces: [Piece], terminal: Terminal) -> Bool {
  all_suit(pieces, terminal) and every piece in pieces { not piece.text().is_empty() }
}

spec fn extends(pieces: [Piece], earlier: [Piece]) -> Bool {
  pieces.size >= earlier.size and identical(pieces[..earlier.size], earlier)
}

// This keeps its own stack, so that no depth of nesting overflows the program's.
pub fn lay_out(
  spans: [Span],
  breaks: Breaks,
  assignment: Assignment,
  terminal: Terminal,
) -> List<Piece> fails RoleError {
  from spans, assignment
  proved require all_usable(assignment.styles, terminal)

  claim if succeeds { all_show(result, terminal) }
  claim if succeeds and breaks is :as_spaces { is_unbroken(result) }
  claim if succeeds {
    filled(result, terminal) == cells_of(spans, Look {}, [], breaks, assignment, terminal)
  }

  claim succeeds == are_known(spans, assignment)

  var pieces = List<Piece>(), nested = Addresses.new()
  var open: List<Frame> = [Frame { rest: spans, look: Look {}, link: none, ending: :nothing }]
  while open.pop() is some(frame) {
    invariant every each in open { each.suits(terminal) }
    invariant all_show(pieces, terminal)
    invariant if breaks is :as_spaces { is_unbroken(pieces) }
    invariant every each in open { each.has_started(pieces, terminal) }
    invariant finished(open, filled(pieces, terminal), breaks, assignment, terminal)
      == cells_of(spans, Look {}, [], breaks, assignment, terminal)
    invariant are_known(spans, assignment)
      == every each in open { are_known(each.rest, assignment) }

    span = frame.rest.first() else {
      close(edit pieces, frame, terminal)
      continue
    }

    open.push(Frame { ..frame, rest: frame.rest[1..] })
    if start(edit pieces, edit nested, span, frame, breaks, assignment, terminal) is some(inner) {
      open.push(inner)
    }
  }

  pieces
}

// Shows what comes before the span's content, and returns a frame for that if it has any.
fn start(
  edit pieces: List<Piece>,
  edit nested: Addresses,
  take span: read Span,
  outer: Frame,
  breaks: Breaks,
  take assignment: read Assignment,
  terminal: Terminal,
) -> Frame? fails RoleError {
  from span, assignment
  proved require outer.suits(terminal) and all_show(pieces, terminal)
  proved require all_usable(assignment.styles, terminal)

  claim extends(pieces, old pieces) and all_show(pieces, terminal)
  claim if breaks is :as_spaces and is_unbroken(old pieces) { is_unbroken(pieces) }
  claim if succeeds and result is some(inner) {
    inner.suits(terminal) and inner.has_started(pieces, terminal)
  }

  claim if succeeds {
    filled(old pieces, terminal)
        + span_cells(span, outer.look, link_text(outer.link), breaks, assignment, terminal)
      == if result is some(inner) {
        inner.finished(filled(pieces, terminal), breaks, assignment, terminal)
      } else {
        filled(pieces, terminal)
      }
  }

  claim is_known(span, assignment)
    == (succeeds and if result is some(inner) { are_known(inner.rest, assignment) })

  match span {
    :text(text) => {
      outer.show(:text(text), edit pieces)
      none
    }
    :line_break => {
      outer.show(if breaks is :kept { :line_break } else { :text(" ") }, edit pieces)
      none
    }
    :role(name, content) => {
      style = assignment.styles.get(name) else fail :unknown(name)
      look = style.inside(outer.look, terminal)
      prove look == assignment.look_in(name, outer.look, terminal)
      var inner = Frame { rest: content, look, link: outer.link, ending: :nothing }
      if assignment.markers.get(name) is some(brackets) {
        inner.show(:open(brackets), edit pieces)
        inner.ending = :marker(brackets)
      }

      inner
    }
    :link(url, content) => {
      var inner = Frame { rest: content, look: outer.look, link: outer.link, ending: :nothing }
      if Address.of(url) is some(address) {
        // Each wrapped line repeats the markers around it and compares their links, so those that
        // are nested have to be quick to compare.
        if terminal.links {
          inner.link = if outer.link is none { address } else { nested.share(address) }
        }

        inner.ending = :link(Label {
          url,
          address,
          first_piece: pieces.size,
          start: proof_only(Position { cells: filled(pieces, terminal).size }),
        })
      }

      inner
    }
  }
}

fn close(edit pieces: List<Piece>, take frame: Frame, terminal: Terminal) {
  proved require frame.suits(terminal) and all_show(pieces, terminal)
  proved require frame.has_started(pieces, terminal)

  claim extends(pieces, old pieces) and all_show(pieces, terminal)
  claim if is_unbroken(old pieces) { is_unbroken(pieces) }
  claim filled(pieces, terminal) == frame.closed(filled(old pieces, terminal), terminal)

  match frame.ending {
    :nothing => {}
    :marker(brackets) => frame.show(:close(brackets), edit pieces)
    :link(label) => {
      // The address needs no escapes.
      proof printable_ascii_is_safe(label.address.text(), terminal.ascii_only)

      // Nor do its brackets.
      proof printable_ascii_is_safe(" <", terminal.ascii_only)
      proof printable_ascii_is_safe(">", terminal.ascii_only)
      prove filled(pieces, terminal)
        == filled(pieces[..label.first_piece], terminal)
          + filled(pieces[label.first_piece..], terminal)
      prove if label.first_piece < pieces.size {
        not filled(pieces[label.first_piece..], terminal).is_empty()
      } by {
        never_shrinks(pieces[label.first_piece].text(), terminal.ascii_only)
      }

      if pieces.size == label.first_piece {
        frame.show(:address(label.address), edit pieces)
      } else if not terminal.links
          and not read_as(pieces[label.first_piece..], label.url, terminal) {
        frame.show(:text(" <"), edit pieces)
        frame.show(:address(label.address), edit pieces)
        frame.show(:text(">"), edit pieces)
        prove filled(pieces, terminal)
          == filled(old pieces, terminal)
            + painted(" <" + encoded(label.url) + ">", frame.look, link_text(frame.link))
      }
    }
  }
}

fn Frame.show(self, take content: Content, edit pieces: List<Piece>) {
  claim every terminal: Terminal {
    filled(pieces, terminal)
      == filled(old pieces, terminal)
        + Piece { content: old content, look: @look, link: @link }.cells(terminal)
  }

  piece = Piece { content, look: @look, link: @link }
  if not piece.text().is_empty() { pieces.push(piece) }
}
