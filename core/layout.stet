// Turns nested spans into a terminal's commands.
import ./abilities { Terminal }
import ./address { Address, encoded }
import ./assignment { Assignment }
import ./commands { Command, link_text, played }
import ./pen { Pen }
import ./safe_text { made_safe, printable_ascii_is_safe }
import ./screen { Cell, painted, text_of }
import ./span { Span, after_label, are_known, cells_of, is_known, span_cells }
import ./style { Look }
import ./theme { RoleError }

// A span that has been opened, with the part of its content that's still to come.
type Frame { rest: [Span], look: Look, link: Address?, ending: Ending }

// What's left to do when a span's content has been shown.
type Ending = nothing | marker(Str) | link(Label)

type Label { url: Str, address: Address, start: Size }
  claim @address.text() == encoded(@url)

spec fn Frame.is_supported(self, terminal: Terminal) -> Bool {
  @look.is_supported(terminal) and (@link is none or terminal.links)
}

// The cells once the frame has been closed, if these were there before.
spec fn Frame.closed(self, cells: [Cell], terminal: Terminal) -> [Cell] {
  text = match @ending {
    :nothing => []
    :marker(close) => made_safe(close, terminal.ascii_only)
    :link(label) => after_label(text_of(cells[min(label.start, cells.size)..]), label.url, terminal)
  }

  cells + painted(text, @look, link_text(@link))
}

// The cells once all the open spans have been finished, innermost first.
spec fn finished(
  open: [Frame],
  cells: [Cell],
  assignment: Assignment,
  terminal: Terminal,
) -> [Cell] {
  frame = open.last() else return cells
  finished(open[..open.size - 1], frame.finished(cells, assignment, terminal), assignment, terminal)
}

spec fn Frame.finished(self, cells: [Cell], assignment: Assignment, terminal: Terminal) -> [Cell] {
  @closed(cells + cells_of(@rest, @look, link_text(@link), assignment, terminal), terminal)
}

spec fn Frame.has_started(self, pen: Pen) -> Bool {
  if @ending is :link(label) { label.start <= pen.position } else { true }
}

// This keeps its own stack, so that no depth of nesting overflows the program's.
pub fn lay_out(spans: [Span], assignment: Assignment, terminal: Terminal) -> List<Command>
    fails RoleError {
  proved require every _, style in assignment.styles { style.alone().is_supported(terminal) }

  claim if succeeds { played(result, terminal).is_at_rest() }
  claim if succeeds {
    played(result, terminal).cells == cells_of(spans, Look {}, [], assignment, terminal)
  }

  claim succeeds == are_known(spans, assignment)

  var pen = Pen.new(terminal)
  var open: List<Frame> = [Frame { rest: spans, look: Look {}, link: none, ending: :nothing }]
  while open.pop() is some(frame) {
    invariant every each in open { each.is_supported(terminal) }
    invariant pen.terminal == terminal
    invariant every each in open { each.has_started(pen) }
    invariant finished(open, pen.cells(), assignment, terminal)
      == cells_of(spans, Look {}, [], assignment, terminal)
    invariant are_known(spans, assignment)
      == every each in open { are_known(each.rest, assignment) }

    span = frame.rest.first() else {
      close(edit pen, frame)
      continue
    }

    open.push(Frame { ..frame, rest: frame.rest[1..] })
    if start(edit pen, span, frame, assignment) is some(inner) { open.push(inner) }
  }

  pen.finish()
}

// Shows what comes before the span's content, and returns a frame for that if it has any.
fn start(edit pen: Pen, span: Span, outer: Frame, assignment: Assignment) -> Frame?
    fails RoleError {
  from span, assignment
  proved require outer.is_supported(pen.terminal)
  proved require every _, style in assignment.styles { style.alone().is_supported(pen.terminal) }

  claim pen.terminal == old pen.terminal and pen.position >= old pen.position
  claim if succeeds and result is some(inner) {
    inner.is_supported(pen.terminal) and inner.has_started(pen)
  }

  claim if succeeds {
    (old pen).cells()
        + span_cells(span, outer.look, link_text(outer.link), assignment, pen.terminal)
      == if result is some(inner) {
        inner.finished(pen.cells(), assignment, pen.terminal)
      } else {
        pen.cells()
      }
  }

  claim is_known(span, assignment)
    == (succeeds and if result is some(inner) { are_known(inner.rest, assignment) })

  match span {
    :text(text) => {
      pen.print(text, outer.look, outer.link)
      none
    }
    :line_break => {
      pen.break_line(outer.look, outer.link)
      none
    }
    :role(name, content) => {
      style = assignment.styles.get(name) else fail :unknown(name)
      look = style.inside(outer.look, pen.terminal)
      prove look == assignment.look_in(name, outer.look, pen.terminal)
      var inner = Frame { rest: content, look, link: outer.link, ending: :nothing }
      if assignment.markers.get(name) is some(brackets) {
        pen.print(brackets.open, look, outer.link)
        inner.ending = :marker(brackets.close)
      }

      inner
    }
    :link(url, content) => {
      var inner = Frame { rest: content, look: outer.look, link: outer.link, ending: :nothing }
      if Address.of(url) is some(address) {
        if pen.terminal.links { inner.link = address }
        inner.ending = :link(Label { url, address, start: pen.position })
      }

      inner
    }
  }
}

fn close(edit pen: Pen, frame: Frame) {
  proved require frame.is_supported(pen.terminal)
  proved require frame.has_started(pen)

  claim pen.terminal == old pen.terminal and pen.position >= old pen.position
  claim pen.cells() == frame.closed((old pen).cells(), pen.terminal)

  match frame.ending {
    :nothing => {}
    :marker(text) => pen.print(text, frame.look, frame.link)
    :link(label) => {
      proof printable_ascii_is_safe(label.address.text(), pen.terminal.ascii_only)
      if pen.position == label.start {
        pen.print(label.address.text(), frame.look, frame.link)
      } else if not pen.terminal.links and not pen.has_shown(label.url, label.start) {
        suffix = " <{label.address.text()}>"
        proof printable_ascii_is_safe(suffix, pen.terminal.ascii_only)
        pen.print(suffix, frame.look, frame.link)
      }
    }
  }
}
