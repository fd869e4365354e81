// Turns nested spans into a terminal's commands.
import ./abilities { Terminal }
import ./address { Address }
import ./assignment { Assignment }
import ./commands { Command, played }
import ./pen { Pen }
import ./style { Look }
import ./theme { RoleError }

pub type Span =
  // Any text at all. Its control characters are spelled out, including tabs and line feeds.
  | text(Text)
  | line_break
  // Content in one of the theme's roles.
  | role(Text, List<Span>)
  // A URL and its label. On a terminal without links, the URL follows the label in angle brackets.
  | link(Text, List<Span>)

// A span that has been opened, with the part of its content that's still to come.
type Frame { rest: [Span], look: Look, link: Address?, ending: Ending }

// What's left to do when a span's content has been shown.
type Ending = nothing | marker(Str) | link(Label)

type Label { url: Str, address: Address, start: Size }

spec fn Frame.is_supported(self, terminal: Terminal) -> Bool {
  @look.is_supported(terminal) and (@link is none or terminal.links)
}

// This keeps its own stack, so that no depth of nesting overflows the program's.
pub fn lay_out(spans: [Span], assignment: Assignment, terminal: Terminal) -> List<Command>
    fails RoleError {
  proved require every _, style in assignment.styles { style.alone().is_supported(terminal) }

  claim if succeeds { played(result, terminal).is_at_rest() }

  var pen = Pen.new(terminal)
  var open: List<Frame> = [Frame { rest: spans, look: Look {}, link: none, ending: :nothing }]
  while open.pop() is some(frame) {
    invariant every each in open { each.is_supported(terminal) }

    span = frame.rest.first() else {
      close(edit pen, frame)
      continue
    }

    open.push(Frame { ..frame, rest: frame.rest[1..] })
    match span {
      :text(text) => pen.print(text, frame.look, frame.link)
      :line_break => pen.break_line(frame.look, frame.link)
      :role(name, content) => {
        style = assignment.styles.get(name) else fail :unknown(name)
        look = style.inside(frame.look, terminal)
        var inner = Frame { rest: content, look, link: frame.link, ending: :nothing }
        if assignment.markers.get(name) is some(brackets) {
          pen.print(brackets.open, look, frame.link)
          inner.ending = :marker(brackets.close)
        }

        open.push(inner)
      }
      :link(url, content) => {
        var inner = Frame { rest: content, look: frame.look, link: frame.link, ending: :nothing }
        if Address.of(url) is some(address) {
          if terminal.links { inner.link = address }
          inner.ending = :link(Label { url, address, start: pen.position })
        }

        open.push(inner)
      }
    }
  }

  pen.finish()
}

fn close(edit pen: Pen, frame: Frame) {
  proved require frame.is_supported(pen.terminal)

  claim pen.terminal == old pen.terminal

  match frame.ending {
    :nothing => {}
    :marker(text) => pen.print(text, frame.look, frame.link)
    :link(label) => {
      if pen.position == label.start {
        pen.print(label.address.text, frame.look, frame.link)
      } else if not pen.terminal.links and not pen.has_shown(label.url, label.start) {
        pen.print(" <{label.address.text}>", frame.look, frame.link)
      }
    }
  }
}
