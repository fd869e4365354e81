// Turns nested spans into a terminal's commands.
import ./abilities { Terminal }
import ./commands { Command }
import ./pen { Pen, is_declared, look_after }
import ./style { Look, Style }
import ./theme { RoleError }

pub type Span =
  // Any text at all. Its control characters are spelled out, including tabs and line feeds.
  | text(Text)
  | line_break
  // Content in one of the theme's roles.
  | role(Text, List<Span>)

// A span that has been opened, with the part of its content that's still to come.
type Frame { rest: [Span], look: Look }

// This keeps its own stack, so that no depth of nesting overflows the program's.
pub fn lay_out(spans: [Span], styles: Map<Text, Style>, terminal: Terminal) -> List<Command>
    fails RoleError {
  proved require every _, style in styles { style.alone().is_supported(terminal) }

  claim if succeeds { look_after(result) == Look {} }
  claim if succeeds {
    every command in result { is_declared(command, terminal) }
  }

  var pen = Pen.new(terminal), open: List<Frame> = [Frame { rest: spans, look: Look {} }]
  while open.pop() is some(frame) {
    invariant pen.terminal == terminal
    invariant every each in open { each.look.is_supported(terminal) }

    span = frame.rest.first() else continue
    open.push(Frame { ..frame, rest: frame.rest[1..] })
    match span {
      :text(text) => pen.print(text, frame.look)
      :line_break => pen.break_line(frame.look)
      :role(name, content) => {
        style = styles.get(name) else fail :unknown(name)
        open.push(Frame { rest: content, look: style.inside(frame.look, terminal) })
      }
    }
  }

  pen.finish()
}
