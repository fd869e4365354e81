// Collects the commands for some output. It tracks the terminal's state, and changes that only when
// there's something to show.
import ./abilities { Terminal }
import ./commands { Command, after_codes, transition }
import ./safe_text { SafeText }
import ./style { Look }

pub type Pen { pub readonly terminal: Terminal, commands: List<Command> = [], look: Look = Look {} }
  claim @look == look_after(@commands) and @look.is_supported(@terminal)
  claim every command in @commands { is_declared(command, @terminal) }

// The look that a terminal is left with, if it starts in its default one.
pub spec fn look_after(commands: [Command]) -> Look {
  last = commands.last() else return Look {}
  before = look_after(commands[..commands.size - 1])
  if last is :restyle(codes) { after_codes(before, codes) } else { before }
}

pub spec fn is_declared(command: Command, terminal: Terminal) -> Bool {
  match command {
    :print(_) | :line_break => true
    :restyle(codes) => not codes.is_empty() and every code in codes { code.is_declared(terminal) }
  }
}

pub fn Pen.new(terminal: Terminal) -> Pen { Pen { terminal } }

pub fn Pen.print(edit self, text: Str, look: Look) {
  proved require look.is_supported(@terminal)

  claim @terminal == old @terminal

  safe = SafeText.of(text, @terminal.ascii_only)
  if safe.text.is_empty() { return }
  @restyle(look)
  @commands.push(:print(safe))
}

// Many terminals fill the line that scrolls into view with the current background, so a line break
// never has one.
pub fn Pen.break_line(edit self, look: Look) {
  proved require look.is_supported(@terminal)

  claim @terminal == old @terminal

  @restyle(Look { ..look, background: :default })
  @commands.push(:line_break)
}

pub fn Pen.finish(take self) -> List<Command> {
  claim look_after(result) == Look {}
  claim every command in result { is_declared(command, old @terminal) }

  @restyle(Look {})
  take @commands
}

fn Pen.restyle(edit self, look: Look) {
  proved require look.is_supported(@terminal)

  claim look_after(@commands) == look and @terminal == old @terminal
  claim if look_after(old @commands) == look { @commands == old @commands }

  if look == @look { return }
  @commands.push(:restyle(transition(@look, look)))
  @look = look
}
