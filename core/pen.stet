// Collects the commands for some output. It tracks the terminal's state, and changes that only when
// there's something to show.
import ./abilities { Terminal }
import ./address { Address }
import ./commands { Command, after_codes, transition }
import ./safe_text { SafeText }
import ./style { Look }

pub type Pen {
  pub readonly terminal: Terminal,
  commands: List<Command> = [],
  look: Look = Look {},
  link: Address? = none,
}
  claim @link == link_after(@commands) and (@link is none or @terminal.links)
  claim @look == look_after(@commands) and @look.is_supported(@terminal)
  claim every command in @commands { is_declared(command, @terminal) }

// The look that a terminal is left with, if it starts in its default one.
pub spec fn look_after(commands: [Command]) -> Look {
  last = commands.last() else return Look {}
  before = look_after(commands[..commands.size - 1])
  if last is :restyle(codes) { after_codes(before, codes) } else { before }
}

// The link that's left open.
pub spec fn link_after(commands: [Command]) -> Address? {
  last = commands.last() else return none
  if last is :link(address) { address } else { link_after(commands[..commands.size - 1]) }
}

pub spec fn is_declared(command: Command, terminal: Terminal) -> Bool {
  match command {
    :print(_) | :line_break => true
    :link(_) => terminal.links
    :restyle(codes) => not codes.is_empty() and every code in codes { code.is_declared(terminal) }
  }
}

// Whether the command was added in this look and link, after one sequence for each of those that
// had to change, and nothing else.
spec fn Pen.has_added(self, command: Command, look: Look, link: Address?, before: Pen) -> Bool {
  changes = (if look == before.look { 0 } else { 1 }) + (if link == before.link { 0 } else { 1 })
  before.commands.is_prefix_of(@commands)
    and @commands.size == before.commands.size + changes + 1
    and @commands.last() == command
    and look_after(@commands) == look
    and link_after(@commands) == link
}

pub fn Pen.new(terminal: Terminal) -> Pen { Pen { terminal } }

pub fn Pen.print(edit self, text: Str, look: Look, link: Address?) {
  proved require look.is_supported(@terminal) and (link is none or @terminal.links)

  claim @terminal == old @terminal
  claim if SafeText.of(text, @terminal.ascii_only).text.is_empty() {
    @commands == old @commands
  } else {
    @has_added(:print(SafeText.of(text, @terminal.ascii_only)), look, link, old self)
  }

  safe = SafeText.of(text, @terminal.ascii_only)
  if safe.text.is_empty() { return }
  @restyle(look)
  @relink(link)
  @commands.push(:print(safe))
}

// Many terminals fill the line that scrolls into view with the current background, so a line break
// never has one.
pub fn Pen.break_line(edit self, look: Look, link: Address?) {
  proved require look.is_supported(@terminal) and (link is none or @terminal.links)

  claim @terminal == old @terminal
  claim @has_added(:line_break, Look { ..look, background: :default }, link, old self)

  @restyle(Look { ..look, background: :default })
  @relink(link)
  @commands.push(:line_break)
}

// Grows whenever something is shown.
pub fn Pen.position(self) -> Size { @commands.size }

// Whether all that has been shown since an earlier position is exactly this text.
pub fn Pen.has_shown(self, text: Str, since: Size) -> Bool {
  var rest = text
  for command in @commands[since..] {
    match command {
      :print(safe) => rest = rest.strip_prefix(safe.text) else return false
      :line_break => return false
      :restyle(_) | :link(_) => {}
    }
  }

  rest.is_empty()
}

pub fn Pen.finish(take self) -> List<Command> {
  claim look_after(result) == Look {} and link_after(result) is none
  claim every command in result { is_declared(command, old @terminal) }

  @restyle(Look {})
  @relink(none)
  take @commands
}

fn Pen.restyle(edit self, look: Look) {
  proved require look.is_supported(@terminal)

  claim look_after(@commands) == look and @terminal == old @terminal
  claim if look_after(old @commands) == look { @commands == old @commands }

  if look == @look { return }
  @commands.push(:restyle(transition(@look, look)))
  @look = look
}

fn Pen.relink(edit self, link: Address?) {
  proved require link is none or @terminal.links

  claim link_after(@commands) == link and @look == old @look and @terminal == old @terminal
  claim if link_after(old @commands) == link { @commands == old @commands }

  if link == @link { return }
  @commands.push(:link(link))
  @link = link
}
