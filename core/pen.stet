// Collects the commands for some output. It tracks the terminal's state, and changes that only when
// there's something to show.
import ./abilities { Terminal }
import ./address { Address }
import ./commands { Command, can_print, link_text, played, transition }
import ./safe_text { SafeText, made_safe }
import ./screen { Cell, Screen, painted, text_of }
import ./style { Look }

pub type Pen {
  pub readonly terminal: Terminal,
  // How many bytes of text have been shown.
  pub readonly position: Size = 0,
  commands: List<Command> = [],
  look: Look = Look {},
  link: Address? = none,
}
  claim @look.is_supported(@terminal) and (@link is none or @terminal.links)
  // A strict screen accepts the commands, and each sequence has been followed by text.
  claim played(@commands, @terminal)
    == Screen { cells: played(@commands, @terminal).cells, look: @look, link: link_text(@link) }
  claim @position == played(@commands, @terminal).cells.size

// What has been shown so far.
pub spec fn Pen.cells(self) -> [Cell] { played(@commands, @terminal).cells }

pub fn Pen.new(terminal: Terminal) -> Pen {
  claim result.terminal == terminal and result.cells().is_empty()

  Pen { terminal }
}

pub fn Pen.print(edit self, text: Str, look: Look, link: Address?) {
  proved require look.is_supported(@terminal) and (link is none or @terminal.links)

  claim @terminal == old @terminal
  claim @cells()
    == (old self).cells() + painted(made_safe(text, @terminal.ascii_only), look, link_text(link))

  safe = SafeText.of(text, @terminal.ascii_only)
  if safe.text.is_empty() { return }
  @add(:print(safe), look, link)
}

// Many terminals fill the line that scrolls into view with the current background, so a line break
// never has one.
pub fn Pen.break_line(edit self, look: Look, link: Address?) {
  proved require look.is_supported(@terminal) and (link is none or @terminal.links)

  claim @terminal == old @terminal
  claim @cells()
    == (old self).cells() + painted("\n", Look { ..look, background: :default }, link_text(link))

  @add(:line_break, Look { ..look, background: :default }, link)
}

fn Pen.add(edit self, take command: Command, look: Look, link: Address?) {
  proved require look.is_supported(@terminal) and (link is none or @terminal.links)
  proved require can_print(shown_by(command), @terminal)

  claim @terminal == old @terminal
  claim @cells() == (old self).cells() + painted(shown_by(command), look, link_text(link))

  spec cells = @cells()
  spec text = shown_by(command)
  @position += shown_by(command).size
  restyle(edit @commands, edit @look, look)
  relink(edit @commands, edit @link, link)
  spec ready = played(@commands, @terminal)
  prove ready.reading is :text
    and ready.cells == cells
    and ready.look == look
    and ready.link == link_text(link)
  @commands.push(command)
  prove played(@commands, @terminal) == ready.draw(text)
}

fn shown_by(command: Command) -> Str {
  match command {
    :print(safe) => safe.text
    :line_break => "\n"
    :restyle(_) | :link(_) => ""
  }
}

// Whether all that has been shown since an earlier position is exactly this text.
pub fn Pen.has_shown(self, text: Str, since: Size) -> Bool {
  claim if since <= @position { result == (text_of(@cells()[since..]) == text) }

  @position - since == text.size and @ends_with(text)
}

fn Pen.ends_with(self, text: [u8]) -> Bool {
  claim result == text_of(@cells()).ends_with(text)

  var rest = text
  for at, command in reverse @commands {
    invariant played(@commands[..at], @terminal).reading is :text
    invariant text_of(@cells()).ends_with(text)
      == text_of(played(@commands[..at], @terminal).cells).ends_with(rest)

    shown = shown_by(command).bytes
    if shown.ends_with(rest) { return true }
    rest = rest.strip_suffix(shown) else return false
  }

  rest.is_empty()
}

pub fn Pen.finish(take self) -> List<Command> {
  claim played(result, old @terminal).is_at_rest()
  claim played(result, old @terminal).cells == (old self).cells()

  restyle(edit @commands, edit @look, Look {})
  relink(edit @commands, edit @link, none)
  take @commands
}

fn restyle(edit commands: List<Command>, edit current: Look, look: Look) {
  if look == current { return }
  commands.push(:restyle(transition(current, look)))
  current = look
}

fn relink(edit commands: List<Command>, edit current: Address?, link: Address?) {
  if link != current { commands.push(:link(link)) }

  // An equal address is kept too, since it's only quick to compare with its own copies.
  current = link
}
