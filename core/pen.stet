// Writes the commands for some output. It tracks the terminal's state, and changes that only when
// there's something to show.
import ./abilities { Terminal }
import ./address { Address }
import ./commands { Command, can_print, is_harmless, link_text, spell, transition }
import ./safe_text { SafeText, made_safe }
import ./screen { Cell, Screen, painted }
import ./style { Look }

pub type Pen {
  pub readonly terminal: Terminal,
  output: Text = "",
  look: Look = Look {},
  link: Address? = none,
}
  claim @look.is_supported(@terminal) and (@link is none or @terminal.links)
  // A strict screen accepts the output, and each sequence has been followed by text.
  claim Screen {}.receive(@output, @terminal) == Screen {
    cells: Screen {}.receive(@output, @terminal).cells,
    look: @look,
    link: link_text(@link),
  }
  claim is_harmless(@output)

// What has been shown so far.
pub spec fn Pen.cells(self) -> [Cell] { Screen {}.receive(@output, @terminal).cells }

pub fn Pen.new(terminal: Terminal) -> Pen {
  claim result.terminal == terminal and result.cells().is_empty()

  Pen { terminal }
}

pub fn Pen.print(edit self, text: Str, look: Look, link: Address?) {
  proved require look.is_supported(@terminal) and (link is none or @terminal.links)

  claim @terminal == old @terminal
  claim @cells()
    == (old self).cells() + painted(made_safe(text, @terminal.ascii_only), look, link_text(link))

  safe = SafeText.of(text, @terminal.ascii_only)
  if safe.text.is_empty() { return }
  @add(:print(safe), look, link)
}

// Many terminals fill the line that scrolls into view with the current background, so a line break
// never has one.
pub fn Pen.break_line(edit self, look: Look, link: Address?) {
  proved require look.is_supported(@terminal) and (link is none or @terminal.links)

  claim @terminal == old @terminal
  claim @cells()
    == (old self).cells() + painted("\n", Look { ..look, background: :default }, link_text(link))

  @add(:line_break, Look { ..look, background: :default }, link)
}

fn Pen.add(edit self, command: Command, look: Look, link: Address?) {
  proved require look.is_supported(@terminal) and (link is none or @terminal.links)
  proved require can_print(shown_by(command), @terminal)

  claim @terminal == old @terminal
  claim @cells() == (old self).cells() + painted(shown_by(command), look, link_text(link))

  spec cells = @cells()
  spec text = shown_by(command)
  restyle(edit @output, edit @look, look)
  relink(edit @output, edit @link, link)
  spec ready = Screen {}.receive(@output, @terminal)
  prove ready.reading is :text
    and ready.cells == cells
    and ready.look == look
    and ready.link == link_text(link)
  spell(edit @output, command)
  prove Screen {}.receive(@output, @terminal) == ready.draw(text)
}

fn shown_by(command: Command) -> Str {
  match command {
    :print(safe) => safe.text
    :line_break => "\n"
    :restyle(_) | :link(_) => ""
  }
}

pub fn Pen.finish(take self) -> Text {
  claim is_harmless(result)
  claim Screen {}.receive(result, old @terminal).is_at_rest()
  claim Screen {}.receive(result, old @terminal).cells == (old self).cells()

  restyle(edit @output, edit @look, Look {})
  relink(edit @output, edit @link, none)
  take @output
}

fn restyle(edit output: Text, edit current: Look, look: Look) {
  if look == current { return }
  spell(edit output, :restyle(transition(current, look)))
  current = look
}

fn relink(edit output: Text, edit current: Address?, link: Address?) {
  if link != current { spell(edit output, :link(link)) }

  // An equal address is kept too, since it's only quick to compare with its own copies.
  current = link
}
