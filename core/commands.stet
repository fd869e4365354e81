// What a terminal is sent, and how each command is spelled.
import ./abilities { Color, Terminal }
import ./address { Address }
import ./safe_text { SafeText, is_control }
import ./screen {
  Codes, Screen, is_text, listed, receives_in_turn, receives_link, receives_numbers, receives_sgr,
  receives_text,
}
import ./style { Look, Weight }

part proofs/commands

// One parameter of an SGR (Select Graphic Rendition) sequence.
pub type Code =
  | reset
  | foreground(Color)
  | background(Color)
  | weight(Weight)
  | italic(Bool)
  | underline(Bool)
  | strikethrough(Bool)

// A `:link` ends any link that's open, and starts another if it has an address.
pub type Command = print(SafeText) | line_break | restyle(List<Code>) | link(Address?)

// What a terminal does with some codes.
pub spec fn after_codes(start: Look, codes: [Code]) -> Look {
  last = codes.last() else return start
  look = after_codes(start, codes[..codes.size - 1])
  match last {
    :reset => Look {}
    :foreground(foreground) => Look { ..look, foreground }
    :background(background) => Look { ..look, background }
    :weight(weight) => Look { ..look, weight }
    :italic(italic) => Look { ..look, italic }
    :underline(underline) => Look { ..look, underline }
    :strikethrough(strikethrough) => Look { ..look, strikethrough }
  }
}

// Whether the terminal has declared the feature that the code turns on or off.
pub spec fn Code.is_declared(self, terminal: Terminal) -> Bool {
  has_colors = terminal.colors != :no_color
  match self {
    :reset => has_colors
      or terminal.bold
      or terminal.dim
      or terminal.italic
      or terminal.underline
      or terminal.strikethrough
    :foreground(color) | :background(color) => has_colors and terminal.has_color(color)
    :weight(:normal) => terminal.bold or terminal.dim
    :weight(:bold) => terminal.bold
    :weight(:dim) => terminal.dim
    :italic(_) => terminal.italic
    :underline(_) => terminal.underline
    :strikethrough(_) => terminal.strikethrough
  }
}

// Whether the codes never turn bold on while the text is dim, or dim while it's bold.
pub spec fn never_mix_weights(start: Look, codes: [Code]) -> Bool {
  last = codes.last() else return true
  earlier = codes[..codes.size - 1]
  never_mix_weights(start, earlier)
    and (last is not :weight(:bold | :dim) or after_codes(start, earlier).weight == :normal)
}

// What a command is meant to do to a screen.
pub spec fn play(screen: Screen, command: Command, terminal: Terminal) -> Screen {
  if screen.reading is not :text { return screen }
  match command {
    :print(safe) if can_print(safe.text, terminal) => screen.draw(safe.text)
    :line_break => screen.draw("\n")
    :restyle(codes) if can_obey(screen.look, codes, terminal) => {
      screen.restyle(after_codes(screen.look, codes))
    }
    :link(address) => screen.relink(link_text(address), terminal)
    else => screen.expecting(:refused)
  }
}

pub spec fn can_print(text: [u8], terminal: Terminal) -> Bool {
  not text.is_empty() and every byte in text { is_text(byte, terminal) }
}

pub spec fn can_obey(look: Look, codes: [Code], terminal: Terminal) -> Bool {
  never_mix_weights(look, codes) and every code in codes { code.is_declared(terminal) }
}

pub spec fn link_text(link: Address?) -> [u8] {
  if link is some(address) { address.text() } else { [] }
}

// The codes that take a terminal from one look to another. They either change just what differs, or
// reset it and start again, whichever takes fewer bytes.
pub fn transition(from: Look, to: Look) -> List<Code> {
  claim after_codes(from, result) == to
  claim result.is_empty() == (from == to)
  claim never_mix_weights(from, result)
  claim every terminal: Terminal {
    if from.is_supported(terminal) and to.is_supported(terminal) {
      every code in result { code.is_declared(terminal) }
    }
  }

  if from == to { return [] }
  var in_place = List<Code>(), afresh: List<Code> = [:reset]
  add_changes(edit in_place, from, to)
  add_changes(edit afresh, Look {}, to)
  if parameters(afresh).size < parameters(in_place).size { afresh } else { in_place }
}

fn add_changes(edit codes: List<Code>, from: Look, to: Look) {
  claim every start: Look {
    if after_codes(start, old codes) == from { after_codes(start, codes) == to }
  }

  claim every start: Look {
    if after_codes(start, old codes) == from and never_mix_weights(start, old codes) {
      never_mix_weights(start, codes)
    }
  }

  if from.weight != to.weight {
    // Bold doesn't turn dim off, or dim bold.
    if from.weight != :normal { codes.push(:weight(:normal)) }
    if to.weight != :normal { codes.push(:weight(to.weight)) }
  }

  if from.italic != to.italic { codes.push(:italic(to.italic)) }
  if from.underline != to.underline { codes.push(:underline(to.underline)) }
  if from.strikethrough != to.strikethrough { codes.push(:strikethrough(to.strikethrough)) }
  if from.foreground != to.foreground { codes.push(:foreground(to.foreground)) }
  if from.background != to.background { codes.push(:background(to.background)) }
}

// Whether the only control characters are line feeds and the starts of sequences. The screen reads
// bytes, so it doesn't know those outside ASCII.
pub spec fn is_harmless(output: Str) -> Bool {
  every c in output.chars { c is '\n' | '\u{1b}' or not is_control(c) }
}

pub fn spell(edit output: Text, command: Command) {
  claim every terminal: Terminal {
    meant = play(Screen {}.receive(old output, terminal), command, terminal)
    if meant.reading is :text { Screen {}.receive(output, terminal) == meant }
  } by {
    spelling_is_obeyed(old output, command, terminal)
  }

  claim if is_harmless(old output) { is_harmless(output) }

  match command {
    :print(safe) => output.add(safe.text)
    :line_break => output.push('\n')
    :restyle(codes) => output.add("\u{1b}[{parameters(codes)}m")
    :link(address) => output.add("\u{1b}]8;;{address?.text() else ""}\u{1b}\\")
  }

  prove output == old output + spelled(command)
}

fn parameters(codes: [Code]) -> Text {
  claim result == spelled_codes(codes)
  claim every byte in result.bytes { '0' <= byte <= ';' }

  codes.map(parameter).join(";")
}

fn parameter(code: Code) -> Text {
  claim result == spelled_code(code)
  claim every byte in result.bytes { '0' <= byte <= ';' }

  match code {
    :reset => "0"
    :foreground(color) => color_parameter(color, 30)
    :background(color) => color_parameter(color, 40)
    :weight(:normal) => "22"
    :weight(:bold) => "1"
    :weight(:dim) => "2"
    :italic(is_on) => if is_on { "3" } else { "23" }
    :underline(is_on) => if is_on { "4" } else { "24" }
    :strikethrough(is_on) => if is_on { "9" } else { "29" }
  }
}

// `black` is the layer's parameter for black, from which its others follow.
fn color_parameter(color: Color, black: u8) -> Text {
  base = Int(black)
  match color {
    :default => "{base + 9}"
    :palette(index) if index < 8 => "{base + index}"
    :palette(index) if index < 16 => "{base + 60 + (index - 8)}"
    :palette(index) => "{base + 8};5;{index}"
    :rgb(rgb) => "{base + 8};2;{rgb >> 16};{u8.wrap(rgb >> 8)};{u8.wrap(rgb)}"
  }
}
