// A strict terminal, for claims to describe output with. It reads a byte at a time, by ECMA-48 and
// xterm's documentation, and refuses anything that's undeclared, malformed or not needed.
import ./abilities { Color, Terminal }
import ./style { Look }

part proofs/screen

// One byte of text, as it was drawn. The link is empty if none was open.
pub spec data Cell { byte: u8, look: Look, link: List<u8> }

// By default, it's in the default style, with no link open and no sequence under way.
pub spec data Screen {
  cells: List<Cell> = [],
  look: Look = Look {},
  link: List<u8> = [],
  // Whether a sequence has set these, and no text has followed it yet.
  is_look_unused: Bool = false,
  is_link_unused: Bool = false,
  reading: Reading = :text,
}

pub spec type Reading =
  | text
  // What has come since an escape character.
  | escape(List<u8>)
  | codes(Codes)
  | address(List<u8>)
  | address_end(List<u8>)
  // Nothing leads out of this.
  | refused

// An SGR sequence so far: the look that it gives, the numbers of an unfinished code, and the number
// that's being read.
pub spec data Codes { look: Look, numbers: List<Int> = [], number: Int? = none }

pub spec fn painted(text: [u8], look: Look, link: [u8]) -> [Cell] {
  text.map(byte => Cell { byte, look, link })
}

pub spec fn text_of(cells: [Cell]) -> [u8] { cells.map(cell => cell.byte) }

// Whether the screen refused nothing, and is back in its default style with no link open.
pub spec fn Screen.is_at_rest(self) -> Bool {
  @reading is :text and @look == Look {} and @link.is_empty()
}

pub spec fn Screen.receive(self, bytes: [u8], terminal: Terminal) -> Screen {
  last = bytes.last() else return self
  @receive(bytes[..bytes.size - 1], terminal).step(last, terminal)
}

pub spec fn Screen.step(self, byte: u8, terminal: Terminal) -> Screen {
  match @reading {
    :text if byte == 0x1b => @expecting(:escape([]))
    :text if is_text(byte, terminal) => @draw([byte])
    :escape([]) if byte == '[' => @expecting(:codes(Codes { look: @look }))
    :escape(start) if start + [byte] == "]8;;" => @expecting(:address([]))
    :escape(start) if start.size < 3 => @expecting(:escape(start + [byte]))
    :codes(codes) if '0' <= byte <= '9' => {
      @expecting(:codes(Codes { ..codes, number: 10 * (codes.number else 0) + (byte - '0') }))
    }
    :codes(codes) if byte == ';' and codes.end_number(terminal) is some(next) => {
      @expecting(:codes(next))
    }
    :codes(codes) if byte == 'm' and codes.end_number(terminal) is some(next) => {
      if next.numbers.is_empty() { @restyle(next.look) } else { @expecting(:refused) }
    }
    :address(address) if '!' <= byte <= '~' => @expecting(:address(address + [byte]))
    :address(address) if byte == 0x1b => @expecting(:address_end(address))
    :address_end(address) if byte == '\\' => @relink(address, terminal)
    else => @expecting(:refused)
  }
}

pub spec fn is_text(byte: u8, terminal: Terminal) -> Bool {
  byte == '\n' or ' ' <= byte <= '~' or (byte >= 0x80 and not terminal.ascii_only)
}

pub spec fn Screen.expecting(self, reading: Reading) -> Screen { Screen { ..self, reading } }

pub spec fn Screen.draw(self, text: [u8]) -> Screen {
  Screen { cells: @cells + painted(text, @look, @link), look: @look, link: @link }
}

// A sequence is only needed if it changes something, and isn't the second for one piece of text.
pub spec fn Screen.restyle(self, look: Look) -> Screen {
  if look == @look or @is_look_unused { return @expecting(:refused) }
  Screen { ..self, look, is_look_unused: true, reading: :text }
}

pub spec fn Screen.relink(self, link: [u8], terminal: Terminal) -> Screen {
  if not terminal.links or link == @link or @is_link_unused { return @expecting(:refused) }
  Screen { ..self, link, is_link_unused: true, reading: :text }
}

pub spec fn Codes.end_number(self, terminal: Terminal) -> Codes? {
  numbers = @numbers + [try @number]
  is_unfinished =
    numbers[0] is 38 | 48 and (numbers.size < 3 or (numbers[1] == 2 and numbers.size < 5))
  if is_unfinished { return Codes { look: @look, numbers } }
  Codes { look: try obey(@look, numbers, terminal) }
}

// Terminals disagree about text that's both bold and dim, so that's refused too.
pub spec fn obey(look: Look, code: [Int], terminal: Terminal) -> Look? {
  has_weights = terminal.bold or terminal.dim
  has_lines = terminal.underline or terminal.strikethrough
  has_styles = terminal.colors != :no_color or has_weights or terminal.italic or has_lines
  match code {
    [0] if has_styles => Look {}
    [1] if terminal.bold and look.weight != :dim => Look { ..look, weight: :bold }
    [2] if terminal.dim and look.weight != :bold => Look { ..look, weight: :dim }
    [22] if has_weights => Look { ..look, weight: :normal }
    [3 | 23] if terminal.italic => Look { ..look, italic: code[0] == 3 }
    [4 | 24] if terminal.underline => Look { ..look, underline: code[0] == 4 }
    [9 | 29] if terminal.strikethrough => Look { ..look, strikethrough: code[0] == 9 }
    [30..=39 | 90..=97, ..] => Look { ..look, foreground: try color(code[0], code[1..], terminal) }
    [40..=49 | 100..=107, ..] => {
      Look { ..look, background: try color(code[0] - 10, code[1..], terminal) }
    }
    else => none
  }
}

spec fn color(first: Int, rest: [Int], terminal: Terminal) -> Color? {
  depth = terminal.colors
  if depth == :no_color { return none }
  match rest {
    [] if first == 39 => :default
    [] if 30 <= first <= 37 => :palette(u8(first - 30))
    [] if 90 <= first <= 97 and depth != :ansi8 => :palette(u8(first - 82))
    [5, 0..=255] if first == 38 and depth is :ansi256 | :true_color => :palette(u8(rest[1]))
    [2, 0..=255, 0..=255, 0..=255] if first == 38 and depth == :true_color => {
      :rgb(u32(rest[1] * 0x10000 + rest[2] * 0x100 + rest[3]))
    }
    else => none
  }
}
