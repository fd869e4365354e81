// A document without its nesting: what it shows, in order, each piece with its look and link.
import ./abilities { Terminal }
import ./address { Address }
import ./commands { is_harmless, link_text }
import ./marker { Brackets }
import ./pen { Pen }
import ./safe_text { made_safe, strip_shown }
import ./screen { Cell, Screen, painted, text_of }
import ./style { Look }

pub data Piece { content: Content, look: Look, link: Address? }

pub type Content =
  // Its control characters haven't been spelled out yet.
  | text(Str)
  | address(Address)
  | line_break
  // The two sides of a role's marker.
  | open(read Brackets)
  | close(read Brackets)

pub fn Piece.text(self) -> Str {
  match @content {
    :text(text) => text
    :address(address) => address.text()
    :line_break => "\n"
    :open(brackets) => brackets.open
    :close(brackets) => brackets.close
  }
}

// Whether the terminal can show text in this look and link, and a reader can read it.
pub spec fn can_show(look: Look, link: Address?, terminal: Terminal) -> Bool {
  look.is_supported(terminal) and look.is_legible(terminal) and (link is none or terminal.links)
}

pub spec fn Piece.suits(self, terminal: Terminal) -> Bool { can_show(@look, @link, terminal) }

pub spec fn Piece.cells(self, terminal: Terminal) -> [Cell] {
  if @content is :line_break {
    painted("\n", Look { ..@look, background: :default }, link_text(@link))
  } else {
    painted(made_safe(@text(), terminal.ascii_only), @look, link_text(@link))
  }
}

pub spec fn all_suit(pieces: [Piece], terminal: Terminal) -> Bool {
  every piece in pieces { piece.suits(terminal) }
}

pub spec fn is_unbroken(pieces: [Piece]) -> Bool {
  every piece in pieces { piece.content is not :line_break }
}

// The cells that the pieces fill.
pub spec fn filled(pieces: [Piece], terminal: Terminal) -> [Cell] {
  pieces.flat_map(piece => piece.cells(terminal))
}

// Whether the pieces show exactly this text. It reads no further than the text goes.
pub fn read_as(pieces: [Piece], text: [u8], terminal: Terminal) -> Bool {
  claim result == (text_of(filled(pieces, terminal)) == text)

  var rest = text
  for at, piece in pieces {
    invariant (text_of(filled(pieces, terminal)) == text)
      == (text_of(filled(pieces[at..], terminal)) == rest)

    after = if piece.content is :line_break {
      rest.strip_prefix("\n")
    } else {
      strip_shown(rest, piece.text(), terminal.ascii_only)
    }

    rest = after else return false
  }

  rest.is_empty()
}

// The text that makes a terminal show the pieces.
pub fn write(pieces: [Piece], terminal: Terminal) -> Text {
  proved require all_suit(pieces, terminal)

  claim Screen {}.receive(result, terminal).is_at_rest()
  claim Screen {}.receive(result, terminal).cells == filled(pieces, terminal)
  claim is_harmless(result)

  var pen = Pen.new(terminal)
  for at, piece in pieces {
    invariant pen.terminal == terminal and pen.cells() == filled(pieces[..at], terminal)

    if piece.content is :line_break {
      pen.break_line(piece.look, piece.link)
    } else {
      pen.print(piece.text(), piece.look, piece.link)
    }
  }

  pen.finish()
}
