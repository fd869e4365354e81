// Splits text into what a reader sees as single characters.
import unicode { Graphemes }
import ./safe_text { escape, needs_escape }

// How many bytes of the text it stands for, and how many columns it takes.
pub data Glyph { size: Size, width: Size }

pub type Glyphs { plain: Graphemes, rest: Str, ascii_only: Bool }

pub fn glyphs(text: Str, ascii_only: Bool) -> Glyphs {
  Glyphs { plain: unicode.graphemes(""), rest: text, ascii_only }
}

// An escape stands alone, so only the text between escapes is joined into graphemes.
pub Glyphs is Iterator {
  fn next(edit self) -> Glyph? {
    claim if result is some(glyph) { glyph.size > 0 }

    if @plain.rest.is_empty() {
      (plain, rest) = unicode.split_prefix_where(@rest, c => not needs_escape(c, @ascii_only))
      @plain = unicode.graphemes(plain)
      @rest = rest
    }

    if @plain.next() is some(grapheme) {
      return Glyph { size: grapheme.size, width: grapheme_width(grapheme) }
    }

    c = try @rest.next_char()
    Glyph { size: c.utf8_size(), width: escape(c).size }
  }
}

// std gives no column to format characters, but the signs that go before a number are drawn.
fn grapheme_width(grapheme: Str) -> Size {
  var width = unicode.display_width(grapheme)
  for c in grapheme.chars {
    if is_prefixed_sign(c) { width += 1 }
  }

  width
}

// Unicode calls these prepended concatenation marks. One is the Arabic end of verse.
fn is_prefixed_sign(c: Char) -> Bool {
  Int(c) is 0x600..=0x605 | 0x6dd | 0x70f | 0x890 | 0x891 | 0x8e2 | 0x110bd | 0x110cd
}

pub fn text_width(text: Str, ascii_only: Bool) -> Size {
  glyphs(text, ascii_only).map(glyph => glyph.width).sum()
}
