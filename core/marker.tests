// Every character that's printed as it is, and not as an escape.
fn unescaped_chars() -> List<Char> {
  var chars = List<Char>()
  for code in 0..=0x10ffff {
    if Char.of(u32(code)) is some(c) and not c.is_unsafe_to_print() { chars.push(c) }
  }

  chars
}

// These are letters, marks and symbols by their category, but their glyphs are empty.
fn has_empty_glyph(c: Char) -> Bool { Int(c) is 0x2800 | 0x13441 | 0x13442 | 0x16fe4 | 0x1d159 }

fn draws_nothing(c: Char) -> Bool {
  unicode.category(c) is :space_separator | :format
    or unicode.is_default_ignorable(c)
    or has_empty_glyph(c)
}

test "a character is a marker exactly if it draws something in a column of its own" {
  for c in unescaped_chars() {
    is_visible = unicode.display_width("{c}") > 0 and not draws_nothing(c)
    expect (Int(c), Marker.around("{c}", "*").is_blank()) == (Int(c), not is_visible)
  }
}

test "what draws nothing never changes how a marker reads, wherever it's put" {
  // The accents are out of their canonical order.
  marker = "<e\u{301}\u{323}>".char_list()
  plain = seen(Text.from_chars(marker), false)
  for c in unescaped_chars().filter(draws_nothing) {
    for at in 0..=marker.size {
      expect seen(Text.from_chars(marker[..at] + [c] + marker[at..]), false) == plain
    }
  }
}
