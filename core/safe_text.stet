// Text that a terminal can only display, and never obey.

part proofs/safe_text

// Its field is private, so `SafeText.of` is the only way for text to reach the output.
pub type SafeText { pub readonly text: Text }
  claim every c in @text.chars { not is_control(c) }
  claim every byte in @text.bytes { byte >= ' ' and byte != 0x7f }

// The characters that a terminal may act on: C0, DEL and C1, the line and paragraph separators, and
// the marks that reorder text.
pub spec fn is_control(c: Char) -> Bool {
  Int(c) is 0..=0x1f | 0x7f..=0x9f | 0x61c | 0x200e | 0x200f | 0x2028..=0x202e | 0x2066..=0x2069
}

// What text is shown as. Each control character becomes an escape, and the rest is left alone.
pub spec fn made_safe(text: Str, ascii_only: Bool) -> [u8] {
  claim every byte in result { byte != '\n' }

  text.chars.remaining().flat_map(c => shown_as(c, ascii_only))
}

spec fn shown_as(c: Char, ascii_only: Bool) -> [u8] {
  // These stand for the bytes of a file name that aren't UTF-8.
  is_stray_byte = Int(c) is 0x10fe80..=0x10feff
  if is_control(c) or is_stray_byte or (ascii_only and Int(c) > 0x7f) { escape(c) } else { "{c}" }
}

// Spells out each control character in ASCII, as in `\n` or `\x1b`. With `ascii_only`, it does the
// same for everything outside ASCII, since a terminal that doesn't know UTF-8 would take some of
// those bytes for C1 controls.
pub fn SafeText.of(text: Str, ascii_only: Bool) -> SafeText {
  spec is_clean = every c in text.chars { not needs_escape(c, ascii_only) }
  claim if is_clean { result.text == text }
  claim result.text == made_safe(text, ascii_only)
  claim if ascii_only {
    every byte in result.text.bytes { byte < 0x80 }
  }

  var shown = ""
  for c in text.chars {
    invariant if is_clean { shown + _rest == text }
    invariant shown + made_safe(_rest, ascii_only) == made_safe(text, ascii_only)

    if needs_escape(c, ascii_only) { shown.add(escape(c)) } else { shown.push_char(c) }
  }

  SafeText { text: shown }
}

// What follows the text in `shown`, if that starts with the text as it's made safe.
pub fn strip_shown(shown: [u8], text: Str, ascii_only: Bool) -> [u8]? {
  from shown
  claim (result is not none) == shown.starts_with(made_safe(text, ascii_only))
  claim if result is some(rest) { shown == made_safe(text, ascii_only) + rest }

  // Escapes only add to a text, so a long one needn't be read.
  proof never_shrinks(text, ascii_only)
  if text.size > shown.size { return none }
  shown.strip_prefix(SafeText.of(text, ascii_only).text)
}

pub fn needs_escape(c: Char, ascii_only: Bool) -> Bool {
  c.is_unsafe_to_print() or (ascii_only and Int(c) > 0x7f)
}

pub fn escape(c: Char) -> Text {
  claim every byte in result.bytes { ' ' <= byte <= '~' }
  claim result.size >= 2 and result[0] == '\\'
  claim result.size >= c.utf8_size()
  claim never panics

  match c {
    '\t' => `\t`
    '\n' => `\n`
    '\r' => `\r`
    _ if Int(c) <= 0x7f => "\\x{Int(c).hex(2)}"
    else => "\\u\{{Int(c).hex(4)}}"
  }
}
