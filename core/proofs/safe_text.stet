// What making text safe does to plain ASCII, to a text's parts and to its size.
part of safe_text

pub proof fn printable_ascii_is_safe(text: Str, ascii_only: Bool) {
  require every byte in text.bytes { ' ' <= byte <= '~' }

  claim made_safe(text, ascii_only) == text
}

pub proof fn splits(text: Str, front: Str, back: Str, ascii_only: Bool) {
  require text.bytes == front.bytes + back.bytes

  claim made_safe(text, ascii_only) == made_safe(front, ascii_only) + made_safe(back, ascii_only)
}

pub proof fn never_shrinks(text: Str, ascii_only: Bool) {
  claim made_safe(text, ascii_only).size >= text.size

  if text.bytes.decode_char(0) is some((c, size)) { never_shrinks(text[size..], ascii_only) }
}
