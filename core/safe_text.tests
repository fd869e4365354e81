fn shown(text: Str) -> Text { SafeText.of(text, false).text }

test shown {
  ""                      => ""
  "plain, é, 日本 and 👩‍💻" => "plain, é, 日本 and 👩‍💻"
  `C:\new`                => `C:\new`
  "\u{1b}[2J"             => `\x1b[2J`
  "a\tb\r\n"              => `a\tb\r\n`
  "\u{0}\u{7}\u{8}\u{7f}" => `\x00\x07\x08\x7f`
  "\u{9b}31m"             => `\u{009b}31m`
  "evil\u{202e}txt.exe"   => `evil\u{202e}txt.exe`
  "a\u{2028}b"            => `a\u{2028}b`
  "a\u{10feff}"           => `a\u{10feff}`
}

test "no two characters have the same escape" {
  var escapes = Set<Text>(), count = 0
  for code in 0..=0x10ffff {
    c = Char.of(u32(code)) else continue
    escapes.add(escape(c))
    count += 1
  }

  expect escapes.size == count
}

test "a terminal without Unicode gets escapes for the rest too" {
  expect SafeText.of("Û and 👩", true).text == `\u{00db} and \u{1f469}`
}

test "no character is lost, and none comes out as a control" {
  for code in 0..=0x10ffff {
    c = Char.of(u32(code)) else continue
    text = Text.from_chars([c])
    expect not shown(text).is_empty() and not shown(text).has_controls()
    expect SafeText.of(text, true).text.bytes.all(byte => ' ' <= byte <= '~')
  }
}
