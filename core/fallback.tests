test "a vivid color doesn't fall back on a gray" {
  styles = alternatives(Style { foreground: :rgb(0x859900) }, Terminal { colors: :ansi16 })
  expect not styles.is_empty()
    and styles.all(style => style.foreground is not some(:palette(7 | 8 | 15)))
}

test "a gray that dim would hide comes back in a fallback that isn't dim" {
  var terminal = Terminal { colors: :ansi8, bold: true, dim: true }
  terminal.named_colors[7] = 0x333333
  styles = alternatives(Style { foreground: :rgb(0x808080), weight: :dim }, terminal)
  expect styles[0].weight == :dim and styles.any(style => style.weight == :bold)
  expect styles.all(style => (style.foreground == :palette(7)) == (style.weight != :dim))
}
