test "a pipe has no abilities, and NO_COLOR leaves the emphasis" {
  expect Terminal.of(:plain) == Terminal {}
  expect Terminal.of(:no_color) == Terminal { bold: true, underline: true }
  expect Terminal.of(:ansi256) == Terminal { colors: :ansi256, bold: true, underline: true }
}

test "the named colors are xterm's, and bold brightens the first eight" {
  terminal = Terminal { bold: true }
  for index, rgb in terminal.named_colors {
    // The bits of a color's number are its red, green and blue. Four colors don't follow that.
    channels = (index & 1) * 0x10000 + ((index >> 1) & 1) * 0x100 + ((index >> 2) & 1)
    expect rgb == match index {
      4 => 0x0000ee
      7 => 0xe5e5e5
      8 => 0x7f7f7f
      12 => 0x5c5cff
      else => channels * if index < 8 { 0xcd } else { 0xff }
    }

    expect terminal.bold_shade(:palette(u8(index))) == Shade.of(terminal.named_colors[index | 8])
  }
}

test "none of the cube's tinted colors counts as a gray" {
  for index in 16..256 {
    rgb = Terminal {}.palette_rgb(u8(index))
    expect Shade.of(rgb).is_gray() == (rgb % 0x010101 == 0)
  }
}
