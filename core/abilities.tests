fn nearest(depth: ColorDepth, wanted: Color) -> Color? {
  Terminal { colors: depth }.nearest_colors(wanted, :foreground).first()
}

test nearest {
  :true_color, :rgb(0x123456) => :rgb(0x123456)
  :true_color, :palette(1)    => :palette(1)
  :ansi256, :rgb(0xff8700)    => :palette(208)
  :ansi256, :rgb(0xfe0101)    => :palette(196)
  :ansi256, :rgb(0x777777)    => :palette(243)
  :ansi16, :palette(196)      => :palette(9)
  :ansi16, :rgb(0x808080)     => :palette(8)
  :ansi8, :palette(9)         => :palette(1)
  :ansi8, :palette(12)        => :palette(4)
  :no_color, :default         => :default
  :no_color, :palette(1)      => none
}

test "a muted color stays a color, and a gray stays gray" {
  expect nearest(:ansi16, :rgb(0x859900)) == :palette(2)
  expect nearest(:ansi16, :rgb(0x268bd2)) == :palette(12)
  expect nearest(:ansi8, :rgb(0x909090)) == :palette(7)
}

test "the terminal's own named colors decide which is nearest" {
  var terminal = Terminal { colors: :ansi16 }
  terminal.named_colors[3] = 0xff8800
  expect terminal.nearest_colors(:rgb(0xff8000), :foreground).first() == :palette(3)
}

test "each of the cube's colors and the grays is nearest to itself" {
  terminal = Terminal { colors: :ansi256 }
  for index in 16..256 {
    expect nearest(:ansi256, :rgb(terminal.palette_rgb(u8(index)))) == :palette(u8(index))
  }
}

test "a pipe has no abilities, and NO_COLOR leaves the emphasis" {
  expect Terminal.of(:plain) == Terminal {}
  expect Terminal.of(:no_color) == Terminal { bold: true, underline: true }
  expect Terminal.of(:ansi256) == Terminal { colors: :ansi256, bold: true, underline: true }
}

test "the named colors are xterm's, and bold brightens the first eight" {
  terminal = Terminal { bold: true }
  for index, rgb in terminal.named_colors {
    // The bits of a color's number are its red, green and blue. Four colors don't follow that.
    channels = (index & 1) * 0x10000 + ((index >> 1) & 1) * 0x100 + ((index >> 2) & 1)
    expect rgb == match index {
      4 => 0x0000ee
      7 => 0xe5e5e5
      8 => 0x7f7f7f
      12 => 0x5c5cff
      else => channels * if index < 8 { 0xcd } else { 0xff }
    }

    expect terminal.bold_shade(:palette(u8(index))) == Shade.of(terminal.named_colors[index | 8])
  }
}

test "none of the cube's tinted colors counts as a gray" {
  for index in 16..256 {
    rgb = Terminal {}.palette_rgb(u8(index))
    expect Shade.of(rgb).is_gray() == (rgb % 0x010101 == 0)
  }
}
