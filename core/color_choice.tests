import ./abilities { ColorDepth }

fn nearest(depth: ColorDepth, wanted: Color) -> Color? {
  best_background(wanted, Terminal { colors: depth })
}

test nearest {
  :true_color, :rgb(0x123456) => :rgb(0x123456)
  :true_color, :palette(1)    => :palette(1)
  :ansi256, :rgb(0xff8700)    => :palette(208)
  :ansi256, :rgb(0xfe0101)    => :palette(196)
  :ansi256, :rgb(0x777777)    => :palette(243)
  :ansi16, :palette(196)      => :palette(9)
  :ansi16, :rgb(0x808080)     => :palette(8)
  :ansi8, :palette(9)         => :palette(1)
  :ansi8, :palette(12)        => :palette(4)
  :no_color, :default         => :default
  :no_color, :palette(1)      => none
}

test "a muted color stays a color, and a gray stays gray" {
  expect nearest(:ansi16, :rgb(0x859900)) == :palette(2)
  expect nearest(:ansi16, :rgb(0x268bd2)) == :palette(12)
  expect nearest(:ansi8, :rgb(0x909090)) == :palette(7)
}

test "the terminal's own named colors decide which is nearest" {
  var terminal = Terminal { colors: :ansi16 }
  terminal.named_colors[3] = 0xff8800
  expect best_text_colors(Look { foreground: :rgb(0xff8000) }, terminal).first() == :palette(3)
}

test "each of the cube's colors and the grays is nearest to itself" {
  terminal = Terminal { colors: :ansi256 }
  for index in 16..256 {
    expect nearest(:ansi256, :rgb(terminal.palette_rgb(u8(index)))) == :palette(u8(index))
  }
}

test "where its hue is missing, a vivid color takes another hue before a nearer gray" {
  var terminal = Terminal { colors: :ansi8, named_colors: [0x909090; 16] }
  terminal.named_colors[4] = 0x0000ee
  expect best_background(:rgb(0x859900), terminal) == :palette(4)
  expect best_text_colors(Look { foreground: :rgb(0x859900) }, terminal) == [:palette(4)]

  // A muted color just takes the nearest.
  expect best_background(:rgb(0x8a9a70), terminal) == :palette(0)
}

test "a muted color may be replaced by a gray, but a gray is never its runner-up" {
  var terminal = Terminal { colors: :ansi8, named_colors: [0x909090; 16] }
  terminal.named_colors[1] = 0x949494
  (look, muted) = (Look { foreground: :palette(1) }, Color.rgb(0x8a9a70))
  expect best_text_colors(Look { foreground: muted }, terminal).first() == look.foreground
  expect runners_up(look, muted, terminal).is_empty()
}
