fn differ(a: Rgb, b: Rgb) -> Bool { Shade.of(a).differs_from(Shade.of(b)) }

test differ {
  0xff0000, 0xff0000 => false
  0xff0000, 0xfe0000 => false
  0x000000, 0x080808 => false
  0xff0000, 0xff8700 => true
  0x00cd00, 0x00cdcd => true
  0x808080, 0xc0c0c0 => true
}

test "black and white are a thousand apart" {
  expect Shade.of(0x000000) == Shade { lightness: 0, a: 0, b: 0 }
  expect Shade.of(0xffffff) == Shade { lightness: 1000, a: 0, b: 0 }
}

// The a and b are the published ones, and the lightness is that after the toe.
test "the primaries are where Oklab puts them" {
  expect Shade.of(0xff0000) == Shade { lightness: 568, a: 225, b: 126 }
  expect Shade.of(0x00ff00) == Shade { lightness: 845, a: -234, b: 179 }
  expect Shade.of(0x0000ff) == Shade { lightness: 367, a: -32, b: -312 }
}

test "every color has a shade, and can be read on black or on white" (rgb: Rgb) {
  shade = Shade.of(rgb)
  expect shade.is_legible_on(Shade.of(0x000000)) or shade.is_legible_on(Shade.of(0xffffff))
  expect not shade.is_legible_on(shade)
}

fn hue_of(rgb: Rgb) -> Hue { Shade.of(rgb).hue() }

test "the named colors of xterm, Solarized and Catppuccin Mocha fall under their own names" {
  named: [Rgb; 6] = each(
    [0xcd0000, 0x00cd00, 0xcdcd00, 0x0000ee, 0xcd00cd, 0x00cdcd],
    [0xff0000, 0x00ff00, 0xffff00, 0x5c5cff, 0xff00ff, 0x00ffff],
    [0xdc322f, 0x859900, 0xb58900, 0x268bd2, 0xd33682, 0x2aa198],
    [0xf38ba8, 0xa6e3a1, 0xf9e2af, 0x89b4fa, 0xf5c2e7, 0x94e2d5],
  )
  expect named.map(hue_of) == [:red, :green, :yellow, :blue, :magenta, :cyan]
}
