// What a terminal can show, and how its colors appear.
import colors { ColorSupport }
import ./shade { Hue, Rgb, Shade }

// `:default` is the terminal's own color for text or for the background. The first 16 colors of the
// palette are the named ones, such as red, and the rest are xterm's color cube and its grays.
pub type Color = default | palette(u8) | rgb(Rgb)

pub type Layer = foreground | background

pub table ColorDepth | palette_size: Int {
  no_color           | 0
  ansi8              | 8
  ansi16             | 16
  ansi256            | 256
  true_color         | 256
}

// A terminal has only the abilities that are named, so `Terminal {}` describes a file or a pipe.
pub data Terminal {
  colors: ColorDepth = :no_color,
  bold: Bool = false,
  dim: Bool = false,
  italic: Bool = false,
  underline: Bool = false,
  strikethrough: Bool = false,
  // Whether it knows OSC 8 hyperlinks.
  links: Bool = false,
  // Whether text outside ASCII has to be spelled out.
  ascii_only: Bool = false,
  // How its default colors and its named ones appear. These decide which color is nearest, and
  // which are alike.
  foreground: Rgb = 0xe5e5e5,
  background: Rgb = 0x000000,
  named_colors: [Rgb; 16] = xterm_colors,
  // Whether bold text in one of the first 8 colors may be drawn in its bright version.
  bold_brightens: Bool = true,
}

const xterm_colors: [Rgb; 16] = [
  0x000000, 0xcd0000, 0x00cd00, 0xcdcd00, 0x0000ee, 0xcd00cd, 0x00cdcd, 0xe5e5e5,
  0x7f7f7f, 0xff0000, 0x00ff00, 0xffff00, 0x5c5cff, 0xff00ff, 0x00ffff, 0xffffff,
]

const cube_levels: [u32; 6] = [0, 95, 135, 175, 215, 255]

// Describes a terminal from what std's `terminal.palette` found out. That says nothing of links or
// of the rarer kinds of emphasis, so only bold and underline are assumed.
pub fn Terminal.of(support: ColorSupport) -> Terminal {
  depth: ColorDepth = match support {
    :plain => return Terminal {}
    :no_color => :no_color
    :ansi16 => :ansi16
    :ansi256 => :ansi256
    :true_color => :true_color
  }

  Terminal { colors: depth, bold: true, underline: true }
}

internal fn Terminal.has_color(self, color: Color) -> Bool {
  // The claims that output uses only declared colors all rest on this function.
  claim result == match @colors {
    :no_color => color is :default
    :ansi8 => color is :default | :palette(0..=7)
    :ansi16 => color is :default | :palette(0..=15)
    :ansi256 => color is not :rgb(_)
    :true_color => true
  }

  match color {
    :default => true
    :palette(index) => index < @colors.palette_size
    :rgb(_) => @colors == :true_color
  }
}

internal fn Terminal.shade(self, color: Color, layer: Layer) -> Shade {
  Shade.of(match color {
    :default => if layer == :foreground { @foreground } else { @background }
    :palette(index) => @palette_rgb(index)
    :rgb(rgb) => rgb
  })
}

internal fn Terminal.hue(self, color: Color, layer: Layer) -> Hue { @shade(color, layer).hue() }

// A terminal without bold is never sent it, so nothing is brightened there.
internal fn Terminal.bold_shade(self, color: Color) -> Shade {
  match color {
    :palette(index) if @bold and @bold_brightens and index < 8 => Shade.of(@named_colors[index + 8])
    else => @shade(color, :foreground)
  }
}

// Whether text in these colors can be read, bold or not. The terminal's defaults are trusted.
internal fn Terminal.is_legible(self, foreground: Color, background: Color) -> Bool {
  if foreground == :default and background == :default { return true }

  behind = @shade(background, :background)
  @shade(foreground, :foreground).is_legible_on(behind)
    and @bold_shade(foreground).is_legible_on(behind)
}

internal fn Terminal.palette_rgb(self, index: u8) -> Rgb {
  if index < 16 { return @named_colors[index] }
  if index >= 232 { return (8 + 10 * u32(index - 232)) * 0x010101 }

  cell = index - 16
  cube_levels[cell / 36] * 0x10000 + cube_levels[cell / 6 % 6] * 0x100 + cube_levels[cell % 6]
}

// Whether the color is one that may stand in for others.
internal spec fn Terminal.offers(self, color: Color) -> Bool {
  color is :palette(index) and @has_color(color) and (index >= 16 or @colors is :ansi8 | :ansi16)
}

// The colors to choose from for `wanted`, which are `wanted` itself if the terminal has it, and
// then all that it offers. The list is empty only if the terminal has no colors.
internal fn Terminal.candidates_for(self, wanted: Color) -> List<Color> {
  claim every color in result { @has_color(color) }
  claim if @has_color(wanted) { result.first() == wanted }
  claim every color: Color {
    if @offers(color) { result.has(color) }
  }

  // Users often redefine the named colors, so those are only substitutes where there are no others.
  first = if @colors.palette_size > 16 { 16 } else { 0 }
  var palette = List<Color>()
  for index in first..@colors.palette_size {
    invariant every color: Color {
      if color is :palette(done) and first <= done < index { palette.has(color) }
    }

    palette.push(:palette(u8(index)))
  }

  if @has_color(wanted) { palette.insert(0, wanted) }
  palette
}
