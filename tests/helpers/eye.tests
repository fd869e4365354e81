// The measures in README.md, worked out in floats from the published formulas for sRGB and Oklab.
// It shares no code with the package.
import termstyle { Color, Terminal }
import ./screen { Paint }

// The package rounds each coordinate to a thousandth, and again when it fades one.
pub const rounding = 0.004

// Whether the text is 0.15 from its background. The terminal's own defaults are taken to be.
pub fn can_read(paint: Paint, terminal: Terminal) -> Bool {
  if paint.foreground.is_empty() and paint.background.is_empty() and not paint.dim { return true }
  distance(ink(paint, terminal), paper(paint, terminal)) >= 0.15 - rounding
}

// Whether the text is 0.15 from its background beyond doubt, as it is and in any weight but dim.
pub fn can_surely_read(paint: Paint, terminal: Terminal) -> Bool {
  normal = Paint { ..paint, bold: false, dim: false }
  [paint, normal, Paint { ..normal, bold: terminal.bold }].all(
    it => distance(ink(it, terminal), paper(it, terminal)) >= 0.15 + rounding
  )
}

// Whether the two differ in emphasis, or are 0.07 apart in their text or their background.
pub fn can_tell_apart(a: Paint, b: Paint, terminal: Terminal) -> Bool {
  (a.bold, a.italic, a.underline, a.strikethrough)
      != (b.bold, b.italic, b.underline, b.strikethrough)
    or distance(ink(a, terminal), ink(b, terminal)) >= 0.07 - rounding
    or distance(paper(a, terminal), paper(b, terminal)) >= 0.07 - rounding
}

// How far apart two colors of text are.
pub fn color_distance(a: [Int], b: [Int], terminal: Terminal) -> F64 {
  distance(ink(Paint { foreground: a }, terminal), ink(Paint { foreground: b }, terminal))
}

// How much lighter or darker the text is than its background, in normal weight.
pub fn lightness_gap(paint: Paint, terminal: Terminal) -> F64 {
  normal = Paint { ..paint, bold: false, dim: false }
  (ink(normal, terminal)[0] - paper(normal, terminal)[0]).abs()
}

// How far a color is from gray.
pub fn chroma(color: [Int], terminal: Terminal) -> F64 {
  shade = ink(Paint { foreground: color }, terminal)
  distance(shade, [shade[0], 0.0, 0.0])
}

pub type Hue = gray | red | yellow | green | cyan | blue | magenta

// A color's hue, or more than one if it's within rounding of an edge.
pub fn hues(color: [Int], terminal: Terminal) -> List<Hue> {
  shade = ink(Paint { foreground: color }, terminal)
  var found = List<Hue>()
  for a in [shade[1] - 0.001, shade[1] + 0.001] {
    for b in [shade[2] - 0.001, shade[2] + 0.001] { found.push_unique(hue_at(a, b)) }
  }

  found
}

fn hue_at(a: F64, b: F64) -> Hue {
  if (a * a + b * b).sqrt() < 0.0405 { return :gray }

  degrees = 180.0 + (-b).atan2(-a).to_degrees()
  starts = [
    (50.0, Hue.yellow),
    (115.0, Hue.green),
    (170.0, Hue.cyan),
    (230.0, Hue.blue),
    (295.0, Hue.magenta),
  ]
  starts.last_where(start => start.0 <= degrees)?.1 else :red
}

fn distance(a: [F64; 3], b: [F64; 3]) -> F64 {
  ((a[0] - b[0]).powi(2) + (a[1] - b[1]).powi(2) + (a[2] - b[2]).powi(2)).sqrt()
}

fn paper(paint: Paint, terminal: Terminal) -> [F64; 3] { oklab(paper_channels(paint, terminal)) }

fn ink(paint: Paint, terminal: Terminal) -> [F64; 3] {
  full = oklab(ink_channels(paint, terminal))
  if not paint.dim { return full }
  behind = paper(paint, terminal)
  [
    0.6 * full[0] + 0.4 * behind[0],
    0.6 * full[1] + 0.4 * behind[1],
    0.6 * full[2] + 0.4 * behind[2],
  ]
}

pub fn paper_channels(paint: Paint, terminal: Terminal) -> List<Int> {
  channels(paint.background, terminal.background, terminal)
}

// The text's red, green and blue, once bold has brightened it and before dim fades it.
pub fn ink_channels(paint: Paint, terminal: Terminal) -> List<Int> {
  color: List<Int> = match paint.foreground {
    [n] if n < 8 and paint.bold and terminal.bold_brightens => [n + 8]
    else => paint.foreground
  }

  channels(color, terminal.foreground, terminal)
}

fn channels(color: [Int], default: Int, terminal: Terminal) -> List<Int> {
  match color {
    [] => split(default)
    [n] if n < 16 => split(terminal.named_colors[n])
    [n] if n >= 232 => List.filled(3, 8 + 10 * (n - 232))
    [n] => [(n - 16) / 36, (n - 16) / 6 % 6, (n - 16) % 6].map(cube_level)
    else => copy color
  }
}

// A color as a Paint holds it.
pub fn as_sent(color: Color) -> List<Int> {
  match color {
    :default => []
    :palette(index) => [Int(index)]
    :rgb(rgb) => split(rgb)
  }
}

pub fn split(rgb: Int) -> List<Int> { [rgb / 65536, rgb / 256 % 256, rgb % 256] }

fn cube_level(step: Int) -> Int {
  if step == 0 { 0 } else { 55 + 40 * step }
}

fn oklab(rgb: [Int]) -> [F64; 3] {
  (r, g, b) = (linear(rgb[0]), linear(rgb[1]), linear(rgb[2]))
  l = (0.4122214708 * r + 0.5363325363 * g + 0.0514459929 * b).cbrt()
  m = (0.2119034982 * r + 0.6806995451 * g + 0.1073969566 * b).cbrt()
  s = (0.0883024619 * r + 0.2817188376 * g + 0.6299787005 * b).cbrt()
  [
    toe(0.2104542553 * l + 0.7936177850 * m - 0.0040720468 * s),
    1.9779984951 * l - 2.4285922050 * m + 0.4505937099 * s,
    0.0259040371 * l + 0.7827717662 * m - 0.8086757660 * s,
  ]
}

fn linear(channel: Int) -> F64 {
  x = F64(channel) / 255.0
  if x <= 0.04045 { x / 12.92 } else { ((x + 0.055) / 1.055).pow(2.4) }
}

fn toe(lightness: F64) -> F64 {
  x = lightness * 1.206 / 1.03
  0.5 * (x - 0.206 + ((x - 0.206) * (x - 0.206) + 0.12 * x).sqrt())
}
