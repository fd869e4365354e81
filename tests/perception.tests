// Judges the colors that reach the screen by the measures in README.md.
import random
import termstyle { ColorDepth, RolePair, Sheet, Style, Terminal, Theme, Weight }
import ./helpers/draw { any_rgb, any_style, any_terminal }
import ./helpers/eye { can_read, can_tell_apart, chroma, color_distance, hues, rounding, split }
import ./helpers/samples { paint_of, paints_of }
import ./helpers/screen { Paint }
import ./helpers/themes { theme_of }

fn expect_readable(theme: Theme, terminal: Terminal) {
  sheet = Sheet.new_lossy(theme, terminal)
  for role in theme.roles {
    for paint in paints_of(role.name, theme, sheet, terminal) { expect can_read(paint, terminal) }
  }
}

// Whether a reader can tell the two apart, both where bold brightens and where it doesn't.
fn can_always_tell_apart(a: Paint, b: Paint, terminal: Terminal) -> Bool {
  can_tell_apart(a, b, terminal)
    and can_tell_apart(a, b, Terminal { ..terminal, bold_brightens: false })
}

fn expect_apart_or_reported(theme: Theme, terminal: Terminal) {
  sheet = Sheet.new_lossy(theme, terminal)
  names = theme.distinct[0]
  paints = names.map(name => paints_of(name, theme, sheet, terminal))
  for i, first in names {
    for j in i + 1..names.size {
      expect sheet.collisions.has(RolePair { first, second: names[j] })
        or paints[i].all(a => paints[j].all(b => can_always_tell_apart(a, b, terminal)))
    }
  }
}

const dimming = Terminal { colors: :ansi256, bold: true, dim: true }

test "dim text gets a color that can still be read when it's dim" {
  theme = theme_of([Style { foreground: :rgb(0x101010), weight: :dim }])
  expect paint_of(["a"], Sheet.new(theme, dimming), dimming)
    == Paint { foreground: [237], dim: true }
  expect_readable(theme, dimming)
}

test "so does text that's dim in place of being struck through" {
  expect_readable(theme_of([Style { foreground: :palette(235), strikethrough: true }]), dimming)
}

test "dim isn't inherited by text that it would hide" {
  theme = theme_of([Style { weight: :dim }, Style { foreground: :palette(236) }])
  expect paint_of(["a", "b"], Sheet.new(theme, dimming), dimming) == Paint { foreground: [236] }
}

test "dim is dropped where no color could be read with it" {
  murky = Terminal { dim: true, foreground: 0x333333 }
  expect paint_of(["a"], Sheet.new(theme_of([Style { weight: :dim }]), murky), murky) == Paint {}
}

test "text can be read, whatever the theme, the terminal and the nesting" (seed: u64) {
  var rng = random.new(seed)
  styles = List.filled_by(4, _ => any_style(edit rng))
  expect_readable(theme_of(styles, ["a", "b"]), any_terminal(edit rng))
}

test "black on gray is kept where there's no bold to turn it gray" {
  terminal = Terminal { colors: :ansi16 }
  theme = theme_of([Style { foreground: termstyle.black, background: :palette(8) }])
  expect paint_of(["a"], Sheet.new(theme, terminal), terminal)
    == Paint { foreground: [0], background: [8] }
}

const no_emphasis_to_add = Terminal { colors: :ansi256, dim: true }

test "dim text fades toward its own background" {
  muted = Style { foreground: :palette(131), background: :palette(9) }
  dim_gray = Style { foreground: :palette(8), background: :palette(9), weight: :dim }
  theme = theme_of([muted, dim_gray], ["a", "b"])
  expect_apart_or_reported(theme, each(dimming, no_emphasis_to_add))
  expect Sheet.new(theme, dimming) succeeds
}

test "and toward one that it inherits" {
  muted = Style { foreground: :palette(131) }
  gray = Style { foreground: :palette(8), weight: each(none, :dim) }
  theme =
    theme_of([muted, gray, Style { background: :palette(9) }, Style { weight: :dim }], ["a", "b"])
  expect_apart_or_reported(theme, no_emphasis_to_add)
  expect Sheet.new(theme, no_emphasis_to_add) succeeds
}

test "distinct roles still inherit what can't make them look alike" {
  red = Style { foreground: termstyle.red }
  cyan = Style { foreground: termstyle.cyan }
  theme = theme_of([red, cyan, Style { background: :palette(17), weight: :dim }], ["a", "b"])
  expect paint_of(["c", "b"], Sheet.new(theme, dimming), dimming)
    == Paint { foreground: [6], background: [17], dim: true }
}

test "distinct roles can be told apart, whatever the theme, the terminal and the nesting" (
  seed: u64,
) {
  var rng = random.new(seed)
  styles = List.filled_by(5, _ => any_style(edit rng))
  expect_apart_or_reported(theme_of(styles, ["a", "b", "c", "d"]), any_terminal(edit rng))
}

// Colors that are picked at random seldom meet, so here one lies about where the other fades to.
test "a role isn't dimmed into its rival" (seed: u64) {
  var rng = random.new(seed)
  (text, behind) = (any_rgb(edit rng), any_rgb(edit rng))
  between = [0x10000, 0x100, 1].sum(unit => {
    (3 * (Int(text) / unit % 256) + 2 * (Int(behind) / unit % 256)) / 5 * unit
  })

  styles = [
    Style { foreground: :rgb(text), weight: if rng.below(2) == 0 { :dim } else { none } },
    Style { foreground: :rgb(u32(between)) },
    Style { background: :rgb(behind) },
    Style { weight: :dim },
  ]
  expect_apart_or_reported(theme_of(styles, ["a", "b"]), Terminal {
    colors: :true_color,
    dim: true,
  })
}

test "bold white isn't told from plain bold just because bold may brighten it" {
  terminal = Terminal.of(:ansi16)
  bold = Style { weight: :bold }
  theme = theme_of([bold, Style { ..bold, foreground: termstyle.white }], ["a", "b"])
  sheet = Sheet.new(theme, terminal)
  (a, b) = (paint_of(["a"], sheet, terminal), paint_of(["b"], sheet, terminal))
  expect can_tell_apart(a, b, Terminal { ..terminal, bold_brightens: each(true, false) })
}

// Here one is a named color, and the other is what that's drawn as, either plain or brightened.
test "roles can be told apart whether or not bold brightens" (seed: u64, weights: [Weight?; 2]) {
  var rng = random.new(seed)
  terminal = Terminal { ..any_terminal(edit rng), bold: true, bold_brightens: true }
  index = rng.below(8)
  styles = [
    Style { foreground: :palette(u8(index)), weight: weights[0] },
    Style { foreground: :rgb(terminal.named_colors[index + 8 * rng.below(2)]), weight: weights[1] },
    Style { weight: :bold },
  ]
  expect_apart_or_reported(theme_of(styles, ["a", "b"]), terminal)
}

test "two colors collide if they're under 0.07 apart, and not otherwise" (seed: u64) {
  var rng = random.new(seed)
  terminal = Terminal { colors: :true_color }
  a = any_rgb(edit rng) | 0x808080
  b = a ^ (any_rgb(edit rng) & 0x3f3f3f)
  theme = theme_of([Style { foreground: :rgb(a) }, Style { foreground: :rgb(b) }], ["a", "b"])
  apart = color_distance(split(a), split(b), terminal)
  collides = not Sheet.new_lossy(theme, terminal).collisions.is_empty()
  expect if collides { apart < 0.07 + rounding } else { apart >= 0.07 - rounding }
}

test "a color is kept if it's 0.15 from the background, and not otherwise" (seed: u64) {
  var rng = random.new(seed)
  terminal = Terminal { colors: :true_color }
  rgb = any_rgb(edit rng) & 0x3f3f3f
  sheet = Sheet.new(theme_of([Style { foreground: :rgb(rgb) }]), terminal)
  contrast = color_distance(split(rgb), [0, 0, 0], terminal)
  is_kept = paint_of(["a"], sheet, terminal).foreground == split(rgb)
  expect if is_kept { contrast >= 0.15 - rounding } else { contrast < 0.15 + rounding }
}

test "a substitute is as near as any legible color of the same hue" (seed: u64) {
  var rng = random.new(seed)
  (depth, first, end) = [
    (ColorDepth.ansi8, 0, 8),
    (ColorDepth.ansi16, 0, 16),
    (ColorDepth.ansi256, 16, 256),
  ][rng.below(3)]
  terminal = Terminal { colors: depth, bold_brightens: false }
  rgb = any_rgb(edit rng)
  wanted = split(rgb)
  sheet = Sheet.new(theme_of([Style { foreground: :rgb(rgb) }]), terminal)
  given = paint_of(["a"], sheet, terminal).foreground
  expect given is [index] and first <= index < end
  expect chroma(wanted, terminal) < 0.07 + rounding or chroma(given, terminal) > 0.02

  [hue] = hues(wanted, terminal) else return
  least = color_distance(given, wanted, terminal)
  for other in first..end {
    is_legible = color_distance([other], [0, 0, 0], terminal) >= 0.15 + rounding
    if is_legible and hues([other], terminal) == [hue] {
      expect color_distance([other], wanted, terminal) >= least - rounding
    }
  }
}
