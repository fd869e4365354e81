// Draws colors, styles and terminals at random.
import random { Rng }
import termstyle { Color, ColorDepth, Style, Terminal }

// Generated numbers are mostly small, and so mostly black. These are spread evenly.
pub fn any_rgb(edit rng: Rng) -> u32 { u32(rng.below(0x1000000)) }

fn any_color(edit rng: Rng) -> Color? {
  match rng.below(6) {
    0 => :palette(u8(rng.below(16)))
    1 => :palette(u8(rng.below(256)))
    2 => :rgb(any_rgb(edit rng))
    3 => :rgb(u32(rng.below(256)) * 0x010101)
    else => none
  }
}

pub fn any_style(edit rng: Rng) -> Style {
  Style {
    foreground: any_color(edit rng),
    background: if rng.below(2) == 0 { any_color(edit rng) } else { none },
    weight: match rng.below(6) {
      0 => :bold
      1 | 2 => :dim
      else => none
    },
    strikethrough: if rng.below(8) == 0 { true } else { none },
  }
}

pub fn any_terminal(edit rng: Rng) -> Terminal {
  var terminal = Terminal {
    colors: ColorDepth.all[rng.below(5)],
    bold: rng.below(2) == 0,
    dim: rng.below(4) > 0,
    bold_brightens: rng.below(2) == 0,
  }

  if rng.below(2) == 0 {
    terminal.foreground = any_rgb(edit rng)
    terminal.background = any_rgb(edit rng)
    for edit named in terminal.named_colors { named = any_rgb(edit rng) }
  }

  terminal
}
