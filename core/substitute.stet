// Finds the nearest style that a terminal supports.
import ./abilities { Color, Terminal }
import ./color_choice { best_background, best_text_colors }
import ./emphasis { nearest_emphasis, undimmed }
import ./faithful { is_faithful }
import ./style { Look, Style }

// Whether the terminal can show the style, and a reader can read it.
pub fn is_usable(style: Style, terminal: Terminal) -> Bool {
  style.alone().is_supported(terminal) and style.alone().is_legible(terminal)
}

pub fn nearest_style(wanted: Style, terminal: Terminal) -> Style {
  claim is_usable(result, terminal)
  claim if is_usable(wanted, terminal) { result == wanted }

  // Its colors are kept, dropped or replaced faithfully.
  claim (result.foreground, result.background) == (wanted.foreground, wanted.background)
    or (result.foreground is none and result.background is none)
    or is_faithful(result.alone(), wanted.alone(), terminal)

  // Wherever it's nested, it has no weight but the one that was asked for, and nothing that was
  // turned off.
  claim every look: Look {
    if look.follows(result) {
      (wanted.weight is none or wanted.weight == look.weight or look.weight == :normal)
        and not (wanted.italic == false and look.italic)
        and not (wanted.underline == false and look.underline)
        and not (wanted.strikethrough == false and look.strikethrough)
    }
  }

  // Dim is given up before the colors are, if no color can be read with it.
  style = nearest_emphasis(wanted, terminal)
  if with_nearest_colors(style, terminal) is some(colored) { return colored }
  if with_nearest_colors(undimmed(style, wanted), terminal) is some(colored) { return colored }

  colorless = Style { ..style, foreground: none, background: none }
  if colorless.alone().is_legible(terminal) { colorless } else { undimmed(colorless, wanted) }
}

// Unless both colors can be kept, the background gets its best substitute, and the text the best
// that can be read on that. Returns none if there's no such pair.
fn with_nearest_colors(style: Style, terminal: Terminal) -> Style? {
  claim if result is some(colored) {
    colored.alone().is_legible(terminal)
      and terminal.has_color(colored.alone().foreground)
      and terminal.has_color(colored.alone().background)
      and colored
        == Style { ..style, foreground: colored.foreground, background: colored.background }
  }

  claim if is_usable(style, terminal) { result == style }
  claim if result is some(colored) {
    colored == style or is_faithful(colored.alone(), style.alone(), terminal)
  }

  wanted = style.alone()
  if terminal.has_color(wanted.foreground)
      and terminal.has_color(wanted.background)
      and wanted.is_legible(terminal) {
    return style
  }

  background = best_background(wanted.background, terminal) else :default
  foreground = try best_text_colors(Look { ..wanted, background }, terminal).first()
  Style {
    ..style,
    foreground: unless_inherited(foreground, style.foreground),
    background: unless_inherited(background, style.background),
  }
}

fn unless_inherited(color: Color, wanted: Color?) -> Color? {
  if wanted is none and color == :default { none } else { color }
}
