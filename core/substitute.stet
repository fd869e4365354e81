// Finds the nearest style that a terminal supports.
import ./abilities { Color, Layer, Terminal }
import ./emphasis { nearest_emphasis, undimmed }
import ./style { Look, Style }

// Whether the terminal can show the style, and a reader can read it.
pub fn is_usable(style: Style, terminal: Terminal) -> Bool {
  style.alone().is_supported(terminal) and style.alone().is_legible(terminal)
}

// Whether no other substitute would have done better at keeping a hue, or at making the text
// clearly lighter or darker than its background.
spec fn is_faithful(given: Look, wanted: Look, terminal: Terminal) -> Bool {
  is_faithful_text(given, wanted.foreground, terminal) and every other: Color {
    if terminal.offers(other)
        and terminal.hue(other, :background) == terminal.hue(wanted.background, :background) {
      terminal.hue(given.background, :background) == terminal.hue(wanted.background, :background)
    }
  }
}

spec fn is_faithful_text(given: Look, wanted: Color, terminal: Terminal) -> Bool {
  every foreground: Color {
    other = Look { ..given, foreground }
    if terminal.offers(foreground) and other.is_legible(terminal) {
      merit(given, wanted, terminal) >= merit(other, wanted, terminal)
    }
  }
}

// How well the look's text stands in for the wanted color. More is better.
spec fn merit(look: Look, wanted: Color, terminal: Terminal) -> Int {
  shade = terminal.shade(look.foreground, :foreground)
  has_hue = shade.hue() == terminal.hue(wanted, :foreground)
  is_clear =
    look.background != :default and (shade.lightness - look.paper(terminal).lightness).abs() > 333
  if is_clear and has_hue {
    3
  } else if is_clear and shade.is_gray() {
    2
  } else if has_hue {
    1
  } else {
    0
  }
}

pub fn nearest_style(wanted: Style, terminal: Terminal) -> Style {
  claim is_usable(result, terminal)
  claim if is_usable(wanted, terminal) { result == wanted }

  // Its colors are kept, dropped or replaced faithfully.
  claim (result.foreground, result.background) == (wanted.foreground, wanted.background)
    or (result.foreground is none and result.background is none)
    or is_faithful(result.alone(), wanted.alone(), terminal)

  // Wherever it's nested, it has no weight but the one that was asked for, and nothing that was
  // turned off.
  claim every look: Look {
    if look.follows(result) {
      (wanted.weight is none or wanted.weight == look.weight or look.weight == :normal)
        and not (wanted.italic == false and look.italic)
        and not (wanted.underline == false and look.underline)
        and not (wanted.strikethrough == false and look.strikethrough)
    }
  }

  // Dim is given up before the colors are, if no color can be read with it.
  style = nearest_emphasis(wanted, terminal)
  if with_nearest_colors(style, terminal) is some(colored) { return colored }
  if with_nearest_colors(undimmed(style, wanted), terminal) is some(colored) { return colored }

  colorless = Style { ..style, foreground: none, background: none }
  if colorless.alone().is_legible(terminal) { colorless } else { undimmed(colorless, wanted) }
}

// Whether a nearer color was passed over, for the sake of a hue or of lightness.
pub fn passes_over_nearer(given: Look, wanted: Look, terminal: Terminal) -> Bool {
  if (given.foreground, given.background) == (wanted.foreground, wanted.background) { return false }

  backgrounds = terminal.nearest_colors(wanted.background, :background)
  foregrounds = legible_colors(Look { ..given, foreground: wanted.foreground }, terminal)
  has_nearer(backgrounds, given.background, wanted.background, :background, terminal)
    or has_nearer(foregrounds, given.foreground, wanted.foreground, :foreground, terminal)
}

fn has_nearer(
  colors: [Color],
  given: Color,
  wanted: Color,
  layer: Layer,
  terminal: Terminal,
) -> Bool {
  target = terminal.shade(wanted, layer)
  limit = terminal.shade(given, layer).squared_distance(target)
  colors.any(color => terminal.shade(color, layer).squared_distance(target) < limit)
}

// The other text colors that are at most half as far again as the look's, which is the nearest. One
// that's further off would change the role's meaning.
pub fn close_colors(wanted: Style, look: Look, terminal: Terminal) -> List<Color> {
  color = wanted.foreground else return []
  target = terminal.shade(color, :foreground)
  least = terminal.shade(look.foreground, :foreground).squared_distance(target)
  text_colors(Look { ..look, foreground: color }, terminal).filter(candidate => {
    shade = terminal.shade(candidate, :foreground)
    candidate != look.foreground
      and shade.is_gray() == target.is_gray()
      and 4 * shade.squared_distance(target) <= 9 * least
  })
}

// Unless both colors can be kept, the background gets its best substitute, and the text the best
// that can be read on that. Returns none if there's no such pair.
fn with_nearest_colors(style: Style, terminal: Terminal) -> Style? {
  claim if result is some(colored) {
    colored.alone().is_legible(terminal)
      and terminal.has_color(colored.alone().foreground)
      and terminal.has_color(colored.alone().background)
      and colored
        == Style { ..style, foreground: colored.foreground, background: colored.background }
  }

  claim if is_usable(style, terminal) { result == style }
  claim if result is some(colored) {
    colored == style or is_faithful(colored.alone(), style.alone(), terminal)
  }

  wanted = style.alone()
  if terminal.has_color(wanted.foreground)
      and terminal.has_color(wanted.background)
      and wanted.is_legible(terminal) {
    return style
  }

  backgrounds = terminal.nearest_colors(wanted.background, :background)
  background =
    keeping_hue(backgrounds, wanted.background, :background, terminal).first() else :default
  foreground = try text_colors(Look { ..wanted, background }, terminal).first()
  Style {
    ..style,
    foreground: unless_inherited(foreground, style.foreground),
    background: unless_inherited(background, style.background),
  }
}

// The colors that the look's text could have once a color has to be replaced, best first. On a
// background of its own, being clearly lighter or darker is worth turning gray for.
fn text_colors(look: Look, terminal: Terminal) -> List<Color> {
  claim every foreground in result {
    terminal.has_color(foreground) and Look { ..look, foreground }.is_legible(terminal)
  }

  claim every foreground in result {
    is_faithful_text(Look { ..look, foreground }, look.foreground, terminal)
  }

  legible = legible_colors(look, terminal)
  clear = clear_of_background(legible, look, terminal)
  keeping_hue(
    if clear.is_empty() { legible } else { clear },
    look.foreground,
    :foreground,
    terminal,
  )
}

// Those that are gray or have the text's hue, and are clearly lighter or darker than a background
// of the look's own.
fn clear_of_background(colors: [Color], look: Look, terminal: Terminal) -> List<Color> {
  claim every foreground: Color {
    result.has(foreground)
      == (colors.has(foreground)
        and merit(Look { ..look, foreground }, look.foreground, terminal) >= 2)
  }

  if look.background == :default { return [] }

  (hue, paper) = (terminal.hue(look.foreground, :foreground), look.paper(terminal))
  colors.filter(color => {
    shade = terminal.shade(color, :foreground)
    shade.is_clear_of(paper) and (shade.is_gray() or shade.hue() == hue)
  })
}

// Those that have the wanted color's hue, or all of them if none has. Another hue may be nearer,
// as red is to dark green, but it would mean something else.
fn keeping_hue(colors: [Color], wanted: Color, layer: Layer, terminal: Terminal) -> List<Color> {
  claim every color in result { colors.has(color) }
  claim result.is_empty() == colors.is_empty()
  claim if any color in colors { terminal.hue(color, layer) == terminal.hue(wanted, layer) } {
    every color in result { terminal.hue(color, layer) == terminal.hue(wanted, layer) }
  }

  hue = terminal.hue(wanted, layer)
  same = colors.filter(color => terminal.hue(color, layer) == hue)
  if same.is_empty() { copy colors } else { same }
}

fn legible_colors(look: Look, terminal: Terminal) -> List<Color> {
  claim every foreground in result {
    terminal.has_color(foreground) and Look { ..look, foreground }.is_legible(terminal)
  }

  claim every foreground: Color {
    if terminal.offers(foreground) and Look { ..look, foreground }.is_legible(terminal) {
      result.has(foreground)
    }
  }

  terminal.nearest_colors(look.foreground, :foreground)
    .filter(foreground => Look { ..look, foreground }.is_legible(terminal))
}

fn unless_inherited(color: Color, wanted: Color?) -> Color? {
  if wanted is none and color == :default { none } else { color }
}
