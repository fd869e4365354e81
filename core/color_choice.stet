// Which color stands in for one that the terminal lacks, or that can't be read. The whole order of
// preference is here: text has to be legible, then the best `Rank` wins, and then the nearest
// color.
import ./abilities { Color, Layer, Terminal }
import ./faithful { is_faithful_text }
import ./shade { Shade }
import ./style { Look }

// How well one color stands in for another, best first. Gray counts as a hue.
type Rank =
  // These two are only for text on a background of its own. There, being clearly lighter or darker
  // is worth turning gray for.
  | far_in_same_hue
  | far_in_gray
  // Another hue may be nearer, as red is to dark green, but it would mean something else.
  | same_hue
  | other_hue
  // A gray for a vivid color, or a vivid color for a gray. It comes after the other hues, so that
  // where the hue is lost, a hint still recedes and a warning still catches the eye.
  | opposite_kind

// `paper` is the background that text has to be lighter or darker than, if there is one.
fn rank(shade: Shade, wanted: Shade, paper: Shade?) -> Rank {
  is_far = paper is some(behind) and shade.is_far_in_lightness_from(behind)
  if shade.hue() == wanted.hue() {
    return if is_far { :far_in_same_hue } else { :same_hue }
  }

  if is_far and shade.is_gray() { return :far_in_gray }

  is_opposite = (shade.is_gray() and wanted.is_vivid()) or (shade.is_vivid() and wanted.is_gray())
  if is_opposite { :opposite_kind } else { :other_hue }
}

data Judged { color: Color, rank: Rank, distance: Int }

// Those of the colors that have the best rank among them, nearest first.
fn best_of(
  colors: [Color],
  wanted: Color,
  layer: Layer,
  paper: Shade?,
  terminal: Terminal,
) -> List<Color> {
  claim every color in result { colors.has(color) }
  claim result.is_empty() == colors.is_empty()
  spec wanted_shade = terminal.shade(wanted, layer)
  claim every color in result {
    every other in colors {
      Int(rank(terminal.shade(color, layer), wanted_shade, paper))
        <= Int(rank(terminal.shade(other, layer), wanted_shade, paper))
    }
  }

  target = terminal.shade(wanted, layer)
  var judged = colors.map(color => {
    shade = terminal.shade(color, layer)
    Judged { color, rank: rank(shade, target, paper), distance: shade.squared_distance(target) }
  })

  best = judged.min_by(it => Int(it.rank))?.rank else return []
  judged.retain(it => it.rank == best)
  judged.sort_by(it => it.distance)
  judged.map(it => it.color)
}

// Returns none if the terminal has no colors.
pub fn best_background(wanted: Color, terminal: Terminal) -> Color? {
  claim if result is some(color) { terminal.has_color(color) }
  claim if terminal.has_color(wanted) { result == wanted }
  claim every other: Color {
    hue = terminal.hue(wanted, :background)
    if terminal.offers(other) and terminal.hue(other, :background) == hue {
      result is some(color) and terminal.hue(color, :background) == hue
    }
  }

  if terminal.has_color(wanted) { return wanted }
  best_of(terminal.candidates_for(wanted), wanted, :background, none, terminal).first()
}

// The colors that the look's text could have once a color has to be replaced, best first.
pub fn best_text_colors(look: Look, terminal: Terminal) -> List<Color> {
  claim every foreground in result {
    terminal.has_color(foreground) and Look { ..look, foreground }.is_legible(terminal)
  }

  claim every foreground in result {
    is_faithful_text(Look { ..look, foreground }, look.foreground, terminal)
  }

  paper: Shade? = if look.background == :default { none } else { look.paper(terminal) }
  best_of(legible_colors(look, terminal), look.foreground, :foreground, paper, terminal)
}

// The text colors that a distinct role may try if the look's, which is the best, is taken. Emphasis
// is better than a color that changes the role's meaning. So these are at most half as far again,
// and none is a gray for a color or a color for a gray, even where the best one had to be.
pub fn runners_up(look: Look, wanted: Color, terminal: Terminal) -> List<Color> {
  target = terminal.shade(wanted, :foreground)
  least = terminal.shade(look.foreground, :foreground).squared_distance(target)
  best_text_colors(Look { ..look, foreground: wanted }, terminal).filter(color => {
    shade = terminal.shade(color, :foreground)
    color != look.foreground
      and shade.is_gray() == target.is_gray()
      and 4 * shade.squared_distance(target) <= 9 * least
  })
}

// The candidates for the look's text that can be read on its background.
pub fn legible_colors(look: Look, terminal: Terminal) -> List<Color> {
  claim every foreground in result {
    terminal.has_color(foreground) and Look { ..look, foreground }.is_legible(terminal)
  }

  claim every foreground: Color {
    if terminal.offers(foreground) and Look { ..look, foreground }.is_legible(terminal) {
      result.has(foreground)
    }
  }

  terminal.candidates_for(look.foreground)
    .filter(foreground => Look { ..look, foreground }.is_legible(terminal))
}
