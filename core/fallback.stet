// The other styles that a distinct role can try when its nearest is taken.
import ./abilities { Terminal }
import ./color_choice { runners_up }
import ./style { Style }
import ./substitute { is_usable, nearest_style }

// What's added to a style that's taken, in the order that it's tried. Taking emphasis away comes
// last.
const fallbacks: List<Style> = [
  Style {},
  Style { weight: :bold },
  Style { underline: true },
  Style { weight: :bold, underline: true },
  Style { weight: :normal, underline: true },
  Style { weight: :bold, underline: false },
  Style { weight: :normal, underline: false },
]

// The styles that a role could be given if its nearest is taken, best first.
pub fn alternatives(wanted: Style, terminal: Terminal) -> List<Style> {
  claim every style in result { is_usable(style, terminal) }

  nearest = nearest_style(wanted, terminal)
  bases = with_runners_up(nearest, wanted, terminal)

  // A fallback that ends dim may be able to show a hue that dim would have hidden.
  undimmed_bases = if nearest.weight == :dim and not has_wanted_hue(nearest, wanted, terminal) {
    refitted = nearest_style(Style { ..wanted, weight: :normal }, terminal)
    with_runners_up(refitted, wanted, terminal)
  } else {
    copy bases
  }

  var styles = List<Style>()
  for fallback in fallbacks {
    candidates = if fallback.weight is none { bases } else { undimmed_bases }
    for base in candidates {
      style = Style {
        ..base,
        weight: fallback.weight else base.weight,
        underline: fallback.underline else base.underline,
      }

      if is_usable(style, terminal) { styles.push(style) }
    }
  }

  styles
}

fn has_wanted_hue(style: Style, wanted: Style, terminal: Terminal) -> Bool {
  terminal.hue(style.alone().foreground, :foreground)
    == terminal.hue(wanted.alone().foreground, :foreground)
}

fn with_runners_up(nearest: Style, wanted: Style, terminal: Terminal) -> List<Style> {
  wanted_color = wanted.foreground else return [nearest]
  colors = runners_up(nearest.alone(), wanted_color, terminal)
  [nearest] + colors.map(color => Style { ..nearest, foreground: color })
}
