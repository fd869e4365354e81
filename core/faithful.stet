// The rules on hue and lightness, for claims to judge a substitute by. They're written out apart
// from color_choice.stet, so that one slip can't change both.
import ./abilities { Color, Terminal }
import ./style { Look }

// Whether no other substitute would have done better at keeping a hue, or at making the text
// clearly lighter or darker than its background.
pub spec fn is_faithful(given: Look, wanted: Look, terminal: Terminal) -> Bool {
  is_faithful_text(given, wanted.foreground, terminal) and every other: Color {
    if terminal.offers(other)
        and terminal.hue(other, :background) == terminal.hue(wanted.background, :background) {
      terminal.hue(given.background, :background) == terminal.hue(wanted.background, :background)
    }
  }
}

pub spec fn is_faithful_text(given: Look, wanted: Color, terminal: Terminal) -> Bool {
  every foreground: Color {
    other = Look { ..given, foreground }
    if terminal.offers(foreground) and other.is_legible(terminal) {
      Int(merit(given, wanted, terminal)) >= Int(merit(other, wanted, terminal))
    }
  }
}

// From worst to best. Far text is a third lighter or darker than a background of its own.
spec type Merit = neither | only_hue | far_and_gray | far_with_hue

// How well the look's text stands in for the wanted color.
spec fn merit(look: Look, wanted: Color, terminal: Terminal) -> Merit {
  shade = terminal.shade(look.foreground, :foreground)
  has_hue = shade.hue() == terminal.hue(wanted, :foreground)
  is_far =
    look.background != :default and (shade.lightness - look.paper(terminal).lightness).abs() > 333
  if is_far and has_hue {
    :far_with_hue
  } else if is_far and shade.is_gray() {
    :far_and_gray
  } else if has_hue {
    :only_hue
  } else {
    :neither
  }
}
