// When a reader can tell two styles apart, and how to keep it so under nesting.
import ./abilities { Color, Layer, Terminal }
import ./shade { ShadeRange }
import ./style { Look, Style, Weight }
import ./surroundings { Surroundings }

// Whether a reader can tell the two apart. Colors are compared as they're drawn, so two codes for
// much the same color don't count, and nor does dim white beside gray. Bold only may brighten a
// color, so bold text has to differ both when it does and when it doesn't.
pub fn look_different(a: Look, b: Look, terminal: Terminal) -> Bool {
  claim if a == b { not result }
  spec a_plain = terminal.shade(a.foreground, :foreground)
  spec b_plain = terminal.shade(b.foreground, :foreground)
  claim result
    == (a.italic != b.italic
      or a.underline != b.underline
      or a.strikethrough != b.strikethrough
      or (a.weight == :bold) != (b.weight == :bold)
      or (a.ink(terminal).squared_distance(b.ink(terminal)) >= 70 * 70
        and (a.weight != :bold or a_plain.squared_distance(b_plain) >= 70 * 70))
      or a.paper(terminal).squared_distance(b.paper(terminal)) >= 70 * 70)

  a.italic != b.italic
    or a.underline != b.underline
    or a.strikethrough != b.strikethrough
    or strokes_differ(a, b, terminal)
    or colors_differ(a.background, b.background, :background, terminal)
}

fn strokes_differ(a: Look, b: Look, terminal: Terminal) -> Bool {
  if (a.weight == :bold) != (b.weight == :bold) { return true }
  a != b
    and a.ink(terminal).differs_from(b.ink(terminal))
    and (a.weight != :bold or colors_differ(a.foreground, b.foreground, :foreground, terminal))
}

fn colors_differ(a: Color, b: Color, layer: Layer, terminal: Terminal) -> Bool {
  a != b and terminal.shade(a, layer).differs_from(terminal.shade(b, layer))
}

// Whether text in this style could have the look, in some nesting.
pub spec fn may_look(style: Style, look: Look, around: Surroundings, terminal: Terminal) -> Bool {
  look.follows(style) and look.is_supported(terminal) and around.allow(look, terminal)
}

// Whether the two look different whatever each of them is nested in. For that, they have to differ
// in something that neither inherits.
pub fn always_differ(a: Style, b: Style, around: Surroundings, terminal: Terminal) -> Bool {
  claim if result {
    every x: Look {
      every y: Look {
        if may_look(a, x, around, terminal) and may_look(b, y, around, terminal) {
          look_different(x, y, terminal)
        }
      }
    }
  }

  are_opposite(a.italic, b.italic)
    or are_opposite(a.underline, b.underline)
    or are_opposite(a.strikethrough, b.strikethrough)
    or strokes_always_differ(a, b, around, terminal)
    or (a.background is some(x)
      and b.background is some(y)
      and colors_differ(x, y, :background, terminal))
}

fn are_opposite(a: Bool?, b: Bool?) -> Bool { a is not none and b is not none and a != b }

fn strokes_always_differ(a: Style, b: Style, around: Surroundings, terminal: Terminal) -> Bool {
  claim if result {
    every x: Look {
      every y: Look {
        if may_look(a, x, around, terminal) and may_look(b, y, around, terminal) {
          strokes_differ(x, y, terminal)
        }
      }
    }
  }

  if a.weight is some(x) and b.weight is some(y) and (x == :bold) != (y == :bold) { return true }
  a_color = a.foreground else return false
  b_color = b.foreground else return false
  Weight.all.all(a_weight => Weight.all.all(b_weight => {
    not may_have(a, a_weight, around, terminal)
      or not may_have(b, b_weight, around, terminal)
      or (a_weight == :bold) != (b_weight == :bold)
      or (inks(a, a_weight, around, terminal).differs_from(inks(b, b_weight, around, terminal))
        and (a_weight != :bold or colors_differ(a_color, b_color, :foreground, terminal)))
  }))
}

fn may_have(style: Style, weight: Weight, around: Surroundings, terminal: Terminal) -> Bool {
  if style.weight is some(own) { return own == weight }
  Look { weight }.is_supported(terminal) and (weight != :dim or around.may_be_dim)
}

// What the style's own text color may be drawn as, in this weight.
fn inks(style: Style, weight: Weight, around: Surroundings, terminal: Terminal) -> ShadeRange {
  claim every look: Look {
    if style.foreground is not none
        and may_look(style, look, around, terminal)
        and look.weight == weight {
      result.has(look.ink(terminal))
    }
  }

  own = Look { ..style.alone(), weight }
  if weight != :dim or style.background is not none { return ShadeRange.of(own.ink(terminal)) }
  terminal.shade(own.foreground, :foreground).faded_on_any(around.backgrounds)
}

// What a style can be stopped from inheriting, in the order that they're tried.
type Pin = foreground | weight | underline | italic | strikethrough | background | stroke | ink

// Stops two styles from inheriting the thing that tells them apart. If a warning differs from an
// error only by not being bold, it mustn't become bold in a heading. They still inherit everything
// else.
pub fn pin_difference(
  a: Style,
  b: Style,
  around: Surroundings,
  terminal: Terminal,
) -> (Style, Style) {
  claim result.0.alone() == a.alone() and result.1.alone() == b.alone()
  claim if look_different(a.alone(), b.alone(), terminal) {
    always_differ(result.0, result.1, around, terminal)
  }

  if always_differ(a, b, around, terminal) { return (a, b) }
  pin = Pin.all.first_where(pin => always_differ(pinned(a, pin), pinned(b, pin), around, terminal))
    else return (a, b)
  (pinned(a, pin), pinned(b, pin))
}

fn pinned(style: Style, pin: Pin) -> Style {
  own = style.alone()
  match pin {
    :foreground => Style { ..style, foreground: own.foreground }
    :weight => Style { ..style, weight: own.weight }
    :underline => Style { ..style, underline: own.underline }
    :italic => Style { ..style, italic: own.italic }
    :strikethrough => Style { ..style, strikethrough: own.strikethrough }
    :background => Style { ..style, background: own.background }
    :stroke => Style { ..style, foreground: own.foreground, weight: own.weight }
    :ink => Style {
      ..style,
      foreground: own.foreground,
      background: own.background,
      weight: own.weight,
    }
  }
}
