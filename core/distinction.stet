// When a reader can tell two styles apart, and how to keep it so under nesting.
import ./abilities { Color, Terminal }
import ./shade { Shade }
import ./style { Look, Style, Weight }

// Whether a reader can tell the two apart. Colors are compared as they're drawn, so two codes for
// much the same color don't count, and nor does dim white beside gray.
pub fn look_different(a: Look, b: Look, terminal: Terminal) -> Bool {
  claim if a == b { not result }

  a.italic != b.italic
    or a.underline != b.underline
    or a.strikethrough != b.strikethrough
    or strokes_differ(a.foreground, a.weight, b.foreground, b.weight, terminal)
    or backgrounds_differ(a.background, b.background, terminal)
}

fn strokes_differ(
  a: Color,
  a_weight: Weight,
  b: Color,
  b_weight: Weight,
  terminal: Terminal,
) -> Bool {
  if (a_weight == :bold) != (b_weight == :bold) { return true }
  if a == b and a_weight == b_weight { return false }
  ink(a, a_weight, terminal).differs_from(ink(b, b_weight, terminal))
}

fn ink(color: Color, weight: Weight, terminal: Terminal) -> Shade {
  match weight {
    :normal => terminal.shade(color, :foreground)
    :bold => terminal.bold_shade(color)
    :dim => terminal.shade(color, :foreground).faded(terminal.shade(:default, :background))
  }
}

fn backgrounds_differ(a: Color, b: Color, terminal: Terminal) -> Bool {
  a != b and terminal.shade(a, :background).differs_from(terminal.shade(b, :background))
}

// Whether the two look different whatever each of them is nested in. For that, they have to differ
// in something that neither inherits.
pub fn always_differ(a: Style, b: Style, terminal: Terminal) -> Bool {
  claim if result {
    every x: Look {
      every y: Look {
        if x.follows(a) and y.follows(b) and x.is_supported(terminal) and y.is_supported(terminal) {
          if look_different(x, y, terminal) returns answer { answer }
        }
      }
    }
  }

  are_opposite(a.italic, b.italic)
    or are_opposite(a.underline, b.underline)
    or are_opposite(a.strikethrough, b.strikethrough)
    or strokes_always_differ(a, b, terminal)
    or (a.background is some(x) and b.background is some(y) and backgrounds_differ(x, y, terminal))
}

fn are_opposite(a: Bool?, b: Bool?) -> Bool { a is not none and b is not none and a != b }

fn strokes_always_differ(a: Style, b: Style, terminal: Terminal) -> Bool {
  claim if result {
    every x: Look {
      every y: Look {
        if x.follows(a) and y.follows(b) and x.is_supported(terminal) and y.is_supported(terminal) {
          strokes_differ(x.foreground, x.weight, y.foreground, y.weight, terminal)
        }
      }
    }
  }

  if a.weight is some(x) and b.weight is some(y) and (x == :bold) != (y == :bold) { return true }
  a_color = a.foreground else return false
  b_color = b.foreground else return false
  Weight.all.all(a_weight => Weight.all.all(b_weight => {
    not may_have(a, a_weight, terminal)
      or not may_have(b, b_weight, terminal)
      or strokes_differ(a_color, a_weight, b_color, b_weight, terminal)
  }))
}

fn may_have(style: Style, weight: Weight, terminal: Terminal) -> Bool {
  if style.weight is some(own) { own == weight } else { Look { weight }.is_supported(terminal) }
}

// What a style can be stopped from inheriting, in the order that they're tried.
type Pin = foreground | weight | underline | italic | strikethrough | background | stroke

// Stops two styles from inheriting the thing that tells them apart. If a warning differs from an
// error only by not being bold, it mustn't become bold in a heading. They still inherit everything
// else.
pub fn pin_difference(a: Style, b: Style, terminal: Terminal) -> (Style, Style) {
  claim result.0.alone() == a.alone() and result.1.alone() == b.alone()
  claim if look_different(a.alone(), b.alone(), terminal) {
    always_differ(result.0, result.1, terminal)
  }

  if always_differ(a, b, terminal) { return (a, b) }
  pin = Pin.all.first_where(pin => always_differ(pinned(a, pin), pinned(b, pin), terminal))
    else return (a, b)
  (pinned(a, pin), pinned(b, pin))
}

fn pinned(style: Style, pin: Pin) -> Style {
  own = style.alone()
  match pin {
    :foreground => Style { ..style, foreground: own.foreground }
    :weight => Style { ..style, weight: own.weight }
    :underline => Style { ..style, underline: own.underline }
    :italic => Style { ..style, italic: own.italic }
    :strikethrough => Style { ..style, strikethrough: own.strikethrough }
    :background => Style { ..style, background: own.background }
    :stroke => Style { ..style, foreground: own.foreground, weight: own.weight }
  }
}
