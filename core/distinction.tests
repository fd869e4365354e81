import ./shade { Shade }
import ./substitute { nearest_style }

const terminal = Terminal { colors: :true_color, bold: true, dim: true, underline: true }
const red = Style { foreground: :palette(1) }

const on_black = Surroundings { may_be_dim: true, backgrounds: ShadeRange.of(Shade.of(0x000000)) }

fn pin(a: Style, b: Style) -> (Style, Style) { pin_difference(a, b, on_black, terminal) }

fn differ(a: Look, b: Look) -> Bool { look_different(a, b, terminal) }

test differ {
  Look { foreground: :palette(1) }, Look { foreground: :palette(2) }   => true
  Look { foreground: :palette(9) }, Look { foreground: :palette(196) } => false
  Look { foreground: :rgb(0xff0000) }, Look { foreground: :rgb(0xfe0000) } => false
  Look { foreground: :palette(7) }, Look {}                            => false
  Look { background: :palette(0) }, Look {}                            => false
  Look { background: :palette(4) }, Look {}                            => true
  Look { weight: :bold }, Look {}                                      => true
  Look { weight: :dim }, Look {}                                       => true
  Look { weight: :dim }, Look { foreground: :palette(8) }              => false
}

test "dim gray on red is like a muted red on red" {
  muted = Look { foreground: :palette(131), background: :palette(9) }
  expect not differ(muted, Look { ..muted, foreground: :palette(8), weight: :dim })
}

test "red and bright red are alike in bold, unless bold leaves colors alone" {
  a = Look { foreground: :palette(1), weight: :bold }
  b = Look { foreground: :palette(9), weight: :bold }
  expect not differ(a, b)
  expect look_different(a, b, Terminal { ..terminal, bold_brightens: false })
}

test "styles with different colors go on inheriting everything else" {
  cyan = Style { foreground: :palette(6) }
  expect pin(red, cyan) == (red, cyan)
}

test "a style doesn't inherit what would make it look like the other" {
  bold_red = Style { ..red, weight: :bold }
  expect pin(red, bold_red) == (Style { ..red, weight: :normal }, bold_red)
  expect pin(red, Style {}) == (red, Style { foreground: :default })

  (a, b) = pin(red, Style { foreground: :palette(9) })
  expect a.weight == :normal and b.weight == :normal
}

test "a background is only given up if dim text could fade into its rival on one" {
  gray = Style { foreground: :palette(8) }
  expect pin(gray, Style {})
    == (Style { ..gray, weight: :normal }, Style { foreground: :default, weight: :normal })

  dim = Style { weight: :dim }
  on_any_gray = Surroundings {
    ..on_black,
    backgrounds: on_black.backgrounds.including(Shade.of(0xffffff)),
  }

  expect pin(dim, Style {}).0.background is none
  expect pin_difference(dim, Style {}, on_any_gray, terminal).0.background == :default
}

test "styles can be kept apart exactly if they look different alone" (
  wanted: [Style; 3],
  any_terminal: Terminal,
) {
  a = nearest_style(wanted[0], any_terminal)
  b = nearest_style(wanted[1], any_terminal)
  outer = nearest_style(wanted[2], any_terminal)
  around = Surroundings.of(Map.of_pairs([("a", a), ("b", b), ("outer", outer)]), any_terminal)
  (x, y) = pin_difference(a, b, around, any_terminal)
  expect always_differ(x, y, around, any_terminal)
    == look_different(a.alone(), b.alone(), any_terminal)
}
