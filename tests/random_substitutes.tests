// Draws themes and terminals, and judges each color that's sent against all that could have been.
// The examples are in substitutes.tests.
import random { Rng }
import termstyle { Sheet, Style, Terminal }
import ./helpers/draw { any_rgb, any_style, any_terminal }
import ./helpers/eye {
  Hue, as_sent, can_surely_read, color_distance, hues, lightness_gap, rounding, split,
}
import ./helpers/samples { paint_of }
import ./helpers/screen { Paint }
import ./helpers/themes { theme_of }

const third = 1.0 / 3.0

// These lie on both sides of the edge between grays and colors.
fn any_grayish(edit rng: Rng) -> u32 {
  u32(rng.below(0xe0)) * 0x010101 + (any_rgb(edit rng) & 0x1f1f1f)
}

fn any_color_terminal(edit rng: Rng) -> Terminal {
  var terminal = any_terminal(edit rng)
  if terminal.colors == :no_color { terminal.colors = :ansi16 }
  if rng.below(2) == 0 {
    for index in [0, 7, 8, 15] { terminal.named_colors[index] = any_grayish(edit rng) }
  }

  terminal
}

// The colors that may be substitutes.
fn palette(terminal: Terminal) -> List<List<Int>> {
  match terminal.colors {
    :no_color => []
    :ansi8 => List.filled_by(8, index => [index])
    :ansi16 => List.filled_by(16, index => [index])
    :ansi256 | :true_color => List.filled_by(240, index => [16 + index])
  }
}

fn legible_in(paint: Paint, terminal: Terminal) -> List<List<Int>> {
  palette(terminal).filter(foreground => can_surely_read(Paint { ..paint, foreground }, terminal))
}

fn of_hue(colors: [List<Int>], hue: Hue, terminal: Terminal) -> List<List<Int>> {
  colors.filter(color => hues(color, terminal) == [hue])
}

fn expect_same_hue(wanted: [Int], given: [Int], choices: [List<Int>], terminal: Terminal) {
  [hue] = hues(wanted, terminal) else return
  if not of_hue(choices, hue, terminal).is_empty() { expect hues(given, terminal).has(hue) }
}

fn expect_faithful(style: Style, given: Paint, terminal: Terminal) {
  (text, behind) =
    (as_sent(style.foreground else :default), as_sent(style.background else :default))
  if given.foreground == text and given.background == behind { return }

  if given.background != behind {
    // A background is only dropped if no text can be read on it.
    if given.background.is_empty() {
      expect palette(terminal).any(it => legible_in(Paint { background: it }, terminal).is_empty())
      return
    }

    expect_same_hue(behind, given.background, palette(terminal), terminal)
  }

  if behind.is_empty() {
    expect_same_hue(text, given.foreground, legible_in(given, terminal), terminal)
  } else {
    expect_far_from_background(text, given, terminal)
  }
}

fn expect_far_from_background(text: [Int], given: Paint, terminal: Terminal) {
  [hue] = hues(text, terminal) else return
  legible = legible_in(given, terminal)
  far = legible.filter(
    foreground => lightness_gap(Paint { ..given, foreground }, terminal) >= third + rounding
  )
  (far_of_hue, far_grays) = (of_hue(far, hue, terminal), of_hue(far, :gray, terminal))

  is_far = lightness_gap(given, terminal) >= third - rounding
  expect is_far or (far_of_hue.is_empty() and far_grays.is_empty())

  // A hue that could be read is only given up for the nearest gray that's far enough.
  given_hues = hues(given.foreground, terminal)
  if given_hues.has(hue) or (of_hue(legible, hue, terminal).is_empty() and far_grays.is_empty()) {
    return
  }

  expect far_of_hue.is_empty() and is_far and given_hues.has(:gray)
  least = color_distance(given.foreground, text, terminal)
  expect far_grays.all(gray => color_distance(gray, text, terminal) >= least - rounding)
}

// The roles all want one style, so the first gets its nearest, and the others look for another.
test "substitutes and fallbacks keep to the rules, whatever the style and the terminal" (
  seed: u64,
) {
  var rng = random.new(seed)
  for _ in 0..10 {
    terminal = any_color_terminal(edit rng)
    var style = any_style(edit rng)
    if rng.below(4) == 0 { style.foreground = :rgb(any_grayish(edit rng)) }
    if rng.below(8) == 0 { style.background = :rgb(any_grayish(edit rng)) }

    theme = theme_of([style, style, style], ["a", "b", "c"])
    sheet = Sheet.new_lossy(theme, terminal)
    for role in theme.roles {
      expect_faithful(style, paint_of([role.name], sheet, terminal), terminal)
    }
  }
}

test "without colors, a distinct role is left plain exactly if it's gray" (seed: u64) {
  var rng = random.new(seed)
  (rgb, terminal) = (any_grayish(edit rng), Terminal.of(:no_color))
  theme = theme_of([Style { foreground: :rgb(rgb) }, Style { underline: true }], ["a", "b"])
  is_plain = paint_of(["a"], Sheet.new(theme, terminal), terminal) == Paint {}
  expect hues(split(rgb), terminal).any(hue => is_plain == (hue == :gray))
}
