// Tries generated themes whose roles compete for a few colors and markers, and judges them by what
// reaches the screen. Those in perception.tests have any colors, and no markers.
import termstyle { Color, Marker, Role, RolePair, Sheet, Style, Terminal, Theme }
import ./helpers/eye { ink_channels, paper_channels }
import ./helpers/samples { paints_of }
import ./helpers/screen { Paint, display, text_of }
import ./helpers/themes { theme_of, with_markers }

type Hue = red | bright_red | cube_red | near_red | white | gray | black | default
type Mark = name | star | off
data Wish { style: Style, foreground: Hue?, background: Hue?, mark: Mark }

table color_of(hue: Hue) -> Color {
  :red        => :palette(1)
  :bright_red => :palette(9)
  :cube_red   => :palette(196)
  :near_red   => :rgb(0xfe0000)
  :white      => :palette(7)
  :gray       => :palette(8)
  :black      => :rgb(0x000000)
  :default    => :default
}

table marker_of(mark: Mark) -> Marker {
  :name => :name
  :star => :around("*", "*")
  :off  => :off
}

const distinct: List<Text> = ["a", "b", "c", "d"]

// The last role isn't distinct, and is only there for the others to be nested in.
fn crowded_theme(wishes: [Wish; 5]) -> Theme {
  styles = wishes.map(wish => Style {
    ..wish.style,
    foreground: wish.foreground.map(color_of),
    background: wish.background.map(color_of),
  })

  with_markers(theme_of(styles, distinct), wishes.map(wish => marker_of(wish.mark)))
}

fn with_xterm_colors(abilities: Terminal) -> Terminal {
  xterm = Terminal {}
  Terminal {
    ..abilities,
    foreground: xterm.foreground,
    background: xterm.background,
    named_colors: xterm.named_colors,
  }
}

// Gives each color as its channels on the screen, to the nearest few, so that near misses count as
// the same.
fn blurred(paint: Paint, terminal: Terminal) -> Paint {
  Paint {
    ..paint,
    foreground: ink_channels(paint, terminal).map(channel => channel / 8),
    background: paper_channels(paint, terminal).map(channel => channel / 8),
  }
}

fn marked_text(name: Str, sheet: Sheet, terminal: Terminal) -> Text {
  text_of(display(sheet.render([:role(name, [:text("x")])]), terminal))
}

test "distinct roles never look alike unless that's reported, and text never vanishes" (
  wishes: [Wish; 5],
  abilities: Terminal,
) {
  terminal = with_xterm_colors(abilities)
  theme = crowded_theme(wishes)
  sheet = Sheet.new_lossy(theme, terminal)
  paints = distinct.map(name => {
    paints_of(name, theme, sheet, terminal).map(paint => blurred(paint, terminal))
  })

  texts = distinct.map(name => marked_text(name, sheet, terminal))
  for i, first in distinct {
    expect paints[i].all(paint => paint.foreground != paint.background)
    for j in i + 1..distinct.size {
      differ_in_paint = not paints[i].any(paint => paints[j].has(paint))
      differ_in_markers = texts[i] != texts[j] and texts[i] != "x" and texts[j] != "x"
      is_reported = sheet.collisions.has(RolePair { first, second: distinct[j] })
      expect differ_in_paint or differ_in_markers or is_reported
    }
  }
}

test "roles that keep their default markers never collide" (
  styles: List<Style>,
  terminal: Terminal,
) {
  var roles = List<Role>()
  for at, style in styles { roles.push(Role { name: "role {at}", style }) }

  expect Sheet.new(Theme { roles, distinct: [roles.map(role => role.name)] }, terminal) succeeds
}

test "bold and underline are enough for four roles, whatever else there is" (
  wishes: [Wish; 5],
  abilities: Terminal,
) {
  var theme = crowded_theme(wishes)
  for edit role in theme.roles { role.marker = :off }

  expect Sheet.new(theme, Terminal { ..abilities, bold: true, underline: true }) succeeds
}
