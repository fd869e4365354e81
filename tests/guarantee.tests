// Tries generated themes on generated terminals, and judges them by what reaches the screen.
import termstyle { Color, Marker, Role, RolePair, Sheet, Span, Style, Terminal, Theme }
import ./helpers/screen { Cell, Paint, display, text_of }

// With few colors and markers, roles often compete.
type Hue = red | bright_red | cube_red | near_red | white | gray | black | default
type Mark = name | star | off
data Wish { style: Style, foreground: Hue?, background: Hue?, mark: Mark }

table color_of(hue: Hue) -> Color {
  :red        => :palette(1)
  :bright_red => :palette(9)
  :cube_red   => :palette(196)
  :near_red   => :rgb(0xfe0000)
  :white      => :palette(7)
  :gray       => :palette(8)
  :black      => :rgb(0x000000)
  :default    => :default
}

const distinct: List<Text> = ["a", "b", "c", "d"]

// The last role isn't distinct, and is only there for the others to be nested in.
fn theme_of(wishes: [Wish; 5]) -> Theme {
  var roles = List<Role>()
  for at, name in distinct + ["outer"] {
    wish = wishes[at]
    foreground = wish.foreground.map(color_of)
    background = wish.background.map(color_of)
    marker: Marker = match wish.mark {
      :name => :name
      :star => :around("*", "*")
      :off => :off
    }

    roles.push(Role { name, style: Style { ..wish.style, foreground, background }, marker })
  }

  Theme { roles, distinct: [distinct] }
}

fn with_xterm_colors(abilities: Terminal) -> Terminal {
  xterm = Terminal {}
  Terminal {
    ..abilities,
    foreground: xterm.foreground,
    background: xterm.background,
    named_colors: xterm.named_colors,
  }
}

fn channels(rgb: Int) -> List<Int> { [rgb / 65536, rgb / 256 % 256, rgb % 256] }

// A color's channels on the screen, to the nearest few, so that near misses count as the same.
fn drawn(color: [Int], default: Int, is_brightened: Bool) -> List<Int> {
  named = Terminal {}.named_colors
  exact = match color {
    [] => channels(default)
    [n] if n < 8 and is_brightened => channels(named[n + 8])
    [n] if n < 16 => channels(named[n])
    [n] if n >= 232 => List.filled(3, 8 + 10 * (n - 232))
    [n] => [(n - 16) / 36, (n - 16) / 6 % 6, (n - 16) % 6].map(k => if k == 0 {
      0
    } else {
      55 + 40 * k
    })
    else => copy color
  }

  exact.map(channel => channel / 8)
}

// The paint of an x that's nested in these roles, outermost first.
fn paint_of(names: [Text], sheet: Sheet, terminal: Terminal) -> Paint {
  var spans: List<Span> = [:text("x")]
  for name in reverse names { spans = [:role(name, take spans)] }

  cells = display(sheet.render(spans), terminal)
  paint = cells.first_where(cell => cell.char == 'x')?.paint else panic("the x is lost")
  Paint {
    ..paint,
    foreground: drawn(
      paint.foreground,
      terminal.foreground,
      paint.bold and terminal.bold_brightens,
    ),
    background: drawn(paint.background, terminal.background, false),
  }
}

// Every paint that a role has, alone or up to two deep in other roles.
fn paints_of(name: Str, theme: Theme, sheet: Sheet, terminal: Terminal) -> List<Paint> {
  var paints: List<Paint> = [paint_of([name], sheet, terminal)]
  for outer in theme.roles {
    paints.push_unique(paint_of([outer.name, name], sheet, terminal))
    paints.push_unique(paint_of(["outer", outer.name, name], sheet, terminal))
  }

  paints
}

fn marked_text(name: Str, sheet: Sheet, terminal: Terminal) -> Text {
  text_of(display(sheet.render([:role(name, [:text("x")])]), terminal))
}

test "distinct roles never look alike unless that's reported, and text never vanishes" (
  wishes: [Wish; 5],
  abilities: Terminal,
) {
  terminal = with_xterm_colors(abilities)
  theme = theme_of(wishes)
  sheet = Sheet.new_lossy(theme, terminal)
  paints = distinct.map(name => paints_of(name, theme, sheet, terminal))
  texts = distinct.map(name => marked_text(name, sheet, terminal))
  for i, first in distinct {
    expect paints[i].all(paint => paint.foreground != paint.background)
    for j in i + 1..distinct.size {
      differ_in_paint = not paints[i].any(paint => paints[j].has(paint))
      differ_in_markers = texts[i] != texts[j] and texts[i] != "x" and texts[j] != "x"
      is_reported = sheet.collisions.has(RolePair { first, second: distinct[j] })
      expect differ_in_paint or differ_in_markers or is_reported
    }
  }
}

test "roles that keep their default markers never collide" (
  styles: List<Style>,
  terminal: Terminal,
) {
  var roles = List<Role>()
  for at, style in styles { roles.push(Role { name: "role {at}", style }) }

  expect Sheet.new(Theme { roles, distinct: [roles.map(role => role.name)] }, terminal) succeeds
}

test "bold and underline are enough for four roles, whatever else there is" (
  wishes: [Wish; 5],
  abilities: Terminal,
) {
  var theme = theme_of(wishes)
  for edit role in theme.roles { role.marker = :off }

  expect Sheet.new(theme, Terminal { ..abilities, bold: true, underline: true }) succeeds
}
