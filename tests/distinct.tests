import termstyle { Collision, Role, RolePair, Sheet, Span, Style, Terminal, Theme }

// A theme whose roles are named a, b, c and so on, are all distinct, and have no markers.
fn all_distinct(styles: [Style]) -> Theme {
  var roles = List<Role>()
  for at, style in styles {
    roles.push(Role { name: "{Char(u8(0x61 + at))}", style, marker: :off })
  }

  Theme { roles, distinct: [roles.map(role => role.name)] }
}

// Renders with `^` in place of each escape character.
fn render(sheet: Sheet, spans: [Span]) -> Text { sheet.render(spans).replace("\u{1b}", "^") }

const red = Style { foreground: termstyle.red }
const green = Style { foreground: termstyle.green }
const bold = Style { weight: :bold }

test "a collision fails, or is listed for a caller who wants to carry on" {
  theme = all_distinct([red, green])
  pairs: List<RolePair> = [RolePair { first: "a", second: "b" }]
  expect Sheet.new(theme, Terminal.of(:ansi16)).collisions.is_empty()
  expect Sheet.new(theme, Terminal {}) fails Collision { .. }
  expect Sheet.new_lossy(theme, Terminal {}).collisions == pairs
  expect "{Collision { pairs }}" == `these roles may look alike on this terminal: "a" and "b"`
}

test "only roles in the same group collide, and each pair is listed once" {
  theme = Theme {
    ..all_distinct([red, red, red]),
    distinct: [["b", "a", "a"], ["a", "b"], ["c"], []],
  }

  expect Sheet.new_lossy(theme, Terminal {}).collisions == [RolePair { first: "a", second: "b" }]
}

test "a group can only name the theme's roles" {
  theme = Theme { ..all_distinct([red]), distinct: [["a", "z"]] }
  expect Sheet.new_lossy(theme, Terminal {}) fails :unknown("z")
}

test "a role in a bold heading doesn't turn into its bold rival" {
  var theme = all_distinct([red, Style { ..red, weight: :bold }, green])
  theme.roles.push(Role { name: "heading", style: bold })
  sheet = Sheet.new(theme, Terminal.of(:ansi16))
  expect render(sheet, [:role("heading", [:role("a", [:text("a")])])]) == "^[31ma^[0m"
  expect render(sheet, [:role("heading", [:role("c", [:text("c")])])]) == "^[1;32mc^[0m"
}

// Each role's name in that role, without the resets in between.
fn samples(styles: [Style], terminal: Terminal) -> Text {
  theme = all_distinct(styles)
  sheet = Sheet.new(theme, terminal)
  theme.roles
    .map(role => render(sheet, [:role(role.name, [:text(role.name)])]).replace("^[0m", ""))
    .join(" ")
}

test "roles with the same color fall back on bold and underline" {
  expect samples([red, red, red, red], Terminal.of(:ansi16))
    == "^[31ma ^[1;31mb ^[4;31mc ^[1;4;31md"
  expect samples([red, red], Terminal { colors: :ansi8, underline: true }) == "^[31ma ^[4;31mb"
}

test "a fallback may add emphasis that the role turned off" {
  expect samples([red, Style { ..red, weight: :normal }], Terminal.of(:ansi16)) == "^[31ma ^[1;31mb"
}

test "colors that are too close to tell apart collide, even where both can be shown" {
  reds = [Style { foreground: :rgb(0xff0000) }, Style { foreground: :rgb(0xfe0000) }]
  expect samples(reds, Terminal.of(:true_color)) == "^[38;2;255;0;0ma ^[1;38;2;254;0;0mb"
}

test "a color of the same hue that's nearly as close is tried before emphasis" {
  scarlet = Style { foreground: :rgb(0xe40000) }
  expect samples([scarlet], Terminal.of(:ansi16)) == "^[31ma"
  expect samples([red, scarlet], Terminal.of(:ansi16)) == "^[31ma ^[91mb"

  crimson = Style { foreground: :rgb(0xd80000) }
  expect samples([red, crimson], Terminal.of(:ansi16)) == "^[31ma ^[1;31mb"
}

test "a color of another hue isn't, however close" {
  orange = Style { foreground: :rgb(each(0xff8c00, 0xff9900)) }
  expect samples([orange], Terminal.of(:ansi16)) == "^[33ma"
  expect samples([Style { foreground: termstyle.yellow }, orange], Terminal.of(:ansi16))
    == "^[33ma ^[1;33mb"
}

test "a fallback doesn't take a later role's own style" {
  expect samples([red, red, Style { ..red, weight: :bold }], Terminal.of(:ansi16))
    == "^[31ma ^[4;31mb ^[1;31mc"
}

test "without colors, colored roles still stand out from ordinary text, and gray ones don't" {
  gray = Style { foreground: :palette(8) }
  expect samples([gray, red, green], Terminal.of(:no_color)) == "a ^[1mb ^[4mc"
}

test "emphasis is taken away once there's none left to add" {
  expect samples([bold, bold, bold], Terminal.of(:no_color)) == "^[1ma ^[1;4mb ^[4mc"
}
