import termstyle { Collision, Role, RolePair, Sheet, Span, Style, Terminal, Theme }

// A theme whose roles are named a, b, c and so on, and are all distinct.
fn all_distinct(styles: [Style]) -> Theme {
  var roles = List<Role>()
  for at, style in styles { roles.push(Role { name: "{Char(u8(0x61 + at))}", style }) }

  Theme { roles, distinct: [roles.map(role => role.name)] }
}

// Renders with `^` in place of each escape character.
fn render(sheet: Sheet, spans: [Span]) -> Text { sheet.render(spans).replace("\u{1b}", "^") }

const red = Style { foreground: termstyle.red }
const green = Style { foreground: termstyle.green }
const bold = Style { weight: :bold }

test "a collision fails, or is listed for a caller who wants to carry on" {
  theme = all_distinct([red, green])
  pairs: List<RolePair> = [RolePair { first: "a", second: "b" }]
  expect Sheet.new(theme, Terminal.of(:ansi16)).collisions.is_empty()
  expect Sheet.new(theme, Terminal {}) fails Collision { .. }
  expect Sheet.new_lossy(theme, Terminal {}).collisions == pairs
  expect "{Collision { pairs }}" == `these roles may look alike on this terminal: "a" and "b"`
}

test "only roles in the same group collide, and each pair is listed once" {
  theme = Theme {
    ..all_distinct([red, red, red]),
    distinct: [["b", "a", "a"], ["a", "b"], ["c"], []],
  }

  expect Sheet.new_lossy(theme, Terminal {}).collisions == [RolePair { first: "a", second: "b" }]
}

test "a group can only name the theme's roles" {
  theme = Theme { ..all_distinct([red]), distinct: [["a", "z"]] }
  expect Sheet.new_lossy(theme, Terminal {}) fails :unknown("z")
}

test "a role in a bold heading doesn't turn into its bold rival" {
  var theme = all_distinct([red, Style { ..red, weight: :bold }, green])
  theme.roles.push(Role { name: "heading", style: bold })
  sheet = Sheet.new(theme, Terminal.of(:ansi16))
  expect render(sheet, [:role("heading", [:role("a", [:text("a")])])]) == "^[31ma^[0m"
  expect render(sheet, [:role("heading", [:role("c", [:text("c")])])]) == "^[1;32mc^[0m"
}
