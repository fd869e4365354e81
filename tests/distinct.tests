import termstyle { Collision, Role, RolePair, Sheet, Style, Terminal, Theme }
import ./helpers/samples { codes, with_carets }
import ./helpers/themes { all_distinct }

const red = Style { foreground: termstyle.red }
const green = Style { foreground: termstyle.green }
const bold = Style { weight: :bold }

test "a collision fails, or is listed for a caller who wants to carry on" {
  theme = all_distinct([red, green])
  pairs: List<RolePair> = [RolePair { first: "a", second: "b" }]
  expect Sheet.new(theme, Terminal.of(:ansi16)).collisions.is_empty()
  expect Sheet.new(theme, Terminal {}) fails Collision { .. }
  expect Sheet.new_lossy(theme, Terminal {}).collisions == pairs
  expect "{Collision { pairs }}" == `these roles may look alike on this terminal: "a" and "b"`
}

test "only roles in the same group collide, and each pair is listed once" {
  theme = Theme {
    ..all_distinct([red, red, red]),
    distinct: [["b", "a", "a"], ["a", "b"], ["c"], []],
  }

  expect Sheet.new_lossy(theme, Terminal {}).collisions == [RolePair { first: "a", second: "b" }]
}

test "a group can only name the theme's roles" {
  theme = Theme { ..all_distinct([red]), distinct: [["a", "z"]] }
  expect Sheet.new_lossy(theme, Terminal {}) fails :unknown("z")
}

test "a role in a bold heading doesn't turn into its bold rival" {
  var theme = all_distinct([red, Style { ..red, weight: :bold }, green])
  theme.roles.push(Role { name: "heading", style: bold })
  sheet = Sheet.new(theme, Terminal.of(:ansi16))
  expect with_carets(sheet.render([:role("heading", [:role("a", [:text("a")])])])) == "^[31ma^[0m"
  expect with_carets(sheet.render([:role("heading", [:role("c", [:text("c")])])])) == "^[1;32mc^[0m"
}

test "roles with the same color fall back on bold and underline" {
  expect codes(all_distinct([red, red, red, red]), Terminal.of(:ansi16))
    == ["31", "1;31", "4;31", "1;4;31"]
  expect codes(all_distinct([red, red]), Terminal { colors: :ansi8, underline: true })
    == ["31", "4;31"]
}

test "a fallback may add emphasis that the role turned off" {
  expect codes(all_distinct([red, Style { ..red, weight: :normal }]), Terminal.of(:ansi16))
    == ["31", "1;31"]
}

test "colors that are too close to tell apart collide, even where both can be shown" {
  reds = [Style { foreground: :rgb(0xff0000) }, Style { foreground: :rgb(0xfe0000) }]
  expect codes(all_distinct(reds), Terminal.of(:true_color)) == ["38;2;255;0;0", "1;38;2;254;0;0"]
}

test "a color of the same hue that's nearly as close is tried before emphasis" {
  scarlet = Style { foreground: :rgb(0xe40000) }
  expect codes(all_distinct([scarlet]), Terminal.of(:ansi16)) == ["31"]
  expect codes(all_distinct([red, scarlet]), Terminal.of(:ansi16)) == ["31", "91"]

  crimson = Style { foreground: :rgb(0xd80000) }
  expect codes(all_distinct([red, crimson]), Terminal.of(:ansi16)) == ["31", "1;31"]
}

test "a color of another hue isn't, however close" {
  orange = Style { foreground: :rgb(each(0xff8c00, 0xff9900)) }
  expect codes(all_distinct([orange]), Terminal.of(:ansi16)) == ["33"]
  expect codes(all_distinct([Style { foreground: termstyle.yellow }, orange]), Terminal.of(:ansi16))
    == ["33", "1;33"]
}

test "a fallback doesn't take a later role's own style" {
  expect codes(all_distinct([red, red, Style { ..red, weight: :bold }]), Terminal.of(:ansi16))
    == ["31", "4;31", "1;31"]
}

test "without colors, colored roles still stand out from ordinary text, and gray ones don't" {
  gray = Style { foreground: :palette(8) }
  expect codes(all_distinct([gray, red, green]), Terminal.of(:no_color)) == ["", "1", "4"]
}

test "emphasis is taken away once there's none left to add" {
  expect codes(all_distinct([bold, bold, bold]), Terminal.of(:no_color)) == ["1", "1;4", "4"]
}
