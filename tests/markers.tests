import termstyle { Marker, Role, RolePair, Sheet, Span, Style, Terminal, Theme }
import ./helpers/samples { samples }
import ./helpers/themes { all_distinct, with_markers }

const red = Style { foreground: termstyle.red }

fn reds_with(markers: [Marker]) -> Theme {
  with_markers(all_distinct(List.filled(markers.size, red)), markers)
}

fn collides(a: Marker, b: Marker) -> Bool {
  not Sheet.new_lossy(reds_with([a, b]), Terminal {}).collisions.is_empty()
}

test "markers appear only when the styles have run out" {
  markers: List<Marker> = [:name, :around("*", "*")]
  expect samples(reds_with(markers), Terminal { bold: true, underline: true })
    == ["^[1mx^[0m", "^[4mx^[0m"]
  expect samples(reds_with(markers), Terminal { bold: true }) == ["^[1mx^[0m", "*x*"]
  expect samples(reds_with(markers), Terminal {}) == ["[a: x]", "*x*"]
}

test "roles that have to share a color are both marked" {
  expect samples(reds_with([:name, :name]), Terminal { colors: :ansi8 })
    == ["^[31m[a: x]^[0m", "^[31m[b: x]^[0m"]
}

test "a role without a marker chooses first" {
  expect samples(reds_with([:name, :off]), Terminal { bold: true }) == ["[a: x]", "^[1mx^[0m"]
}

test "markers nest" {
  spans: List<Span> = [:role("a", [:text("x "), :role("b", [:text("y")]), :text(" z")])]
  expect Sheet.new(reds_with([:name, :name]), Terminal {}).render(spans) == "[a: x [b: y] z]"
}

test "a role that isn't distinct is never marked" {
  theme = Theme { ..reds_with([:name, :name]), distinct: [] }
  expect Sheet.new(theme, Terminal {}).render([:role("a", [:text("x")])]) == "x"
}

test collides {
  :name, :name                                        => false
  :name, :off                                         => true
  :name, :around("[a: ", "]")                         => true
  :around("(", ")"), :around("(", "]")                => false
  :around("*", "*"), :around("*", "*")                => true
  :around("*", "*"), :around("* ", "\u{a0}*")         => true
  :around("*", "*"), :around("*\u{200b}", "*")        => true
  :around("é", "*"), :around("e\u{301}", "*")         => true
  :around("é", "*"), :around("e\u{200b}\u{301}", "*") => true
}

test "a marker collides with one that it could be the inner part of" {
  expect collides(:around("*", "*"), :around("**", "**"))
  expect collides(:around("<<", ">"), :around("<", ">>"))
  expect collides(:around("_ * ", "*_"), :around("*", "*"))
  expect not collides(:around("*_", "_*"), :around("*", "*"))
  expect not collides(:around("*", "*"), :around("**", "!"))
}

test "a role shares its style with one whose marker can't run into its own" {
  markers: List<Marker> = [:around("*", "*"), :name, :around("**", "**")]
  expect samples(reds_with(markers), Terminal { colors: :ansi8, bold: true })
    == ["^[31mx^[0m", "^[1;31m[b: x]^[0m", "^[1;31m**x**^[0m"]
}

// What an x comes out as in this role, alone or up to two deep in the theme's roles.
fn nested_texts(name: Str, theme: Theme, sheet: Sheet) -> List<Text> {
  alone: List<Span> = [:role(name, [:text("x")])]
  var texts: List<Text> = [sheet.render(alone)]
  for middle in theme.roles {
    texts.push(sheet.render([:role(middle.name, alone)]))
    for outer in theme.roles {
      texts.push(sheet.render([:role(outer.name, [:role(middle.name, alone)])]))
    }
  }

  texts
}

test "two roles collide exactly if some nesting makes their markers read the same" {
  sides = ["*", "_", "**", "*_", "_*"]
  a: Marker = :around(sides[each(0..5)], sides[each(0..5)])
  b: Marker = :around(sides[each(0..5)], sides[each(0..5)])

  // The other roles aren't rivals of these two, but can add a character to either side or to both.
  var markers: List<Marker> = [a, b]
  for open in ["*", "_"] {
    markers += [
      :around(open, "*"),
      :around(open, "_"),
      :around("*{open}", "*"),
      :around("*", "{open}*"),
    ]
  }

  var theme = reds_with(markers)
  theme.distinct = [["a", "b"], theme.roles[2..].map(role => role.name)]
  sheet = Sheet.new_lossy(theme, Terminal {})
  in_a = nested_texts("a", theme, sheet)
  read_the_same = nested_texts("b", theme, sheet).any(text => in_a.has(text))
  expect sheet.collisions.has(RolePair { first: "a", second: "b" }) == read_the_same
}

test "a marker has to be visible on both sides" {
  blank = each("", " ", "\u{200b}", "\u{3000}")
  expect Sheet.new(reds_with([:around(blank, "*")]), Terminal {}) fails :blank_marker("a")
  expect Sheet.new(reds_with([:around("*", blank)]), Terminal {}) fails :blank_marker("a")
}

test "an empty braille cell, a format character or a bare accent isn't a visible marker" {
  blank = each("\u{2800}", "\u{fff9}", "\u{301}")
  expect Sheet.new(reds_with([:around(blank, "*")]), Terminal {}) fails :blank_marker("a")
  expect Sheet.new(reds_with([:around("*", blank)]), Terminal {}) fails :blank_marker("a")
}

test "a character that can't be seen doesn't tell two markers apart" {
  expect collides(:around("*", "*"), :around("*\u{fff9}", "\u{fffb}*"))
  expect collides(:around("*", "*"), :around("*\u{2800}", "\u{2800}*"))
  expect collides(:around("e\u{301}\u{200b}\u{323}", "*"), :around("e\u{301}\u{323}", "*"))
}

test "a marker can't control the terminal" {
  expect samples(reds_with([:around("\u{1b}[1m", "»"), :name]), Terminal { ascii_only: true })
    == [`\x1b[1mx\u{00bb}`, "[b: x]"]
}

test "a distinct role that would have caught the eye is marked if it can't" {
  styles = [
    Style { background: termstyle.red },
    Style { weight: :bold },
    Style { italic: true },
    Style { underline: true },
    Style { strikethrough: true },
  ]
  roles: List<Role> = [
    Role { name: "a", style: styles[each(0..5)] },
    Role { name: "b", marker: :off },
  ]
  sheet = Sheet.new_lossy(Theme { roles, distinct: [["a", "b"]] }, Terminal {})
  expect sheet.render([:role("a", [:text("x")])]) == "[a: x]"
}
