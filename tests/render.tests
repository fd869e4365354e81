import termstyle { Role, Sheet, Span, Style, Terminal, Theme }
import ./helpers/samples { with_carets }

const theme = Theme {
  roles: [
    Role { name: "warning", style: Style { foreground: :rgb(0xffd700), weight: :bold } },
    Role { name: "path", style: Style { foreground: termstyle.cyan } },
  ],
}

fn render(spans: [Span], terminal: Terminal = Terminal.of(:ansi16)) -> Text {
  with_carets(Sheet.new(theme, terminal).render(spans))
}

test "a nested role inherits from the outer one, which then resumes" {
  spans: List<Span> = [
    :role("warning", [:text("no "), :role("path", [:text("a.txt")]), :text("!")]),
  ]
  expect render(spans, Terminal.of(:true_color))
    == "^[1;38;2;255;215;0mno ^[36ma.txt^[38;2;255;215;0m!^[0m"
  expect render(spans, Terminal.of(:ansi256)) == "^[1;38;5;220mno ^[36ma.txt^[38;5;220m!^[0m"
  expect render(spans, Terminal.of(:ansi16)) == "^[1;33mno ^[36ma.txt^[33m!^[0m"
  expect render(spans, Terminal.of(:no_color)) == "^[1mno a.txt!^[0m"
  expect render(spans, Terminal.of(:plain)) == "no a.txt!"
}

// An x in one style, inside another.
fn nested(outer: Style, inner: Style, terminal: Terminal) -> Text {
  roles: List<Role> = [Role { name: "outer", style: outer }, Role { name: "inner", style: inner }]
  spans: List<Span> = [:role("outer", [:role("inner", [:text("x")])])]
  with_carets(Sheet.new(Theme { roles }, terminal).render(spans))
}

test "a weight that the terminal lacks doesn't give way to its opposite" {
  (bold, dim) = (Style { weight: :bold }, Style { weight: :dim })
  expect nested(bold, dim, Terminal.of(:ansi16)) == "x"
  expect nested(dim, bold, Terminal { dim: true }) == "x"
  expect nested(bold, dim, Terminal { bold: true, dim: true, foreground: 0x333333 }) == "x"
}

test "missing italic isn't replaced by something that the role ruled out" {
  dim_italic = Style { italic: true, weight: :dim }
  expect nested(Style {}, dim_italic, Terminal { bold: true, dim: true }) == "^[2mx^[0m"

  not_underlined = Style { italic: true, underline: false }
  expect nested(Style {}, not_underlined, Terminal.of(:ansi16)) == "^[1mx^[0m"
}

test "a style is fitted as it looks alone, whatever it's nested in" {
  terminal = Terminal.of(:ansi16)
  (on_yellow, black) =
    (Style { background: termstyle.yellow }, Style { foreground: termstyle.black })
  expect nested(on_yellow, black, terminal) == "^[90;43mx^[0m"
  expect nested(Style { italic: true }, Style { italic: false }, terminal) == "^[4mx^[0m"
}

test "nothing is sent for empty spans, or between spans that look the same" {
  expect render([]) == ""
  expect render([:role("warning", [:role("path", []), :text("")])]) == ""
  expect render([:role("path", [:text("a")]), :role("path", [:text("b")])]) == "^[36mab^[0m"
}

test "a line ends in the default style when its roles have ended" {
  expect render([:role("path", [:text("a")]), :line_break, :text("b")]) == "^[36ma^[0m\nb"
}

test "text can't restyle the terminal or start a line" {
  expect render([:text("\u{1b}[31mred\nerror: forged")]) == `\x1b[31mred\nerror: forged`
}

test "a role has to be defined, and only once" {
  expect render([:role("pth", [])]) fails :unknown("pth")
  twice = Theme { roles: [Role { name: "a" }, Role { name: "a" }] }
  expect Sheet.new(twice, Terminal {}) fails :duplicate("a")
}

test "a failure's message can't control the terminal either" {
  expect "{termstyle.RoleError.unknown("\u{1b}c")}" == `the theme has no role named "\x1bc"`
  expect "{termstyle.RoleError.duplicate("\u{1b}c")}" == `the theme has two roles named "\x1bc"`
  expect "{termstyle.RoleError.blank_marker("\u{1b}c")}"
    == `the marker of "\x1bc" needs visible text on both sides`
  expect "{termstyle.Collision { pairs: [termstyle.RolePair { first: "\n", second: "\u{9b}" }] }}"
    == `these roles may look alike on this terminal: "\n" and "\u{009b}"`
}

test "nesting has no limit" {
  var spans: List<Span> = [:text("deep")]
  for _ in 0..200_000 { spans = [:role("path", take spans)] }

  expect render(spans) == "^[36mdeep^[0m"
}
