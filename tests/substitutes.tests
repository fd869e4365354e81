// Which color stands in for one that the terminal lacks, or that can't be read.
import termstyle { Style, Terminal }
import ./helpers/samples { codes }
import ./helpers/themes { all_distinct, theme_of }

fn text_in(rgb: u32) -> Style { Style { foreground: :rgb(rgb) } }

const red = Style { foreground: termstyle.red }
const green = Style { foreground: termstyle.green }

const mocha = Terminal {
  ..Terminal.of(:ansi16),
  foreground: 0xcdd6f4,
  background: 0x1e1e2e,
  named_colors: [
    0x45475a, 0xf38ba8, 0xa6e3a1, 0xf9e2af, 0x89b4fa, 0xf5c2e7, 0x94e2d5, 0xbac2de,
    0x585b70, 0xf38ba8, 0xa6e3a1, 0xf9e2af, 0x89b4fa, 0xf5c2e7, 0x94e2d5, 0xa6adc8,
  ],
}

test "a palette's tinted grays stand in for grays, and not for red or green" {
  expect codes(all_distinct([text_in(0xcc0000), text_in(0x008000)]), mocha) == ["31", "32"]
  expect codes(theme_of([text_in(0xffffff), text_in(0x666666)]), mocha) == ["37", "90"]
}

test "a tinted gray is replaced by a gray" {
  hint = text_in(each(0x6b7280, 0x4b5563, 0x5c6370, 0x586e75, 0x928374))
  theme = each(all_distinct([red, hint]), theme_of([red, hint]))
  expect codes(theme, Terminal { colors: :ansi8 }) == ["31", "37"]
}

test "a tinted gray may look like ordinary text" {
  expect codes(all_distinct([text_in(0x6b7280), red]), Terminal.of(:no_color)) == ["", "1"]
}

test "white on a white terminal becomes a gray" {
  terminal = Terminal { ..Terminal.of(:true_color), foreground: 0x000000, background: 0xffffff }
  expect codes(theme_of([text_in(0xffffff)]), terminal) == ["38;5;252"]
}

const with_8_colors = Terminal { ..Terminal.of(:ansi16), colors: :ansi8 }

test "a dark green success is green, and leaves red to the error" {
  success = each(text_in(0x006400), text_in(0x166534), text_in(0x14532d), Style {
    foreground: :palette(22),
  })

  terminal = each(Terminal.of(:ansi16), with_8_colors)
  expect codes(all_distinct([success, red]), terminal) == ["32", "31"]
}

test "a pale green isn't a warning's yellow" {
  expect codes(theme_of([text_in(each(0xa6e3a1, 0x98c379, 0xa3be8c))]), Terminal.of(:ansi16))
    is ["32" | "92"]
}

test "a diff's backgrounds stay green and red" {
  lines = [Style { background: :rgb(0x002800) }, Style { background: :rgb(0x3f0001) }]
  expect codes(theme_of(lines), Terminal.of(:ansi256)) == ["48;5;22", "48;5;52"]
}

test "a distinct role keeps its hue when its color is taken" {
  first = each(green, text_in(0x166534))
  expect codes(all_distinct([first, text_in(0x006400)]), with_8_colors) == ["32", "1;32"]
}

test "a role that passes over a nearer color doesn't take a later rival's own style" {
  expect codes(all_distinct([text_in(0x006400), green]), with_8_colors) == ["1;32", "32"]

  grays = [text_in(0x6b7280), Style { foreground: termstyle.white }]
  expect codes(all_distinct(grays), with_8_colors) == ["1;37", "37"]

  badges = [
    Style { foreground: :rgb(0xffff00), background: termstyle.green },
    Style { foreground: termstyle.black, background: termstyle.green },
  ]
  expect codes(all_distinct(badges), with_8_colors) == ["1;30;42", "30;42"]
}

test "otherwise the earlier role chooses first" {
  styles = each([text_in(0x00cc00), green], [text_in(0x006400), text_in(0x00cc00)])
  expect codes(all_distinct(styles), with_8_colors) == ["32", "1;32"]
}

test "text on a replaced background is clearly lighter or darker than it" {
  yellow_on_green = Style { foreground: :rgb(0xffff00), background: :rgb(0x008000) }
  expect codes(theme_of([yellow_on_green]), with_8_colors) == ["30;42"]

  lines = [Style { background: :rgb(0x002800) }, Style { background: :rgb(0x3f0001) }]
  expect codes(theme_of(lines), Terminal.of(:ansi16)) == ["30;42", "41"]
}

test "so is replaced text on a background that's kept" {
  expect codes(theme_of([Style { background: termstyle.white }]), Terminal.of(:true_color))
    == ["38;5;245;47"]
}

test "colors that the terminal has are kept, however near in lightness" {
  expect codes(
    theme_of([Style { foreground: termstyle.yellow, background: termstyle.green }]),
    with_8_colors,
  ) == ["33;42"]
  expect codes(
    theme_of([Style { foreground: :rgb(0xffff00), background: :rgb(0x008000) }]),
    Terminal.of(:true_color),
  ) == ["38;2;255;255;0;48;2;0;128;0"]
}

test "text keeps its hue if no gray is far enough from its background either" {
  var terminal = Terminal { colors: :ansi8 }
  terminal.named_colors[0] = 0x777777
  expect codes(
    theme_of([Style { foreground: :rgb(0xffff00), background: :rgb(0x008000) }]),
    terminal,
  ) == ["33;42"]
}

test "where no gray can be read, a gray takes a muted color before a vivid one" {
  // Solarized's black is too blue to count as a gray, and its white can't be read on its light
  // background.
  solarized_light = Terminal {
    colors: :ansi8,
    foreground: 0x657b83,
    background: 0xfdf6e3,
    named_colors: [
      0x073642, 0xdc322f, 0x859900, 0xb58900, 0x268bd2, 0xd33682, 0x2aa198, 0xeee8d5,
      0x002b36, 0xcb4b16, 0x586e75, 0x657b83, 0x839496, 0x6c71c4, 0x93a1a1, 0xfdf6e3,
    ],
  }

  expect codes(theme_of([text_in(each(0x727272, 0x6b7280))]), solarized_light) == ["30"]
}

test "with 8 colors, slate is a blue, and two oranges fall on either side of red's edge" {
  styles = [text_in(0x64748b), text_in(0xf76b15), text_in(0xff8c00)]
  expect codes(theme_of(styles), with_8_colors) == ["34", "31", "33"]
}

test "faintly tinted backgrounds become grays" {
  on_white = Terminal { ..Terminal.of(:ansi256), foreground: 0x000000, background: 0xffffff }
  lines = [Style { background: :rgb(0xe6ffec) }, Style { background: :rgb(0xffebe9) }]
  expect codes(theme_of(lines), on_white) == ["48;5;231", "48;5;255"]
}

test "a pale tinted gray takes the named white from a later rival" {
  grays = [text_in(0xd1d5db), Style { foreground: termstyle.white }]
  expect codes(all_distinct(grays), with_8_colors) == ["37", "1;37"]
}

test "a dim role gives up its hue before it gives up dim" {
  on_cream = Terminal {
    ..Terminal.of(:ansi16),
    dim: true,
    foreground: 0x000000,
    background: 0xfdf6e3,
  }

  yellow = Style { foreground: termstyle.yellow }
  expect codes(theme_of([yellow, Style { ..yellow, weight: :dim }]), on_cream) == ["33", "2;32"]
}

test "the default background calls for no difference in lightness, but the named black does" {
  styles = [
    Style { ..text_in(0x000000), background: :default },
    Style { ..text_in(0x000000), background: termstyle.black },
  ]
  expect codes(theme_of(styles), Terminal.of(:ansi256)) == ["38;5;235", "38;5;239;40"]
}
