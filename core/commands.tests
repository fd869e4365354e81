fn change(from: Look, to: Look) -> Text { parameters(transition(from, to)) }

const orange = Look { foreground: :palette(208) }

test change {
  orange, orange                                         => ""
  Look {}, Look { foreground: :palette(1), background: :palette(7) } => "31;47"
  Look {}, Look { foreground: :palette(8), background: :palette(15) } => "90;107"
  Look {}, Look { foreground: :rgb(0x0180ff), background: :palette(16) } => "38;2;1;128;255;48;5;16"
  Look {}, Look { weight: :dim, italic: true, underline: true, strikethrough: true } => "2;3;4;9"
  orange, Look { ..orange, weight: :bold }               => "1"
  Look { ..orange, weight: :bold }, orange               => "22"
  Look { ..orange, weight: :bold }, Look { ..orange, weight: :dim } => "22;2"
  Look { ..orange, italic: true, underline: true, strikethrough: true }, orange => "23;24;29"
  Look { ..orange, background: :palette(4) }, orange     => "49"
  Look { ..orange, italic: true }, Look { italic: true } => "39"
  Look { ..orange, italic: true }, Look { weight: :bold } => "0;1"
  orange, Look {}                                        => "0"
}

test "a change of style is one sequence" {
  text = SafeText.of("hi", false)
  var output = ""
  spell(edit output, :restyle([:weight(:bold), :underline(true)]))
  spell(edit output, :print(text))
  spell(edit output, :line_break)
  expect output == "\u{1b}[1;4mhi\n"
}
