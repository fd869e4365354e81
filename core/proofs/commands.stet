// Why a screen that's sent the commands' bytes does what the commands mean. The spellings here are
// only steps in that proof, so it's the screen that says whether they're right.
part of commands

spec fn spelled(command: Command) -> [u8] {
  match command {
    :print(safe) => safe.text
    :line_break => "\n"
    :restyle(codes) => "\u{1b}[" + spelled_codes(codes) + "m"
    :link(address) => "\u{1b}]8;;" + link_text(address) + "\u{1b}\\"
  }
}

spec fn spelled_codes(codes: [Code]) -> [u8] { codes.map(spelled_code).join(";") }

spec fn spelled_code(code: Code) -> [u8] {
  claim result + ";" == listed(numbers_of(code))

  match numbers_of(code) {
    [a] => signed_decimal(a)
    [a, b, c] => signed_decimal(a) + ";" + signed_decimal(b) + ";" + signed_decimal(c)
    [a, b, c, d, e] => signed_decimal(a)
      + ";"
      + signed_decimal(b)
      + ";"
      + signed_decimal(c)
      + ";"
      + signed_decimal(d)
      + ";"
      + signed_decimal(e)
    else => []
  }
}

spec fn numbers_of(code: Code) -> [Int] {
  match code {
    :reset => [0]
    :foreground(color) => color_numbers(color, 30)
    :background(color) => color_numbers(color, 40)
    :weight(:normal) => [22]
    :weight(:bold) => [1]
    :weight(:dim) => [2]
    :italic(is_on) => [if is_on { 3 } else { 23 }]
    :underline(is_on) => [if is_on { 4 } else { 24 }]
    :strikethrough(is_on) => [if is_on { 9 } else { 29 }]
  }
}

spec fn color_numbers(color: Color, black: Int) -> [Int] {
  match color {
    :default => [black + 9]
    :palette(index) if index < 8 => [black + index]
    :palette(index) if index < 16 => [black + 52 + index]
    :palette(index) => [black + 8, 5, Int(index)]
    :rgb(rgb) => [black + 8, 2, Int(rgb) / 0x10000, Int(rgb) / 0x100 % 0x100, Int(rgb) % 0x100]
  }
}

proof fn code_is_obeyed(look: Look, code: Code, terminal: Terminal) {
  require code.is_declared(terminal) and never_mix_weights(look, [code])

  claim Codes { look }.after(numbers_of(code), terminal)
    == Codes { look: after_codes(look, [code]) }
}

proof fn codes_are_obeyed(screen: Screen, codes: [Code], terminal: Terminal) {
  require screen.reading == :codes(Codes { look: screen.look }) and not codes.is_empty()
  require never_mix_weights(screen.look, codes)
    and every code in codes { code.is_declared(terminal) }

  claim screen.receive(spelled_codes(codes) + ";", terminal)
    == screen.expecting(:codes(Codes { look: after_codes(screen.look, codes) }))

  (earlier, last) = (codes[..codes.size - 1], codes[codes.size - 1])
  before = Codes { look: after_codes(screen.look, earlier) }
  code_is_obeyed(before.look, last, terminal)
  receives_numbers(screen.expecting(:codes(before)), before, numbers_of(last), terminal)
  if not earlier.is_empty() {
    codes_are_obeyed(screen, earlier, terminal)
    prove spelled_codes(codes) + ";" == (spelled_codes(earlier) + ";") + listed(numbers_of(last))
    receives_in_turn(screen, spelled_codes(earlier) + ";", listed(numbers_of(last)), terminal)
  }
}

proof fn command_is_obeyed(screen: Screen, command: Command, terminal: Terminal) {
  require play(screen, command, terminal).reading is :text

  claim screen.receive(spelled(command), terminal) == play(screen, command, terminal)

  if command is :print(safe) { receives_text(screen, safe.text, terminal) }
  if command is :link(address) { receives_link(screen, link_text(address), terminal) }
  if command is :restyle(codes) {
    codes_are_obeyed(screen.expecting(:codes(Codes { look: screen.look })), codes, terminal)
    receives_sgr(screen, spelled_codes(codes), after_codes(screen.look, codes), terminal)
  }
}

proof fn spelling_is_obeyed(earlier: [u8], command: Command, terminal: Terminal) {
  spec meant = play(Screen {}.receive(earlier, terminal), command, terminal)
  claim if meant.reading is :text {
    Screen {}.receive(earlier + spelled(command), terminal) == meant
  }

  if meant.reading is :text {
    command_is_obeyed(Screen {}.receive(earlier, terminal), command, terminal)
  }
}
