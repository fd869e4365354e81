// What the screen does with the pieces that output is made of.
part of screen

pub proof fn receives_in_turn(screen: Screen, a: [u8], b: [u8], terminal: Terminal) {
  claim screen.receive(a + b, terminal) == screen.receive(a, terminal).receive(b, terminal)
}

pub proof fn receives_text(screen: Screen, text: [u8], terminal: Terminal) {
  require screen.reading is :text and not text.is_empty()
  require every byte in text { is_text(byte, terminal) }

  claim screen.receive(text, terminal) == screen.draw(text)
}

// Numbers as they're written in an SGR sequence, but with a semicolon after the last one too.
pub spec fn listed(numbers: [Int]) -> [u8] {
  last = numbers.last() else return []
  listed(numbers[..numbers.size - 1]) + signed_decimal(last) + ";"
}

pub spec fn Codes.after(self, numbers: [Int], terminal: Terminal) -> Codes? {
  claim if result is some(codes) and @number is none { codes.number is none }

  number = numbers.last() else return self
  if number < 0 { return none }
  Codes { ..try @after(numbers[..numbers.size - 1], terminal), number }.end_number(terminal)
}

proof fn receives_number(screen: Screen, codes: Codes, number: Int, terminal: Terminal) {
  require screen.reading == :codes(codes) and codes.number is none and number >= 0

  claim screen.receive(signed_decimal(number), terminal)
    == screen.expecting(:codes(Codes { ..codes, number }))
}

pub proof fn receives_numbers(screen: Screen, codes: Codes, numbers: [Int], terminal: Terminal) {
  require screen.reading == :codes(codes) and codes.number is none

  claim if codes.after(numbers, terminal) is some(next) {
    screen.receive(listed(numbers), terminal) == screen.expecting(:codes(next))
  }

  earlier = numbers[..max(0, numbers.size - 1)]
  if numbers.last() is some(last) and last >= 0 and codes.after(earlier, terminal) is some(before) {
    receives_numbers(screen, codes, earlier, terminal)
    receives_number(screen.expecting(:codes(before)), before, last, terminal)
    receives_in_turn(screen, listed(earlier), signed_decimal(last), terminal)
  }
}

// `parameters` would leave the screen about to read another code, if a semicolon followed them.
pub proof fn receives_sgr(screen: Screen, parameters: [u8], look: Look, terminal: Terminal) {
  require screen.reading is :text
  require screen.expecting(:codes(Codes { look: screen.look })).receive(parameters + ";", terminal)
    == screen.expecting(:codes(Codes { look }))

  claim screen.receive("\u{1b}[" + parameters + "m", terminal) == screen.restyle(look)

  prove screen.receive("\u{1b}[", terminal) == screen.expecting(:codes(Codes { look: screen.look }))

  receives_in_turn(screen, "\u{1b}[", parameters, terminal)
}

proof fn receives_address(screen: Screen, address: [u8], terminal: Terminal) {
  require screen.reading == :address([]) and every byte in address { '!' <= byte <= '~' }

  claim screen.receive(address, terminal) == screen.expecting(:address(address))
}

pub proof fn receives_link(screen: Screen, address: [u8], terminal: Terminal) {
  require screen.reading is :text and every byte in address { '!' <= byte <= '~' }

  claim screen.receive("\u{1b}]8;;" + address + "\u{1b}\\", terminal)
    == screen.relink(address, terminal)

  opened = screen.expecting(:address([]))
  prove screen.receive("\u{1b}]8;;", terminal) == opened
  receives_address(opened, address, terminal)
  receives_in_turn(screen, "\u{1b}]8;;", address, terminal)
  receives_in_turn(screen, "\u{1b}]8;;" + address, "\u{1b}\\", terminal)
}
