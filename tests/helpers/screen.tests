// A strict little terminal, written from ECMA-48 and xterm's documentation. It shares no code with
// the package, and fails the test if it's sent anything undeclared or unneeded.
import termstyle { Terminal }

// A color is its index in the palette, or its three channels. The default is an empty list.
pub data Paint {
  foreground: List<Int> = [],
  background: List<Int> = [],
  bold: Bool = false,
  dim: Bool = false,
  italic: Bool = false,
  underline: Bool = false,
  strikethrough: Bool = false,
}

pub data Cell { char: Char, paint: Paint, link: Text }

pub fn display(output: Str, terminal: Terminal) -> List<Cell> {
  var cells = List<Cell>(), paint = Paint {}, link = "", rest = output
  var is_paint_unused = false, is_link_unused = false
  while not rest.is_empty() {
    if rest.strip_prefix("\u{1b}[") is some(sequence) {
      (parameters, after) = sequence.cut('m')
      rest = after else panic("unfinished SGR sequence")
      expect not is_paint_unused
      paint = repaint(paint, parameters, terminal)
      is_paint_unused = true
    } else if rest.strip_prefix("\u{1b}]8;;") is some(sequence) {
      (address, after) = sequence.cut_text("\u{1b}\\")
      rest = after else panic("unfinished OSC sequence")
      expect terminal.links and address != link and not is_link_unused
      expect address.bytes.all(byte => 0x21 <= byte <= 0x7e)
      link = address
      is_link_unused = true
    } else if rest.next_char() is some(char) {
      expect char == '\n' or not char.is_unsafe_to_print()
      expect Int(char) < 0x80 or not terminal.ascii_only
      cells.push(Cell { char, paint, link })
      is_paint_unused = false
      is_link_unused = false
    }
  }

  expect paint == Paint {} and link == ""
  cells
}

fn repaint(paint: Paint, parameters: Str, terminal: Terminal) -> Paint {
  codes = split_codes(parameters)
  expect codes.all(code => is_declared(code, terminal))

  // Leaving out any one of the codes gives another result.
  repainted = apply(paint, codes)
  for at in 0..codes.size {
    expect apply(paint, codes[..at] + codes[at + 1..]) != repainted
  }

  expect repainted != paint and not (repainted.bold and repainted.dim)
  repainted
}

fn split_codes(parameters: Str) -> List<List<Int>> {
  numbers = parameters.split(';').map(part => part.to_int() else panic("not a number"))
  var codes = List<List<Int>>(), at = 0
  while at < numbers.size {
    size = match numbers[at..] {
      [38 | 48, 5, ..] => 3
      [38 | 48, 2, ..] => 5
      else => 1
    }

    codes.push(copy numbers[at..at + size])
    at += size
  }

  codes
}

fn is_declared(code: [Int], terminal: Terminal) -> Bool {
  match code {
    [0] => true
    [1] => terminal.bold
    [2] => terminal.dim
    [22] => terminal.bold or terminal.dim
    [3 | 23] => terminal.italic
    [4 | 24] => terminal.underline
    [9 | 29] => terminal.strikethrough
    [30..=37 | 39..=47 | 49] => terminal.colors is not :no_color
    [90..=97 | 100..=107] => terminal.colors is :ansi16 | :ansi256 | :true_color
    [38 | 48, 5, 0..=255] => terminal.colors is :ansi256 | :true_color
    [38 | 48, 2, 0..=255, 0..=255, 0..=255] => terminal.colors is :true_color
    else => false
  }
}

fn apply(start: Paint, codes: [List<Int>]) -> Paint {
  var paint = start
  for code in codes {
    n = code[0]
    match n {
      0 => paint = Paint {}
      1 => paint.bold = true
      2 => paint.dim = true
      22 => paint = Paint { ..paint, bold: false, dim: false }
      3 | 23 => paint.italic = n == 3
      4 | 24 => paint.underline = n == 4
      9 | 29 => paint.strikethrough = n == 9
      30..=37 => paint.foreground = [n - 30]
      90..=97 => paint.foreground = [n - 82]
      38 => paint.foreground = copy code[2..]
      39 => paint.foreground = []
      40..=47 => paint.background = [n - 40]
      100..=107 => paint.background = [n - 92]
      48 => paint.background = copy code[2..]
      49 => paint.background = []
      else => panic("unknown SGR code")
    }
  }

  paint
}

pub fn text_of(cells: [Cell]) -> Text { Text.from_chars(cells.map(cell => cell.char)) }
