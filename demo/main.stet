// Prints one build report as several kinds of terminal would get it: as it is, wrapped, shortened,
// and with a table. With the argument `here`, it prints it just once, for the terminal that it's
// run in.
import terminal
import termstyle { Role, Sheet, Span, Style, Terminal, Theme }

const theme = Theme {
  roles: [
    Role { name: "error", style: Style { foreground: :rgb(0xe5484d) }, marker: :around("!", "!") },
    Role { name: "warning", style: Style { foreground: :rgb(0xf76b15) } },
    Role { name: "success", style: Style { foreground: :rgb(0x46a758) } },
    Role { name: "path", style: Style { foreground: :rgb(0x00a2c7) }, marker: :around("'", "'") },
    Role { name: "heading", style: Style { weight: :bold } },
    Role { name: "hint", style: Style { foreground: :rgb(0x8b8d98), italic: true } },
  ],
  distinct: [["error", "warning", "success", "path"]],
}

fn path(name: Str) -> Span { :role("path", [:text(name)]) }

fn report() -> List<Span> {
  [
    :role("heading", [:text("Building "), path("src/")]),
    :line_break,
    :role("success", [:text("compiled 12 files")]),
    :line_break,
    // This file's name would clear the screen if it were printed as it is.
    :role("warning", [:text("skipped "), path("\u{1b}[2J.txt"), :text(", which is empty")]),
    :line_break,
    :role("error", [:text("can't read "), path("src/main.c")]),
    :line_break,
    :role("hint", [:text("see "), :link("https://example.com/e7", [:text("the manual")])]),
  ]
}

fn listing() -> List<List<List<Span>>> {
  [
    ["File", "Lines", "Result"].map(title => [Span.role("heading", [:text(title)])]),
    [[path("util.c")], [:text("7")], [:role("success", [:text("built with no errors")])]],
    [[path("日本.c")], [:text("120")], [:role("error", [:text("failed")])]],
    [[:text("total")], [:text("127")]],
  ]
}

const width = 34

fn show(title: Str, screen: Terminal) {
  sheet = Sheet.new(theme, screen)
  Console.print("-- {title}\n{sheet.render(report())}\n")

  Console.print("-- {title}, in {width} columns")
  for line in sheet.wrap(report(), width) { Console.print(line) }
  Console.print("\n{sheet.shorten(report(), width)}\n")
  for line in sheet.table(listing(), width, [:left, :right]) { Console.print(line) }
  Console.print("")
}

fn main() {
  if Env.args() is [word] and word == "here" {
    return show("this terminal", Terminal.of(terminal.palette(:output)))
  }

  show("true color and links", Terminal { ..Terminal.of(:true_color), italic: true, links: true })
  show("256 colors", Terminal.of(:ansi256))
  show("16 colors", Terminal.of(:ansi16))
  show("8 colors and nothing else", Terminal { colors: :ansi8 })
  show("bold and underline", Terminal.of(:no_color))
  show("a pipe", Terminal {})
}
