// What a role's text comes out as.
import termstyle { Sheet, Span, Terminal, Theme }
import ./screen { Paint, display }

// Writes each escape character as `^`.
pub fn with_carets(output: Str) -> Text { output.replace("\u{1b}", "^") }

// An x in each of the theme's roles, with carets.
pub fn samples(theme: Theme, terminal: Terminal) -> List<Text> {
  sheet = Sheet.new(theme, terminal)
  theme.roles.map(role => with_carets(sheet.render([:role(role.name, [:text("x")])])))
}

// The codes that start each sample, such as "1;31". A sample may have nothing else but its x and a
// reset.
pub fn codes(theme: Theme, terminal: Terminal) -> List<Text> {
  samples(theme, terminal).map(sample => {
    start: Text = sample.cut('x').0.trim_prefix("^[").trim_suffix("m")
    expect sample == if start.is_empty() { "x" } else { "^[{start}mx^[0m" }
    start
  })
}

// The paint of an x that's nested in these roles, outermost first.
pub fn paint_of(names: [Text], sheet: Sheet, terminal: Terminal) -> Paint {
  var spans: List<Span> = [:text("x")]
  for name in reverse names { spans = [:role(name, take spans)] }

  display(sheet.render(spans), terminal).first_where(cell => cell.char == 'x')?.paint
    else panic("the x is lost")
}

// Every paint that a role has, alone or up to two deep in other roles.
pub fn paints_of(name: Str, theme: Theme, sheet: Sheet, terminal: Terminal) -> List<Paint> {
  var paints: List<Paint> = [paint_of([name], sheet, terminal)]
  for outer in theme.roles {
    paints.push_unique(paint_of([outer.name, name], sheet, terminal))
    for middle in theme.roles {
      paints.push_unique(paint_of([outer.name, middle.name, name], sheet, terminal))
    }
  }

  paints
}
