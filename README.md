# termstyle
termstyle is a Stet package for command-line programs whose output has to read well on any terminal, from one with millions of colors down to a pipe. You write your output in named roles, such as warning or path, give each role a style, and describe the terminal. The package returns the text to print, with its nested colors, emphasis and links.

Each role gets the nearest style that the terminal has. Roles that mean different things are kept looking different, with bold, underline or text markers if need be. The package can also wrap that output to a width, line it up in tables, or shorten it to one line.

## Your first program
Start in the folder that holds this one, which these steps take to be named termstyle. Create a program beside it, and add the package to that program:

```sh
stet new hello tool empty
cd hello
stet add ../termstyle local/termstyle
```

Replace all of src/main.stet with this:

```stet
import terminal
import local/termstyle { Role, Sheet, Span, Style, Terminal, Theme }

const theme = Theme {
  roles: [
    Role { name: "error", style: Style { foreground: termstyle.red, weight: :bold } },
    Role { name: "warning", style: Style { foreground: :rgb(0xffaf00) } },
    Role { name: "path", style: Style { foreground: termstyle.cyan }, marker: :around("'", "'") },
  ],
  distinct: [["error", "warning", "path"]],
}

fn main() {
  sheet = Sheet.new(theme, Terminal.of(terminal.palette(:output)))
  Console.print(sheet.render([
    :role("warning", [:text("skipped "), :role("path", [:text("a\tb.txt")])]),
    :text(", see "),
    :link("https://example.com/help", [:text("the help")]),
  ]))
}
```

Then run `stet run`. On a color terminal, it prints an amber warning with a cyan path. In a pipe, as with `stet run | cat`, it prints this:

    [warning: skipped 'a\tb.txt'], see the help <https://example.com/help>

`Terminal.of` takes std's palette at its word, so this example sends colors when `TERM` is vt52, vt100 or xterm-mono, though those terminals have none.

For a larger example, demo/main.stet prints one report for six kinds of terminal: as it is, wrapped, shortened, and with a table. In this package's folder, build it with `stet build demo/main.stet -o tmp/demo`, and run `tmp/demo`.

## The pieces
| Name | What it is |
|-|-|
| `Span` | `:text(s)`, `:line_break`, `:role(name, spans)` or `:link(url, spans)`, nested to any depth. Any text is safe in `:text`, which spells out control characters, **including tabs and line feeds**, as `\t`, `\n` or `\x1b`. |
| `Style` | Any of `foreground`, `background`, `weight` (`:normal`, `:bold` or `:dim`), `italic`, `underline` and `strikethrough`. What's left out is inherited from the text around it. |
| `Color` | `:rgb(0xRRGGBB)`, `:palette(0)` to `:palette(255)`, `:default`, or a named one such as `termstyle.red`. |
| `Role` | A `name`, a `style` and a `marker`. The marker is `:name` unless you choose `:around(before, after)` or `:off`, and it's only shown when it's needed. |
| `Theme` | The `roles`, most important first, and `distinct`, which lists groups of roles that mustn't look alike. |
| `Terminal` | Has only the abilities that you name: `colors` (`:no_color`, `:ansi8`, `:ansi16`, `:ansi256` or `:true_color`), `bold`, `dim`, `italic`, `underline`, `strikethrough` and `links`. Set `ascii_only` if it doesn't know UTF-8. `Terminal.of` makes one from std's `terminal.palette`, with bold and underline but no links. |
| `Sheet.new(theme, terminal)` | Fits the theme to the terminal. It fails with a `Collision` if distinct roles can't be kept apart, and with a `RoleError` if the theme is malformed. Make a sheet once, since 20 roles take a few milliseconds. |
| `Sheet.new_lossy(theme, terminal)` | The same, but lists collisions in `sheet.collisions` and carries on. |
| `sheet.render(spans)` | Returns the text to print. It fails with a `RoleError` for a role that the theme lacks. |
| `sheet.measure(spans)` | Returns the columns of the widest line. This and the next three fail for an unknown role as `render` does. |
| `sheet.wrap(spans, width)` | Returns a list of lines. It fails with `TooNarrow { needed }` if some character won't fit with the markers around it. |
| `sheet.table(rows, width, alignments)` | The same for a table. A row is a list of cells, and a cell is a list of spans. Each column's `Alignment` is `:left` or `:right`, and those that you leave out are `:left`. |
| `sheet.shorten(spans, width)` | Returns one line, which ends with an ellipsis if the document didn't fit. It fails with `TooNarrow { needed }` if there's no room for the document, or for an ellipsis in its first character's markers. |

The package does no input or output. It assumes xterm's colors, light on black, unless you set the terminal's `foreground`, `background` and `named_colors`. Do set them for a light terminal, or black text will be turned gray to keep it legible.

## Fitting to a width
Markers, escapes and addresses take different room on different terminals, so let the sheet do the counting. To try it, add these lines to the end of `main`:

```stet
skipped: Span =
  :role("warning", [:text("skipped "), :role("path", [:text("my notes.txt")]), :text(" today")])
for line in sheet.wrap([skipped], 24) { Console.print(line) }

rows: List<List<List<Span>>> = [
  [[:role("path", [:text("a.c")])], [:text("7")], [:text("built without errors")]],
  [[:role("path", [:text("main.c")])], [:text("120")], [:text("ok")]],
  [[:text("total")], [:text("127")]],
]
for line in sheet.table(rows, 28, [:left, :right]) { Console.print(line) }
```

In a pipe, they print:

    [warning: skipped 'my']
    [warning: 'notes.txt']
    [warning: today]
    'a.c'       7  built without
                   errors
    'main.c'  120  ok
    total     127

- **Each line can be printed alone.** It has its own styles, links and markers, and no line feed.
- **A line that's too long** ends before the last run of spaces that lets it fit, and that run is dropped. Failing that, it ends after the last character that fits.
- **A table's columns** are two spaces apart. The widest are narrowed until it fits, and their cells are wrapped. Padding has no style or link, and no line ends in it.
- **A character** is what a reader sees as one, such as a letter with its accents, a flag, a joined emoji or an escape like `\x1b`. East Asian wide characters and emoji take two columns. A sign that goes before a number, such as the Arabic end of verse, takes one, and is joined to what follows it.
- **Characters aren't joined across separate pieces of text.** If you split one between two `:text` spans, each part is measured alone and a line may end between them, though a terminal may draw them as one, in another width. The same goes for an accent after an escape: it's measured alone, as a character of no width, though a terminal may draw it on the escape's last letter or digit. If that makes a keycap, it takes a column more than was counted.

A status or progress line has to stay on one row, so shorten it instead. This line goes after those:

```stet
for width in [39, 30, 22] { Console.print(sheet.shorten([skipped], width)) }
```

In a pipe, that prints:

    [warning: skipped 'my notes.txt' today]
    [warning: skipped 'my notes…']
    [warning: skipped '…']

- **Each line break becomes a space.** If the document then fits, it's shown whole.
- **Otherwise it keeps as many whole characters as fit** before an ellipsis, even if that ends inside a word or in spaces. Nothing is padded, and there's no line feed.
- **The ellipsis has the look, link and markers of the first character that it replaces.** It's `…` in one column, or `...` in three under `ascii_only`.
- **A link that's cut** still leads to its whole address. An address that's shown is cut like any other text.

Measuring, wrapping, tables and shortening each hold about 50 bytes for every character while they run, even one that's cut off.

## How a color is replaced
A style is kept if the terminal has it and it's legible. Otherwise a color, of text or of a background, gets the nearest legible one **of its own hue**, even if one of another hue is nearer. If the terminal has none, it gets the nearest other.

One rule says what a color's hue is, by the chroma and angle that CSS's `oklch()` gives it. With a chroma of up to 0.04, it's a **gray**, like #6b7280 and #928374. With more, its angle decides:

| Red | Yellow | Green | Cyan | Blue | Magenta |
|-|-|-|-|-|-|
| 0° to 50° | 50° to 115° | 115° to 170° | 170° to 230° | 230° to 295° | 295° to 360° |

If a role has a background of its own and either of its colors is replaced, its text is also made lighter or darker than that background by a third of the way from black to white. If no legible color of the text's hue is that far off, it gets the nearest gray that is, so #ffff00 on #008000 is black on green with 8 colors. If there's no such gray either, it only has to be legible. That's judged of the role alone, in normal weight.

The rule has limits:
- **Its edges are sharp.** Two colors that look alike can fall on either side of one, and get quite different substitutes.
- **It has no orange, brown, pink or purple.** #f76b15 is a red and #ff8c00 a yellow, and a dark brown may become olive.
- **A faint tint is a gray,** so a diff's backgrounds in #e6ffec and #ffebe9 both lose their color when they're replaced. **A strongly tinted gray is a color,** so the slate #64748b is a blue.
- **A named color is judged by how it looks, and not by its name.** Gruvbox's green is a yellow, and Solarized's black is a cyan.
- **Substitutes come from the palette,** even in true color. They're never the terminal's default colors, or the first 16 of 256.

## How roles are kept apart
1. Each role gets its nearest supported style. Colors are compared as a reader sees them, so #ff0000 and #fe0000 are alike. A role that passes over a nearer color, for its hue or lightness, leaves a rival the style that it asked for if the terminal has that.
2. If a distinct role would look like another, it tries a color that's nearly as close and keeps to the rules above, then bold, underline or both.
3. If those run out, two roles share a look and both show their markers.
4. If they can't, because one's marker is `:off` or the two markers could read the same, as `*x*` in itself and `**x**` do, that's a collision.

This holds under nesting too. If a warning differs from an error only by not being bold, it won't inherit bold from a heading. The same goes for dim, or a background, that could fade it into its rival. Text has the look of its innermost role, though, so a bold `strong` inside that warning does look like an error, unless you mark `strong` as distinct from `error`.

## What's proved, and what's tested
These are the main guarantees. Each is proved of `render`, for every theme, terminal and document:
- **Your terminal is only sent what it declared,** and ends in its default style with no link open.
- **Text from outside can't control your terminal.** Its control characters are shown as escapes.
- **The screen shows your whole document,** in order, with each piece in its role's look.
- **Two roles that you marked as distinct differ in style or markers,** whatever each is nested in, or you're told of the collision.
- **Text never vanishes into its background,** by the measure below, so long as the terminal's own default colors can be read.

The first two and the last are also proved of each line from wrapping, tables and shortening. That those lines fit your width and lose nothing is partly proved and partly tested. That a substitute is the nearest one is only tested.

To check all of this yourself, run `stet prove --thorough` and then `stet test --thorough` in this package's folder. The rest of this page is the fine print.

### What the proofs assume
The proofs about `render` are about the bytes that it returns, as a strict terminal reads them. That terminal is written out in core/screen.stet, and what a document should show is in core/span.stet. That real terminals behave like it isn't proved. The proofs cover the calls that return, and don't rule out a panic.

Distances between colors are in Oklab, with its lightness corrected for screens by the "toe" that its author gives. Black to white is 1. Two colors are alike if they're under 0.07 apart, and text is legible if it's at least 0.15 from its background.

### Proved of themes and rendering
These hold for every theme, terminal and document:
- Output uses no color, emphasis or link that the terminal didn't declare, is never both bold and dim, and is all ASCII under `ascii_only`.
- It ends in the default style, with no link open and no sequence unfinished.
- The screen shows exactly the document's text, markers and addresses, in order, each in the look and link of the spans around it. A role inherits what its fitted style leaves out, though it may give up colors or dim if together they'd hide its text.
- Each control character in text becomes an escape in printable ASCII. The rest is left alone, unless `ascii_only` has it spelled out too. The only control characters in the output are line breaks and the package's own sequences. A link's address has only visible ASCII.
- Every sequence changes something. At most one for the look and one for the link come before each piece of text, or at the end. A space or a line break counts as text, though its color can't be seen.
- All text is at least 0.15 from its background as it's drawn, whether normal, bold or dim, and whether or not bold brightens it. The terminal's own two default colors are taken to pass, unless they're dimmed. Hue counts toward that distance, so yellow on green passes if you ask for it, though it's hard to read.
- A role that isn't in a `distinct` group has no marker, and keeps its style if the terminal has it and it's legible. On a terminal with bold, it has to be legible in bold too. Wherever it's nested, it has the weight that it asked for or else the normal one, and no emphasis that it turned off. No role gets a marker but its own.
- If such a role's colors are replaced, each keeps its hue where a substitute of that hue is legible. On a background of its own, its text is a third lighter or darker where a legible substitute of its hue, or a gray, is that far off, and only that can make it give up its hue for gray. This says nothing of a role that's left with no colors at all.
- Two distinct roles are either reported as a collision, or differ however they're nested. They differ in emphasis, by 0.07 in their text's color or background, or in their markers. That holds whether or not bold brightens, and takes dim to keep three fifths of a color. It's only about text whose innermost role is one of the two.
- Markers that keep two roles apart differ right next to the content, whatever is written around them. They're compared as characters, so a Latin and a Cyrillic a differ. They needn't show where a role ends: `'a'b'c'` may be two quoted pieces, or one inside another. Text can also imitate a marker, so in a pipe a file name can pass for another role.
- `new_lossy` fails only for a malformed theme, `new` only for that or a collision, and `render` only for a role that the theme lacks.

### Proved of measuring, wrapping, tables and shortening
- Each line, printed alone, uses only what the terminal declared, and ends in the default style with no link open. It has no line feed, no control character but the package's own sequences, no sequence that changes nothing, and no text that's too near its background.
- A shortened line shows the whole document, with a space for each line break, or else the document's start and then an ellipsis. The start keeps its looks and links, and the ellipsis has those of what came next. That the rest is then left out, with only closing markers after the ellipsis, is only tested.
- All four fail with a `RoleError` exactly when the document uses a role that the theme lacks, whatever the width.

The rules about width are proved only of the steps that choose the lines, by the package's own count of columns. That those steps are given your width, and that the count matches what's printed, are only tested.
- No line is wider than you asked for.
- A document that fits isn't shortened, and a line that fits isn't wrapped.
- The places chosen for wrapping put every character on one line, in order, except for spaces after a line's end. Splitting a document into characters, and making lines from those places, are only tested.

### Only tested
Tests check each of these, but no proof covers them:
- How a color becomes a point in Oklab, which hue it has, and how bold and dim change it. The proofs take those as given, and the tests compare them with a second version in tests/helpers/eye.tests.
- That a substitute is the nearest color of its hue, or the nearest emphasis, and that a role only loses its background if no text can be read on it.
- That a distinct role stays as near to its own style as it can, and keeps to the rules on hue and lightness.
- That fallbacks come in the order above. Roles with different names don't collide if they keep their default markers, unless those could read the same, and nor do four roles on a terminal with bold and underline. Other themes may get a collision that a better search would avoid.
- How a marker is written, and which markers a reader takes for blank or for the same, ignoring spacing and encoding.
- How each escape is spelled, which characters of a URL are percent-encoded, which role a `RoleError` names, and that error messages are safe to print.
- That no sequence holds a code that it could do without.
- That every visible character in Unicode takes a column, unless it's drawn on the one before it.
- The rest of measuring, wrapping and tables, against slow models in tests/: the width that's measured or needed, when a width is refused, where lines end, that each keeps its text, markers, looks and links, and how columns are narrowed and padded.
- The rest of shortening, against a slow model and examples: that it keeps as much as it can and cuts between characters, which markers are around the ellipsis, when a width is refused, and that the width it asks for is the least.
- That rendering, measuring, wrapping, tables and shortening take time in proportion to their input and output.
