# termstyle
Renders nested colors, emphasis and links for a terminal that you describe, from true color down to a pipe. You write output in named roles and give each a style. A role gets the nearest style that the terminal has, and roles that mean different things are kept looking different, with bold, underline or text markers if need be.

Add it with `stet add PATH/TO/THIS/FOLDER local/termstyle`, and then:

```stet
import terminal
import local/termstyle { Role, Sheet, Style, Terminal, Theme }

const theme = Theme {
  roles: [
    Role { name: "error", style: Style { foreground: termstyle.red, weight: :bold } },
    Role { name: "warning", style: Style { foreground: :rgb(0xffaf00) } },
    Role { name: "path", style: Style { foreground: termstyle.cyan }, marker: :around("'", "'") },
  ],
  distinct: [["error", "warning", "path"]],
}

fn main() {
  sheet = Sheet.new(theme, Terminal.of(terminal.palette(:output)))
  Console.print(sheet.render([
    :role("warning", [:text("skipped "), :role("path", [:text("a\tb.txt")])]),
    :text(", see "),
    :link("https://example.com/help", [:text("the help")]),
  ]))
}
```

On a color terminal, that's an amber warning with a cyan path. In a pipe it's:

    [warning: skipped 'a\tb.txt'], see the help <https://example.com/help>

demo/main.stet prints one report for six kinds of terminal. Build it with `stet build demo/main.stet -o tmp/demo`, and run `tmp/demo`.

## The pieces
| Name | What it is |
|-|-|
| `Span` | `:text(s)`, `:line_break`, `:role(name, spans)` or `:link(url, spans)`, nested to any depth. Any text is safe in `:text`, which spells out control characters, **including tabs and line feeds**, as `\t`, `\n` or `\x1b`. |
| `Style` | Any of `foreground`, `background`, `weight` (`:normal`, `:bold` or `:dim`), `italic`, `underline` and `strikethrough`. What's left out is inherited from the text around it. |
| `Color` | `:rgb(0xRRGGBB)`, `:palette(0)` to `:palette(255)`, `:default`, or a named one such as `termstyle.red`. |
| `Role` | A `name`, a `style` and a `marker`. The marker is `:name` unless you choose `:around(before, after)` or `:off`, and it's only shown when it's needed. |
| `Theme` | The `roles`, most important first, and `distinct`, which lists groups of roles that mustn't look alike. |
| `Terminal` | Has only the abilities that you name: `colors` (`:no_color`, `:ansi8`, `:ansi16`, `:ansi256` or `:true_color`), `bold`, `dim`, `italic`, `underline`, `strikethrough` and `links`. Set `ascii_only` if it doesn't know UTF-8. `Terminal.of` makes one from std's `terminal.palette`, with bold and underline but no links. |
| `Sheet.new(theme, terminal)` | Fits the theme to the terminal. It fails with a `Collision` if distinct roles can't be kept apart, and with a `RoleError` if the theme is malformed. Make a sheet once, since 20 roles take a few milliseconds. |
| `Sheet.new_lossy(theme, terminal)` | The same, but lists collisions in `sheet.collisions` and carries on. |
| `sheet.render(spans)` | Returns the text to print. It fails with a `RoleError` for a role that the theme lacks. |

The package does no input or output. It assumes xterm's colors, light on black, unless you set the terminal's `foreground`, `background` and `named_colors`. Do set them for a light terminal, or black text will be turned gray to keep it legible.

## How roles are kept apart
1. Each role gets its nearest supported style. Colors are compared as a reader sees them, so #ff0000 and #fe0000 are alike.
2. If a distinct role would look like another, it tries a color that's nearly as close, then bold, underline or both.
3. If those run out, two roles share a look and both show their markers.
4. If they can't, because one's marker is `:off` or the two markers could read the same, as `*x*` in itself and `**x**` do, that's a collision.

This holds under nesting too. If a warning differs from an error only by not being bold, it won't inherit bold from a heading. The same goes for dim, or a background, that could fade it into its rival. Text has the look of its innermost role, though, so a bold `strong` inside that warning does look like an error, unless you mark `strong` as distinct from `error`.

## What's proved, and what's tested
The proofs about `render` are about the bytes that it returns, as a strict terminal reads them. That terminal is written out in core/screen.stet, and what a document should show is in core/span.stet. That real terminals behave like it isn't proved. The proofs cover the calls that return, and don't rule out a panic.

Proved, for every theme, terminal and document:
- Output uses no color, emphasis or link that the terminal didn't declare, is never both bold and dim, and is all ASCII under `ascii_only`.
- It ends in the default style, with no link open and no sequence unfinished.
- The screen shows exactly the document's text, markers and addresses, in order, each in the look and link of the spans around it. A role inherits what its fitted style leaves out, though it may give up colors or dim if together they'd hide its text.
- Each control character in text becomes an escape in printable ASCII, and the rest is left alone. The only control characters in the output are line breaks and the package's own sequences. A link's address has only visible ASCII.
- Every sequence changes something. At most one for the look and one for the link come before each piece of text, or at the end. A space or a line break counts as text, though its color can't be seen.
- All text is at least 0.15 from its background as it's drawn, whether normal, bold or dim, and whether or not bold brightens it. The terminal's own two default colors are taken to pass, unless they're dimmed.
- A role that isn't in a `distinct` group has no marker, and keeps its style if the terminal has it and it's legible. On a terminal with bold, it has to be legible in bold too. Wherever it's nested, it has the weight that it asked for or else the normal one, and no emphasis that it turned off. No role gets a marker but its own.
- Each sheet checks every pair of distinct roles as it's made, and reports exactly those that fail. In any nesting of the theme's roles, a pair that passes differs in emphasis, or by 0.07 in its text's color or its background, or has markers that differ where they meet the content, whatever is written around them. That holds whether or not bold brightens. It's about text whose innermost role is one of the two, and takes dim to keep three fifths of a color. Markers are compared as characters, so a Latin and a Cyrillic a differ, and they needn't show where a role ends: `'a'b'c'` may be two quoted pieces, or one inside another.
- `new_lossy` fails only for a malformed theme, `new` only for that or a collision, and `render` only for a role that the theme lacks.

Only tested:
- How a color becomes a point in Oklab, and how bold and dim change it. The proofs take those as given, and the tests compare them with a second version in tests/eye.tests.
- That a substitute is the nearest color or emphasis, and that a distinct role stays as near to its own style as it can.
- That fallbacks come in the order above. Roles with different names don't collide if they keep their default markers, unless those could read the same, and nor do four roles on a terminal with bold and underline. Other themes may get a collision that a better search would avoid.
- How a marker is written, and which markers a reader takes for blank or for the same, ignoring spacing and encoding.
- How each escape is spelled, which characters of a URL are percent-encoded, which role a `RoleError` names, and that error messages are safe to print.
- That no sequence holds a code that it could do without.
- That rendering takes time in proportion to the document and its output.
