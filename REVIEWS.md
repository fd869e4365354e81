# Reviews

## 2027-01-06, at b259907
Tried, through a caller that isn't committed:
- 20,000 random documents and tables against a model written from the tickets, with markers, links, `ascii_only` and the extreme widths. Measuring, wrapping, tables and shortening all agreed with it.
- The width of every character of Unicode 14 against glibc's, and of emoji sequences and syllables. The lines in bug 2 were printed in tmux.
- Common colors as text and as backgrounds, with 8, 16 and 256 colors, on dark and light terminals. Escapes in URLs, and text that imitates markers.
- A million levels of nesting, a million accents or joiners in one character, and 1,000 distinct roles. None panicked or took 3 s.

### Bugs
**1. Dark green is shown as red, so a success looks like an error.**
- Input: `success` with the foreground `:rgb(0x006400)`, then `error` with `termstyle.red`, marked as distinct, on `Terminal.of(:ansi16)`. Render an "x" in each.
- Right: a green success, `ESC[32m`, and a red error. The terminal has a legible green that no other role wants, and the spec asks for the nearest look with meanings kept apart. Red is nearer by the package's measure (0.33 against 0.36), but no reader would call it the nearest to green.
- Got: `ESC[31m`, red, for the success, and `ESC[1;31m`, bold red, for the error, with no collision. If they aren't marked as distinct, both are plain red.
- `:palette(22)`, #116329, #1b5e20, #155724, #166534 and #14532d turn red too, with 8 colors as with 16, and on a light terminal. #007000 and #008000 stay green.
- Backgrounds have it too, even with 256 colors. A diff's added lines on #002800 and its removed lines on #3f0001 both get `ESC[48;5;52m`, dark red, though palette 22 is dark green. With 16 colors the added lines are on blue.

**2. A line with an Arabic verse or number sign is wider than was asked for.**
- Input: in a pipe, wrap or shorten the text `"\u{6dd}1 \u{6dd}2 \u{6dd}3"` at width 5. U+06DD is the sign around a verse's number.
- Right: lines of at most 5 columns (rule 7). The sign is visible, and glibc and tmux give it a column. NOTES.md says that a character takes the columns of all its parts.
- Got: it measures 5 and comes back whole, with no ellipsis, and takes 8 columns in tmux. Three verses of ordinary Arabic, wrapped or shortened to 30, gave a line of 31. In a table, the next column is pushed out of line.
- U+0600 to U+0605, U+070F, U+0890, U+0891, U+08E2 and U+110BD are counted as 0 too. No other terminal was tried.

### For the owner to decide
These follow README.md or NOTES.md, but could hurt a user. Gaps that the owner has already accepted aren't repeated.
- **A file name can forge an error in a pipe.** With README.md's theme, a warning about the path `a'] [error: disk failed] [warning: 'b` prints `[warning: skipped 'a'] [error: disk failed] [warning: 'b']`. Should text that imitates a marker be escaped, as a line feed is?
- **Two file names can print alike.** A tab, and a backslash followed by t, are both `\t`. Should a backslash be escaped?
- **A substitute can be barely readable,** since the 0.15 counts hue as well as lightness. With 8 colors, #ffff00 on #008000 becomes #cdcd00 on #00cd00, and its WCAG contrast falls from 4.8 to 1.3. With 16, #8b0000 on #fa8072 becomes magenta on bright red, from 4.0 to 1.2. Should rule 6 ask for a difference in lightness?
- **The ellipsis is itself of ambiguous width.** It's counted as one column, so a full shortened line would overflow on a terminal that draws such characters wide, as some East Asian ones do. None was at hand to try. Should `Terminal` be able to say so?
- **Shortening holds memory for what it cuts off.** Keeping 80 columns of a 20 MB line took 950 MB. Is that acceptable for a status line that shows outside text?

## 2027-01-06, a second review, at 4df89aa
The code hasn't changed since the review above, so its findings stand, and the bugs here are numbered on from it. Tried, through callers that aren't committed:
- Grays from popular themes, five real terminal palettes as `named_colors`, and every pair of named colors as text and background.
- 6,000 random themes with overlapping groups, on random terminals, with each role nested in each other. By a separate model of the screen, no two distinct roles looked alike without markers or a collision. Default markers never collided, nor did four roles with bold and underline.
- 300 roles in one group, in repeated groups and in 44,850 pairs, and runs of 400,000 flag letters, jamo, conjuncts, tags or escapes. None panicked or took 2 s.
- README.md's examples in a new project, in a pipe and under 11 settings of `TERM` and `NO_COLOR`. Rendered output given back as text, and links to odd file names.

### Bugs
**3. Describing a terminal's real palette turns red and green into gray.**
- Input: `Terminal.of(:ansi16)` with Catppuccin Mocha's colors: the foreground cdd6f4, the background 1e1e2e, and the `named_colors` 45475a f38ba8 a6e3a1 f9e2af 89b4fa f5c2e7 94e2d5 bac2de 585b70 f38ba8 a6e3a1 f9e2af 89b4fa f5c2e7 94e2d5 a6adc8. Render an `error` in #cc0000 and a `success` in #008000, marked as distinct.
- Right: its red and its green, `ESC[31m` and `ESC[32m`, which are both legible. NOTES.md says that a clear color isn't replaced by a gray while there's another choice.
- Got: `ESC[90m` and `ESC[30m`, two dark grays on a dark background, with no collision.
- One changed color is enough. With xterm's palette and `named_colors[8] = 0x6b7280`, #008000 gets that gray. With Solarized Dark, #00ff00 and #00ffff both become white.

**4. With 8 colors, a gray hint is shown in an error's red.**
- Input: on `Terminal { colors: :ansi8 }`, render an `error` in `termstyle.red` and a `hint` in #6b7280, which is Tailwind's gray-500.
- Right: `ESC[37m` for the hint, as #727272 gets. NOTES.md says that a gray isn't replaced by a color while there's another choice.
- Got: `ESC[31m` for both. If they're marked as distinct, the hint is magenta. The grays #4b5563, #5c6370, #586e75 and #928374 turn red too.
- On `Terminal.of(:no_color)`, that hint is made bold if it's distinct and listed first, and the error is only underlined. NOTES.md lets a gray role look like ordinary text, and with #727272 the hint is plain and the error bold.

**5. Text on a white background is pale pink.**
- Input: on `Terminal.of(:true_color)` or `:ansi256`, render a role whose style is only `background: termstyle.white`.
- Right: gray text, as NOTES.md says of this very case. Palette 249 is a gray that the package accepts on that background.
- Got: `ESC[38;5;181;47m`, which is #d7afaf. Likewise, #ffffff text on a white terminal becomes khaki, #d7d7af.

**6. The distances in README.md and NOTES.md aren't the ones that are kept.** The words may be what needs changing.
- Input: in true color, two distinct roles in #ffffff and #ebebeb with their markers off, on a terminal with no emphasis and the foreground #aaaaaa. Also #d4d4d4 text on a white terminal, and #1c1c1c on a black one.
- Right: in Oklab those are 0.060, 0.130 and 0.226 apart. So the first pair collides, the second color is replaced and the third is kept. README.md calls each of those rules proved.
- Got: the opposite, all three times. Neither page says that lightness is adjusted by Oklab's "toe", as it is in both core/shade.stet and tests/eye.tests.

### For the owner to decide
- **One odd name can fail a whole listing.** A character has no greatest width, so a cell with 41 of U+1100 makes a table of two short columns fail at width 80, needing 85. Wrapping a Thai letter with 100 of U+0E33 after it needs 101. Should such a run be broken, so that outside text can't stop the output?
- **A role that's alone in its group isn't kept from looking like ordinary text.** With `distinct: [["error"]]`, a bold red error is a bare `x` in a pipe. With a second role in the group it's `[error: x]`. Is it "a distinct role", as NOTES.md means it?
- **Struck-out text can read as current.** `Terminal.of` has neither strikethrough nor dim, so a struck "10" before "20" prints `1020`, even in true color, if its role isn't distinct. Should it have another fallback?
- **Spaces in two distinct roles look the same** if only their text's color differs, as with a diff's added and removed spaces in green and red. Should rule 3 cover them?
- **A link to a file name that isn't UTF-8 leads to another name.** If it's put in the URL as it is, the byte E9 is sent as `%F4%8F%BB%A9`. A URL from std's `unix.PathStyle.url` has `%E9`, and comes through unchanged. Should the package encode those bytes in that way too?
- **README.md's first example sends colors to terminals that have none,** with `TERM` set to vt52, vt100 or xterm-mono. It takes std's `terminal.palette` at its word. Should README.md warn of that?
