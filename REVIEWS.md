# Reviews

## 2027-01-06, at b259907
Tried, through a caller that isn't committed:
- 20,000 random documents and tables against a model written from the tickets, with markers, links, `ascii_only` and the extreme widths. Measuring, wrapping, tables and shortening all agreed with it.
- The width of every character of Unicode 14 against glibc's, and of emoji sequences and syllables. The lines in bug 2 were printed in tmux.
- Common colors as text and as backgrounds, with 8, 16 and 256 colors, on dark and light terminals. Escapes in URLs, and text that imitates markers.
- A million levels of nesting, a million accents or joiners in one character, and 1,000 distinct roles. None panicked or took 3 s.

### Bugs
**1. Dark green is shown as red, so a success looks like an error.**
- Input: `success` with the foreground `:rgb(0x006400)`, then `error` with `termstyle.red`, marked as distinct, on `Terminal.of(:ansi16)`. Render an "x" in each.
- Right: a green success, `ESC[32m`, and a red error. The terminal has a legible green that no other role wants, and the spec asks for the nearest look with meanings kept apart. Red is nearer by the package's measure (0.33 against 0.36), but no reader would call it the nearest to green.
- Got: `ESC[31m`, red, for the success, and `ESC[1;31m`, bold red, for the error, with no collision. If they aren't marked as distinct, both are plain red.
- `:palette(22)`, #116329, #1b5e20, #155724, #166534 and #14532d turn red too, with 8 colors as with 16, and on a light terminal. #007000 and #008000 stay green.
- Backgrounds have it too, even with 256 colors. A diff's added lines on #002800 and its removed lines on #3f0001 both get `ESC[48;5;52m`, dark red, though palette 22 is dark green. With 16 colors the added lines are on blue.

**2. A line with an Arabic verse or number sign is wider than was asked for.**
- Input: in a pipe, wrap or shorten the text `"\u{6dd}1 \u{6dd}2 \u{6dd}3"` at width 5. U+06DD is the sign around a verse's number.
- Right: lines of at most 5 columns (rule 7). The sign is visible, and glibc and tmux give it a column. NOTES.md says that a character takes the columns of all its parts.
- Got: it measures 5 and comes back whole, with no ellipsis, and takes 8 columns in tmux. Three verses of ordinary Arabic, wrapped or shortened to 30, gave a line of 31. In a table, the next column is pushed out of line.
- U+0600 to U+0605, U+070F, U+0890, U+0891, U+08E2 and U+110BD are counted as 0 too. No other terminal was tried.

### For the owner to decide
These follow README.md or NOTES.md, but could hurt a user. Gaps that the owner has already accepted aren't repeated.
- **A file name can forge an error in a pipe.** With README.md's theme, a warning about the path `a'] [error: disk failed] [warning: 'b` prints `[warning: skipped 'a'] [error: disk failed] [warning: 'b']`. Should text that imitates a marker be escaped, as a line feed is?
- **Two file names can print alike.** A tab, and a backslash followed by t, are both `\t`. Should a backslash be escaped?
- **A substitute can be barely readable,** since the 0.15 counts hue as well as lightness. With 8 colors, #ffff00 on #008000 becomes #cdcd00 on #00cd00, and its WCAG contrast falls from 4.8 to 1.3. With 16, #8b0000 on #fa8072 becomes magenta on bright red, from 4.0 to 1.2. Should rule 6 ask for a difference in lightness?
- **The ellipsis is itself of ambiguous width.** It's counted as one column, so a full shortened line would overflow on a terminal that draws such characters wide, as some East Asian ones do. None was at hand to try. Should `Terminal` be able to say so?
- **Shortening holds memory for what it cuts off.** Keeping 80 columns of a 20 MB line took 950 MB. Is that acceptable for a status line that shows outside text?
