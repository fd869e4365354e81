# Notes

## Open questions about the spec
- **Who gets a color that's one distinct role's substitute and a later rival's own?** The earlier role chooses first, but the ticket says that styles stay kept. Taken as the rival, if the earlier role passed over a nearer color. So with 8 colors, #006400 before the named green becomes bold green, while #00cc00 takes the green. A pale tinted gray likewise takes the named white, as a pure gray does.
- **Does a dim role give up dim to keep its hue?** Taken as no: it has to be legible as it's drawn, and dim is only dropped if no color is. So dim yellow on a cream terminal with 16 colors may become dim green.
- **Which colors does a terminal "have", as substitutes?** Taken as its palette, without its default colors or the first 16 of 256. So in true color, text may turn gray where a color outside the palette would have kept its hue.

## Rules that must always hold
1. My terminal is never sent a color, an emphasis or a link that it didn't declare.
2. After any output, my terminal is back in its default style, with no link open.
3. Two roles that I marked as distinct never look alike, however they're nested, unless I'm told of the collision.
4. Text from outside can't control my terminal. Its control characters are shown, and the rest of it is left alone.
5. Each piece of text appears in its role's look, and no escape sequence is sent that changes nothing.
6. A substituted color never makes text vanish into its background.
7. No line of a wrapped document, a table or a shortened document is wider than I asked for.
8. Wrapping and tables lose nothing but the spaces at a wrap. Everything else appears once, in order, with the look and link that ordinary rendering gives it.
9. Each of their lines, and a shortened one, keeps rules 1 to 6 when it's printed alone.
10. What shortening keeps is the start of my document, in order, and the ellipsis is added exactly when something was left out.
11. A substitute keeps its color's hue, and a gray stays gray, whenever my terminal has such a color that can be read there. Only rule 12 may turn text gray instead.
12. When a role with a background has a color replaced, its text is clearly lighter or darker than that background, if my terminal has a color of its hue or a gray that is.

## Other rules that a user would notice
### Decided by the owner
- A line feed or a tab in user text is a control character, since a line feed lets a file name forge a line of output. Both are shown as escapes, and the author asks for a line break separately.
- Nested text has its innermost role's look. So a path in a warning may look like a path in an error, and a role that isn't marked as distinct may look like any other. That can undo a fallback, with no collision reported: if 16 colors make an error red and a warning bold red, a bold `strong` is the same in both.
- A style is fitted once, as it looks alone. So black text is lightened even inside a role with a yellow background, a role with only a white background gets gray text in place of an inherited blue, and `italic: false` doesn't end an underline that stands in for italic.
- "Identical" means too close for a reader to tell, so #ff0000 and #fe0000 collide. Markers that differ only in look-alike characters, such as a Latin and a Cyrillic a, don't.
- Dim is three fifths, though terminals keep from a half to two thirds. So dim ordinary text and #989898 count as distinct.
- A line break has a style, like a space, so a bold role that holds only a line break is rendered with bold and a reset around it. Likewise, a line break alone is a link's label.
- Markers only have to differ where they meet a role's content, and needn't show where it ends. `'a'b'c'` may be two quoted pieces, or one inside another.
- The search for styles is greedy, so it may report a collision that another choice would avoid, as with overlapping groups or markers that are alike.
- A URL's scheme isn't checked.
- A distinct role's fallback may add emphasis that the role turned off.
- A marked role that holds only line breaks has content, but none that a wrapped line shows. So its lines are empty and its markers appear nowhere, like the empty line inside a warning.
- A space with an accent on it isn't a space, since a reader sees one character. Wrapping doesn't end a line there, and never drops it.
- An accent doesn't join the escape before it, since an escape is as wide as it's spelled. The accent is a character of no width, though a terminal may still join them.
- Under `ascii_only`, the ellipsis is `...`, in three columns.
- The ellipsis is inside the markers of the first character that it replaces, as in `[warning: skipped '…']`. They're closed, and count toward the width.
- `…` takes one column, like any character of ambiguous width, and a terminal can't say otherwise.
- Text that imitates a marker isn't escaped, so in a pipe a file name can pass for another role.
- A backslash isn't escaped, so a tab prints like a backslash and a t.
- Shortening holds memory for what it cuts off.
- A character has no greatest width and is never broken, so one odd name can make a whole wrap or table too narrow.
- A role that's alone in its group isn't kept from looking like ordinary text.
- Strikethrough has no fallback but dim, so struck-out text can look like any other.
- Spaces in two distinct roles look the same if only their text's color differs.
- What stands for a file name's bytes that aren't UTF-8 is percent-encoded like any other character. So the author has to encode such a name before linking to it.
- `Terminal.of` takes std's `terminal.palette` at its word, even where that gives a vt100 colors, and README.md doesn't warn of it.

### Styles, markers and links
- Two colors are alike if they're under 0.07 apart in Oklab, with the toe applied to lightness, and text needs 0.15 from its background. Text with less gets a substitute that has enough, even if the terminal could show the one that was asked for.
- Bold may or may not brighten the first 8 colors, unless `bold_brightens` is false, so distinct roles have to differ both ways. On a terminal with bold, those colors also have to be legible both ways, even in a role that isn't bold, so black on gray is replaced.
- Dim counts as three fifths of a color and two fifths of the background that it's drawn on, so dim white on black is like gray. Dim text needs its 0.15 after that, and isn't dim if no color has enough.
- Where a color's hue can't be kept, it gets the nearest other. But a clear color, with a chroma of 0.07 or more, then isn't replaced by a gray, or a gray by a clear color, while there's another choice.
- A distinct role that looks for another color never tries a gray for a color, or a color for a gray.
- `background: :default` isn't a background of the role's own, so it doesn't call for a difference in lightness.
- Missing bold, italic or underline becomes underline, or else bold. Missing strikethrough becomes dim. None of those is used if the role's own style rules it out. A role whose weight is missing has the normal one, so dim text in a bold heading isn't bold.
- A distinct role is also kept from looking like ordinary text when it isn't nested, unless its style is only dim, gray or empty. If that can't be done, it isn't a collision.
- Roles whose marker is off choose their styles first.
- A marker has to be visible on both sides, and spaces, empty glyphs, format characters and bare accents don't count. The signs that go before a number are format characters, though they take a column.
- Two markers are alike if text around them could make them read the same: one's opening ends with the other's, and one's closing starts with the other's. So `*x*` is like `**x**`, but not like `*_x_*`.
- A distinct role doesn't inherit a weight or a background that might fade it into a rival. That's judged over the whole range of the theme's backgrounds, so it can be stricter than it needs to be.
- A nested role doesn't inherit a color, or dim, that would hide its text.
- Marks that reorder text, and the line and paragraph separators, count as control characters. So do U+10FE80 to U+10FEFF, which stand for a file name's bytes that aren't UTF-8.
- A line break never has a background color, which would fill the next line on many terminals.
- The innermost link wins. A link with no label shows its URL, one with no URL is just its label, and a URL isn't repeated after a label that equals it.
- Spaces, angle brackets, control characters and anything outside ASCII are percent-encoded in a URL.

### Fitting to a width
- Whether a link's address is shown is settled before wrapping, so a broken label that equals its URL still isn't followed by it. A shown address is broken like any other word.
- A run of spaces carries on across the edges of roles and links, but a marked role with no content ends it. A role whose content is all dropped at a wrap shows no markers.
- Spaces that follow only opening markers begin their line. A space in a marker is never a place to wrap.
- A character of no width still counts as one: spaces after it don't begin the line, and a table pads up to it.
- Characters of ambiguous width take one column, and a syllable or the like takes the columns of all its parts. No real emoji joins more than four, so in a longer chain each further one takes two more columns. Under `ascii_only`, each escape in a flag or a joined emoji is a character of its own.
- An empty document needs a width of 0, so a negative width always fails, except for a table with no rows.
- A column keeps its width even if its cells wrap to less, and one of no width still has its gaps. A cell's own spaces aren't padding, so a line may end in them. Alignments beyond the last column are ignored.

### Shortening
- A line break becomes a space before anything else is settled. So it has its role's background and markers, and it's a space when a link's label is compared with its URL.
- Spaces at the end count, so `ab ` doesn't fit in 2 columns and becomes `a…`, though wrapping would drop the space.
- Whether a link's address is shown is settled before the cut. The angle brackets around it are text, so a cut address has no closing one.
- A marked role with no content is a character here too, and an ellipsis that replaces it goes between its markers.
- The width that's needed is that of the ellipsis in the first character's markers, or of the whole document if that's less.
