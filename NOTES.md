# Notes

## Rules that must always hold
1. My terminal is never sent a color, an emphasis or a link that it didn't declare.
2. After any output, my terminal is back in its default style, with no link open.
3. Two roles that I marked as distinct never look alike, however they're nested, unless I'm told of the collision.
4. Text from outside can't control my terminal. Its control characters are shown, and the rest of it is left alone.
5. Each piece of text appears in its role's look, and no escape sequence is sent that changes nothing.
6. A substituted color never makes text vanish into its background.
7. No line of a wrapped document, a table or a shortened document is wider than I asked for.
8. Wrapping and tables lose nothing but the spaces at a wrap. Everything else appears once, in order, with the look and link that ordinary rendering gives it.
9. Each of their lines, and a shortened one, keeps rules 1 to 6 when it's printed alone.
10. What shortening keeps is the start of my document, in order, and the ellipsis is added exactly when something was left out.
11. A substitute keeps its color's hue, and a gray stays gray, whenever my terminal has such a color that can be read there. Only rule 12 may turn text gray instead.
12. When a role with a background has a color replaced, its text is clearly lighter or darker than that background, if my terminal has a color of its hue or a gray that is.

## Other rules that a user would notice
### Colors
- Substitutes come only from the palette, so in true color, text may turn gray where a color outside the palette would have kept its hue.
- Where a color's hue can't be kept, a vivid color, with a chroma of 0.07 or more, isn't replaced by a gray, or a gray by a vivid color, while there's another choice.
- `background: :default` isn't a background of the role's own, so it doesn't call for a difference in lightness.

### Emphasis
- Missing bold, italic or underline becomes underline, or else bold. Missing strikethrough becomes dim, and has no other substitute, so struck-out text can look like any other. None of those is used if the role's own style rules it out. A role whose weight is missing has the normal one, so dim text in a bold heading isn't bold.
- Bold may or may not brighten the first 8 colors, unless `bold_brightens` is false. Since those colors have to be legible both ways, even in a role that isn't bold, black on gray is replaced on a terminal with bold.
- Dim counts as three fifths of a color and two fifths of the background that it's drawn on, though terminals keep from a half to two thirds. So dim white on black is like gray, while dim ordinary text and #989898 count as distinct.
- A role only gives up dim if no color is legible with it, and never to keep its hue. So dim yellow on a cream terminal with 16 colors may become dim green.

### Nesting
- A style is fitted once, as it looks alone. So black text is lightened even inside a role with a yellow background, a role with only a white background gets gray text in place of an inherited blue, and `italic: false` doesn't end an underline that stands in for italic.
- Whether an inherited weight or background might fade a distinct role into a rival is judged over the whole range of the theme's backgrounds, so it can be stricter than it needs to be.

### Distinct roles
- Roles whose marker is off choose their styles first, and otherwise the earlier role does. It only leaves a later rival its own style if it passed over a nearer color. So with 8 colors, #006400 before the named green becomes bold green, while #00cc00 takes the green. A pale tinted gray likewise takes the named white, as a pure gray does.
- A fallback never tries a gray for a color, or a color for a gray. It may add emphasis that the role turned off.
- A role with a rival is also kept from looking like ordinary text when it isn't nested, unless its style is only dim, gray or empty. If that can't be done, it isn't a collision. A role that's alone in its group has no rival.
- Spaces in two distinct roles look the same if only their text's color differs.

### Markers
- A marker has to be visible on both sides, and spaces, empty glyphs, format characters and bare accents don't count. The signs that go before a number are format characters, though they take a column.
- Two markers could read the same if one's opening ends with the other's, and one's closing starts with the other's. So `*x*` isn't like `*_x_*`.

### Text and line breaks
- Marks that reorder text, and the line and paragraph separators, count as control characters. So do U+10FE80 to U+10FEFF, which stand for a file name's bytes that aren't UTF-8.
- A backslash isn't escaped, so a tab prints like a backslash and a t.
- A line break has a style, like a space, so a bold role that holds only a line break is rendered with bold and a reset around it. But it never has a background color, which would fill the next line on many terminals.

### Links
- The innermost link wins. A link with no label shows its URL, one with no URL is just its label, and a URL isn't repeated after a label that equals it. A line break alone counts as a label.
- Spaces, angle brackets, control characters and anything outside ASCII are percent-encoded in a URL. That includes what stands for a file name's bytes that aren't UTF-8, so the author has to encode such a name before linking to it.
- A URL's scheme isn't checked.
- Whether an address is shown is settled before wrapping or shortening, so a broken label that equals its URL still isn't followed by it. A shown address and its angle brackets are text, so it's broken like any other word, and a cut address has no closing bracket.

### Characters and their widths
- Characters of ambiguous width, such as `…`, take one column, and a terminal can't say otherwise.
- A syllable or the like takes the columns of all its parts. No real emoji joins more than four, so in a longer chain each further one takes two more columns. A character thus has no greatest width, and since it's never broken, one odd name can make a whole wrap or table too narrow.
- Under `ascii_only`, each escape in a flag or a joined emoji is a character of its own.
- A character of no width still counts as one: spaces after it don't begin the line, and a table pads up to it.
- A marked role with no content is a character. It ends a run of spaces, and an ellipsis that replaces it goes between its markers.
- An empty document needs a width of 0, so a negative width always fails, except for a table with no rows.

### Wrapping
- A run of spaces carries on across the edges of roles and links. Spaces that follow only opening markers begin their line.
- A space in a marker is never a place to wrap. Nor is a space with an accent on it, which is never dropped, since a reader sees one character.
- A role's markers are only on the lines that show some of its content. So they appear nowhere if its content is all dropped at a wrap, or if it holds only line breaks, whose lines are empty.

### Tables
- A column keeps its width even if its cells wrap to less, and one of no width still has its gaps.
- A cell's own spaces aren't padding, so a line may end in them.
- Alignments beyond the last column are ignored.

### Shortening
- A line break becomes a space before anything else is settled. So it has its role's background and markers, and it's a space when a link's label is compared with its URL.
- Spaces at the end count, so `ab ` doesn't fit in 2 columns and becomes `a…`, though wrapping would drop the space.
- The ellipsis's markers are closed, and count toward the width. So the width that's needed is that of the ellipsis in the first character's markers, or of the whole document if that's less.
