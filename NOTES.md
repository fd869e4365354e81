# Notes

## Open questions about the spec
- **Is a line feed or a tab in user text a control character?** Taken as yes, since a line feed lets a file name forge a line of output. Both are shown as escapes, and the author asks for a line break separately.
- **Whose look does nested text have?** Taken as its innermost role's. So a path in a warning may look like a path in an error, and a role that isn't marked as distinct may look like any other. That can undo a fallback, with no collision reported: if 16 colors make an error red and a warning bold red, a bold `strong` is the same in both, though it differs in true color. The alternative is to forbid an inner role from changing what tells the outer ones apart, which would cost `strong` its bold.
- **Is a style fitted once, or anew in each nesting?** Taken as once, as it looks alone. So black text is lightened even inside a role with a yellow background, a role with only a white background gets gray text in place of an inherited blue, and `italic: false` doesn't end an underline that stands in for italic. Fitting each nesting would be nearer, but roles could then only be kept apart document by document.
- **How alike is "identical"?** Taken as "too close for a reader to tell", so #ff0000 and #fe0000 collide. But markers that differ only in look-alike characters, such as a Latin and a Cyrillic a, don't, since that needs Unicode's table of confusables.
- **How dim is dim?** Taken as three fifths, though terminals keep from a half to two thirds. So dim ordinary text and #989898 count as distinct, and are the same on a terminal that keeps two thirds. The alternatives are a field in `Terminal`, or allowing for the whole range, which would mean more fallbacks.
- **Does a line break have a style?** Taken as yes, like a space, so a bold role that holds only a line break is sent bold and a reset around it. Likewise, a line break alone is a link's label, which can't be clicked. The alternative is to send nothing for what can't be seen.
- **Do markers have to show where each role ends?** Taken as no: they only have to differ where they meet a role's content. A marker that opens with what a marker closes with can still be misread, as `'a'b'c'` may be two quoted pieces or one inside another. Refusing those would rule out quotes as markers.

## Rules that must always hold
1. My terminal is never sent a color, an emphasis or a link that it didn't declare.
2. After any output, my terminal is back in its default style, with no link open.
3. Two roles that I marked as distinct never look alike, however they're nested, unless I'm told of the collision.
4. Text from outside can't control my terminal. Its control characters are shown, and the rest of it is left alone.
5. Each piece of text appears in its role's look, and no escape sequence is sent that changes nothing.
6. A substituted color never makes text vanish into its background.

## Other rules that a user would notice
- Two colors are alike if they're under 0.07 apart in Oklab, and text needs 0.15 from its background. Text with less gets the nearest color that has enough, even if the terminal could show the one that was asked for.
- Bold may or may not brighten the first 8 colors, unless `bold_brightens` is false, so distinct roles have to differ both ways. On a terminal with bold, those colors also have to be legible both ways, even in a role that isn't bold, so black on gray is replaced.
- Dim counts as three fifths of a color and two fifths of the background that it's drawn on, so dim white on black is like gray. Dim text needs its 0.15 after that, and isn't dim if no color has enough.
- A clear color isn't replaced by a gray, or a gray by a color, while there's another choice. With 256 colors, the first 16 are never substitutes.
- Missing bold, italic or underline becomes underline, or else bold. Missing strikethrough becomes dim. None of those is used if the role's own style rules it out. A role whose weight is missing has the normal one, so dim text in a bold heading isn't bold.
- A distinct role is also kept from looking like ordinary text when it isn't nested, unless its style is only dim, gray or empty. If that can't be done, it isn't a collision.
- Roles whose marker is off choose their styles first. The search is greedy, so it may report a collision that another choice would avoid, as with overlapping groups or markers that are alike.
- A marker has to be visible on both sides, and spaces, empty glyphs, format characters and bare accents don't count. It's ordinary text, so user text can imitate one.
- Two markers are alike if text around them could make them read the same: one's opening ends with the other's, and one's closing starts with the other's. So `*x*` is like `**x**`, but not like `*_x_*`.
- A distinct role doesn't inherit a weight or a background that might fade it into a rival. That's judged over the whole range of the theme's backgrounds, so it can be stricter than it needs to be.
- A nested role doesn't inherit a color, or dim, that would hide its text.
- Marks that reorder text, and the line and paragraph separators, count as control characters. So do U+10FE80 to U+10FEFF, which stand for a file name's bytes that aren't UTF-8. A backslash isn't escaped.
- A line break never has a background color, which would fill the next line on many terminals.
- The innermost link wins. A link with no label shows its URL, one with no URL is just its label, and a URL isn't repeated after a label that equals it.
- Spaces, angle brackets, control characters and anything outside ASCII are percent-encoded in a URL. Its scheme isn't checked.
