# Notes

## Open questions about the spec
- **Is a line feed or a tab in user text a control character?** Taken as yes, since a line feed lets a file name forge a line of output. Both are shown as escapes, and the author asks for a line break separately.
- **Whose look does nested text have?** Taken as its innermost role's. So a path in a warning may look like a path in an error.
- **How alike is "identical"?** Taken as "too close for a reader to tell", so #ff0000 and #fe0000 collide.

## Rules that must always hold
1. My terminal is never sent a color, an emphasis or a link that it didn't declare.
2. After any output, my terminal is back in its default style, with no link open.
3. Two roles that I marked as distinct never look alike, however they're nested, unless I'm told of the collision.
4. Text from outside can't control my terminal. Its control characters are shown, and the rest of it is left alone.
5. Each piece of text appears in its role's look, and no escape sequence is sent that changes nothing.
6. A substituted color never makes text vanish into its background.
