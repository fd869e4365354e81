// README.md's theme, which its examples and those of measuring, wrapping, tables and shortening
// share.
import termstyle { Role, Sheet, Span, Style, Terminal, Theme }

const theme = Theme {
  roles: [
    Role { name: "error", style: Style { foreground: termstyle.red, weight: :bold } },
    Role { name: "warning", style: Style { foreground: :rgb(0xffaf00) } },
    Role { name: "path", style: Style { foreground: termstyle.cyan }, marker: :around("'", "'") },
  ],
  distinct: [["error", "warning", "path"]],
}

pub fn sheet_for(terminal: Terminal) -> Sheet { Sheet.new(theme, terminal) }
pub fn pipe() -> Sheet { sheet_for(Terminal {}) }
pub fn true_color() -> Sheet { sheet_for(Terminal.of(:true_color)) }

pub fn path(name: Str) -> Span { :role("path", [:text(name)]) }
pub fn warning(take content: List<Span>) -> Span { :role("warning", content) }

pub fn skipped() -> Span {
  warning([:text("skipped "), path("my notes.txt"), :text(" today")])
}
