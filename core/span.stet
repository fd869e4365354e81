// What an author writes, and what a reader should see for it.
import ./abilities { Terminal }
import ./address { encoded }
import ./assignment { Assignment, all_usable }
import ./safe_text { made_safe }
import ./screen { Cell, painted, text_of }
import ./style { Look }

part proofs/span

pub type Span =
  // Any text at all. Its control characters are spelled out, including tabs and line feeds.
  | text(Text)
  | line_break
  // Content in one of the theme's roles.
  | role(Text, List<Span>)
  // A URL and its label. On a terminal without links, the URL follows the label in angle brackets.
  | link(Text, List<Span>)

// Whether a line break ends its line, or is taken for a text of one space.
pub type Breaks = kept | as_spaces

// The cells that the spans should fill, where the text around them has this look and link.
pub spec fn cells_of(
  spans: [Span],
  look: Look,
  link: [u8],
  breaks: Breaks,
  assignment: Assignment,
  terminal: Terminal,
) -> [Cell] {
  span = spans.first() else return []
  span_cells(span, look, link, breaks, assignment, terminal)
    + cells_of(spans[1..], look, link, breaks, assignment, terminal)
}

pub spec fn span_cells(
  span: Span,
  look: Look,
  link: [u8],
  breaks: Breaks,
  assignment: Assignment,
  terminal: Terminal,
) -> [Cell] {
  match span {
    :text(text) => painted(made_safe(text, terminal.ascii_only), look, link)
    :line_break if breaks is :as_spaces => painted(" ", look, link)
    :line_break => painted("\n", Look { ..look, background: :default }, link)
    :role(name, content) => {
      inner = assignment.look_in(name, look, terminal)
      body = cells_of(content, inner, link, breaks, assignment, terminal)
      if assignment.markers.get(name) is some(brackets) {
        painted(made_safe(brackets.open, terminal.ascii_only), inner, link)
          + body
          + painted(made_safe(brackets.close, terminal.ascii_only), inner, link)
      } else {
        body
      }
    }
    :link(url, content) if url.is_empty() =>
      cells_of(content, look, link, breaks, assignment, terminal)
    :link(url, content) => {
      inner = if terminal.links { encoded(url) } else { link }
      label = cells_of(content, look, inner, breaks, assignment, terminal)
      label + painted(after_label(text_of(label), url, terminal), look, inner)
    }
  }
}

// A link's address is shown if it has no label, or if the reader couldn't otherwise follow it.
pub spec fn after_label(label: [u8], url: Str, terminal: Terminal) -> [u8] {
  if label.is_empty() { return encoded(url) }
  if terminal.links or label == url { [] } else { " <" + encoded(url) + ">" }
}

// Whether every role that the spans name has a style.
pub spec fn are_known(spans: [Span], assignment: Assignment) -> Bool {
  span = spans.first() else return true
  is_known(span, assignment) and are_known(spans[1..], assignment)
}

pub spec fn is_known(span: Span, assignment: Assignment) -> Bool {
  match span {
    :text(_) | :line_break => true
    :role(name, content) => assignment.styles.has(name) and are_known(content, assignment)
    :link(_, content) => are_known(content, assignment)
  }
}

// Whether each cell can be read. A line break has nothing to read.
pub spec fn are_legible(cells: [Cell], terminal: Terminal) -> Bool {
  every cell in cells { cell.byte == '\n' or cell.look.is_legible(terminal) }
}
