// Why all of a document's text can be read, however its roles are nested.
part of span

pub proof fn nothing_vanishes(
  spans: [Span],
  look: Look,
  link: [u8],
  breaks: Breaks,
  assignment: Assignment,
  terminal: Terminal,
) {
  require all_usable(assignment.styles, terminal) and look.is_legible(terminal)

  claim are_legible(cells_of(spans, look, link, breaks, assignment, terminal), terminal)

  if spans.first() is some(span) {
    nothing_vanishes(spans[1..], look, link, breaks, assignment, terminal)
    if span is :role(name, content) {
      nothing_vanishes(
        content,
        assignment.look_in(name, look, terminal),
        link,
        breaks,
        assignment,
        terminal,
      )
    }

    if span is :link(url, content) {
      nothing_vanishes(content, look, link, breaks, assignment, terminal)
      nothing_vanishes(content, look, encoded(url), breaks, assignment, terminal)
    }

    prove are_legible(span_cells(span, look, link, breaks, assignment, terminal), terminal)
  }
}
