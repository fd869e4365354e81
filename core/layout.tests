import ./assignment { assign }
import ./piece { write }
import ./style { Style }
import ./theme { Role, Theme }

fn written(spans: [Span], breaks: Breaks) -> Text {
  theme = Theme { roles: [Role { name: "a", style: Style { background: :palette(4) } }] }
  terminal = Terminal { colors: :ansi8 }
  assignment = assign(theme, terminal)
  write(lay_out(spans, breaks, assignment, terminal), terminal)
}

test "a line break that's taken for a space has its role's background" {
  spans: List<Span> = [:role("a", [:line_break])]
  expect written(spans, :kept) == "\n"
  expect written(spans, :as_spaces) == "\u{1b}[44m \u{1b}[0m"
}

test "a line break is already a space when a label is compared with its URL" {
  label: List<Span> = [:text("a"), :line_break, :text("b")]
  expect written([:link("a b", label)], :kept) == "a\nb <a%20b>"
  expect written([:link("a b", label)], :as_spaces) == "a b"
  expect written([:link("a\nb", label)], :as_spaces) == "a b <a%0Ab>"
}
