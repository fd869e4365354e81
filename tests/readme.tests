// The examples in README.md print what it says they do.
import termstyle { Span }
import ./helpers/example { path, pipe, skipped, warning }

test "the first program" {
  spans: List<Span> = [
    warning([:text("skipped "), path("a\tb.txt")]),
    :text(", see "),
    :link("https://example.com/help", [:text("the help")]),
  ]
  expect pipe().render(spans)
    == `[warning: skipped 'a\tb.txt'], see the help <https://example.com/help>`
}

test "the wrapped warning and the table" {
  expect pipe().wrap([skipped()], 24)
    == ["[warning: skipped 'my']", "[warning: 'notes.txt']", "[warning: today]"]

  rows: List<List<List<Span>>> = [
    [[path("a.c")], [:text("7")], [:text("built without errors")]],
    [[path("main.c")], [:text("120")], [:text("ok")]],
    [[:text("total")], [:text("127")]],
  ]
  expect pipe().table(rows, 28, [:left, :right]) == [
    "'a.c'       7  built without",
    "               errors",
    "'main.c'  120  ok",
    "total     127",
  ]
}

test "the shortened warning" {
  expect [39, 30, 22].map(width => pipe().shorten([skipped()], width)) == [
    "[warning: skipped 'my notes.txt' today]",
    "[warning: skipped 'my notes…']",
    "[warning: skipped '…']",
  ]
}
