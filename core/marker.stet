// Text that encloses a role when no style is left to tell it apart.
import unicode
import ./safe_text { SafeText }

pub type Marker =
  // The role's name, as in `[warning: low on space]`.
  | name
  // Text to put before and after. Neither may be blank, or a reader couldn't see where the role
  // starts and ends.
  | around(Text, Text)
  // No text is ever added, as in the columns of a table.
  | off

// A marker as it's written on some terminal.
pub type Brackets { pub readonly open: Text, pub readonly close: Text, seen: (Text, Text) }

internal fn Marker.is_blank(self) -> Bool {
  self is :around(open, close) and (seen(open, false).is_empty() or seen(close, false).is_empty())
}

internal fn Marker.brackets(self, role_name: Str, ascii_only: Bool) -> Brackets? {
  match self {
    :name => Brackets.new("[{role_name}: ", "]", ascii_only)
    :around(open, close) => Brackets.new(open, close, ascii_only)
    :off => none
  }
}

fn Brackets.new(open: Str, close: Str, ascii_only: Bool) -> Brackets {
  Brackets {
    open: SafeText.of(open, ascii_only).text,
    close: SafeText.of(close, ascii_only).text,
    seen: (seen(open, ascii_only), seen(close, ascii_only)),
  }
}

// Whether the roles' markers tell them apart. Both need one, since a role without a marker would be
// inside the other's marker whenever it was nested in that role.
pub fn markers_differ(a: Str, b: Str, markers: Map<Text, Brackets>) -> Bool {
  claim if result {
    markers.get(a) is some(first) and markers.get(b) is some(second) and first != second
  }

  claim if result {
    markers.get(a) is some(first)
      and markers.get(b) is some(second)
      and never_read_alike(first.open, first.close, second.open, second.close)
      and never_read_alike(first.seen.0, first.seen.1, second.seen.0, second.seen.1)
  }

  first = markers.get(a) else return false
  second = markers.get(b) else return false
  not may_run_together(first.seen.0, first.seen.1, second.seen.0, second.seen.1)
    and not may_run_together(first.open, first.close, second.open, second.close)
}

// Whatever is written around each of two markers, the text that leads up to their content differs,
// or else the text that follows it does.
pub spec fn never_read_alike(open: Str, close: Str, other_open: Str, other_close: Str) -> Bool {
  (every x: Text {
    every y: Text { x + open != y + other_open }
  })
    or (every x: Text {
      every y: Text { close + x != other_close + y }
    })
}

// Outer roles' markers can add to either side, so that `*` inside `*` reads as `**`.
fn may_run_together(open: Str, close: Str, other_open: Str, other_close: Str) -> Bool {
  claim result or never_read_alike(open, close, other_open, other_close)

  (open.ends_with(other_open) or other_open.ends_with(open))
    and (close.starts_with(other_close) or other_close.starts_with(close))
}

// What a reader makes out, which is neither spacing nor how a character is encoded. Accents are
// kept apart from their letters, since one marker's accent could land on another's letter.
fn seen(text: Str, ascii_only: Bool) -> Text {
  shown = unicode.nfkd(SafeText.of(text, ascii_only).text)
  unicode.words(shown)
    .map(word => {
      Text.from_chars(word.char_list().filter(c => not unicode.is_default_ignorable(c)))
    })
    .join("")
}
