// Text that encloses a role when no style is left to tell it apart.
import unicode
import ./safe_text { SafeText }

pub type Marker =
  // The role's name, as in `[warning: low on space]`.
  | name
  // Text to put before and after. Neither may be blank, or a reader couldn't see where the role
  // starts and ends.
  | around(Text, Text)
  // No text is ever added, as in the columns of a table.
  | off

// A marker as it's written on some terminal.
pub type Brackets { pub readonly open: Text, pub readonly close: Text, seen: (Text, Text) }

internal fn Marker.is_blank(self) -> Bool {
  self is :around(open, close) and (seen(open, false).is_empty() or seen(close, false).is_empty())
}

internal fn Marker.brackets(self, role_name: Str, ascii_only: Bool) -> Brackets? {
  match self {
    :name => Brackets.new("[{role_name}: ", "]", ascii_only)
    :around(open, close) => Brackets.new(open, close, ascii_only)
    :off => none
  }
}

fn Brackets.new(open: Str, close: Str, ascii_only: Bool) -> Brackets {
  Brackets { open, close, seen: (seen(open, ascii_only), seen(close, ascii_only)) }
}

// Whether the roles' markers tell them apart. Both need one, since a role without a marker would be
// inside the other's marker whenever it was nested in that role.
pub fn markers_differ(a: Str, b: Str, markers: Map<Text, Brackets>) -> Bool {
  claim if result {
    markers.get(a) is some(first) and markers.get(b) is some(second) and first != second
  }

  markers.get(a) is some(first) and markers.get(b) is some(second) and first.seen != second.seen
}

// What a reader makes out, which is neither spacing nor how a character is encoded.
fn seen(text: Str, ascii_only: Bool) -> Text {
  shown = unicode.nfkc(SafeText.of(text, ascii_only).text)
  unicode.words(shown)
    .map(word => {
      Text.from_chars(word.char_list().filter(c => not unicode.is_default_ignorable(c)))
    })
    .join("")
}
