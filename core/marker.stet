// Text that encloses a role when no style is left to tell it apart.
import unicode
import ./glyph { text_width }
import ./safe_text { SafeText }

pub type Marker =
  // The role's name, as in `[warning: low on space]`.
  | name
  // Text to put before and after. Neither may be blank, or a reader couldn't see where the role
  // starts and ends.
  | around(Text, Text)
  // No text is ever added, as in the columns of a table.
  | off

// A marker as it's written on some terminal.
pub type Brackets {
  pub readonly open: Text,
  pub readonly close: Text,
  // The columns of both sides together.
  pub readonly width: Size,
  seen: (Text, Text),
}

internal fn Marker.is_blank(self) -> Bool {
  self is :around(open, close) and not (is_visible(open) and is_visible(close))
}

// An accent alone isn't enough, since at the start of a line it has nothing to be drawn on.
fn is_visible(text: Str) -> Bool {
  SafeText.of(text, false).text.chars.any(c => leaves_ink(c) and unicode.char_width(c) > 0)
}

fn leaves_ink(c: Char) -> Bool {
  // Unicode has no property for these, which include the empty braille cell.
  is_empty_glyph = Int(c) is 0x2800 | 0x13441 | 0x13442 | 0x16fe4 | 0x1d159
  not is_empty_glyph
    and not c.is_space()
    and not unicode.is_default_ignorable(c)
    and unicode.category(c) != :format
}

internal fn Marker.brackets(self, role_name: Str, ascii_only: Bool) -> Brackets? {
  match self {
    :name => Brackets.new("[{role_name}: ", "]", ascii_only)
    :around(open, close) => Brackets.new(open, close, ascii_only)
    :off => none
  }
}

fn Brackets.new(open: Str, close: Str, ascii_only: Bool) -> Brackets {
  Brackets {
    open: SafeText.of(open, ascii_only).text,
    close: SafeText.of(close, ascii_only).text,
    width: text_width(open, ascii_only) + text_width(close, ascii_only),
    seen: (seen(open, ascii_only), seen(close, ascii_only)),
  }
}

// Whether the roles' markers tell them apart. Both need one, since a role without a marker would be
// inside the other's marker whenever it was nested in that role.
pub fn markers_differ(a: Str, b: Str, markers: Map<Text, Brackets>) -> Bool {
  claim if result {
    markers.get(a) is some(first) and markers.get(b) is some(second) and first != second
  }

  claim if result {
    markers.get(a) is some(first)
      and markers.get(b) is some(second)
      and never_read_alike(first.open, first.close, second.open, second.close)
      and never_read_alike(first.seen.0, first.seen.1, second.seen.0, second.seen.1)
  }

  first = markers.get(a) else return false
  second = markers.get(b) else return false
  not may_run_together(first.seen.0, first.seen.1, second.seen.0, second.seen.1)
    and not may_run_together(first.open, first.close, second.open, second.close)
}

// Whatever is written around each of two markers, the text that leads up to their content differs,
// or else the text that follows it does.
pub spec fn never_read_alike(open: Str, close: Str, other_open: Str, other_close: Str) -> Bool {
  (every x: Text {
    every y: Text { x + open != y + other_open }
  })
    or (every x: Text {
      every y: Text { close + x != other_close + y }
    })
}

// Outer roles' markers can add to either side, so that `*` inside `*` reads as `**`.
fn may_run_together(open: Str, close: Str, other_open: Str, other_close: Str) -> Bool {
  claim result or never_read_alike(open, close, other_open, other_close)

  (open.ends_with(other_open) or other_open.ends_with(open))
    and (close.starts_with(other_close) or other_close.starts_with(close))
}

// What a reader makes out, which is neither spacing nor how a character is encoded. Accents are
// kept apart from their letters, since one marker's accent could land on another's letter.
fn seen(text: Str, ascii_only: Bool) -> Text {
  shown = unicode.nfkd(SafeText.of(text, ascii_only).text)

  // What's left out may have kept two accents from being put in order.
  unicode.nfd(Text.from_chars(shown.char_list().filter(leaves_ink)))
}
