// What an author supplies: the roles that output is written in, and how each should look.
import ./safe_text { SafeText }
import ./style { Style }

pub data Role { name: Text, style: Style = Style {} }

pub data Theme { roles: List<Role> }

pub type RoleError = unknown(Text) | duplicate(Text)

pub RoleError is Shown {
  fn text(self) -> Text {
    match self {
      :unknown(name) => "the theme has no role named {quoted(name)}"
      :duplicate(name) => "the theme has two roles named {quoted(name)}"
    }
  }
}

// A name may come from a user's settings, and a message usually ends up on a terminal.
internal fn quoted(name: Str) -> Text { "\"{SafeText.of(name, false).text}\"" }

internal fn Theme.validate(self) fails RoleError {
  var names = Set<Text>()
  for role in @roles {
    if names.has(role.name) { fail :duplicate(role.name) }
    names.add(role.name)
  }
}
