// Small themes, whose roles are named a, b, c and so on.
import termstyle { Role, Style, Theme }

// The roles have no markers.
pub fn theme_of(styles: [Style], distinct: [Text] = []) -> Theme {
  var roles = List<Role>()
  for at, style in styles {
    roles.push(Role { name: "{Char(u8(0x61 + at))}", style, marker: :off })
  }

  Theme { roles, distinct: [copy distinct] }
}
