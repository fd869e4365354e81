// Small themes, whose roles are named a, b, c and so on.
import termstyle { Marker, Role, Style, Theme }

// The roles have no markers.
pub fn theme_of(styles: [Style], distinct: [Text] = []) -> Theme {
  var roles = List<Role>()
  for at, style in styles {
    roles.push(Role { name: "{Char(u8(0x61 + at))}", style, marker: :off })
  }

  Theme { roles, distinct: [copy distinct] }
}

pub fn all_distinct(styles: [Style]) -> Theme {
  theme = theme_of(styles)
  Theme { ..theme, distinct: [theme.roles.map(role => role.name)] }
}

// Gives the first role the first marker, and so on.
pub fn with_markers(take theme: Theme, markers: [Marker]) -> Theme {
  for at, marker in markers { theme.roles[at].marker = marker }
  theme
}
