// The one exception to roles choosing in order. Keeping a role's hue or lightness shouldn't cost a
// rival the very style that it asked for, so a role that passes over a nearer color leaves those
// styles alone.
import ./abilities { Color, Layer, Terminal }
import ./color_choice { legible_colors }
import ./style { Look, Style }
import ./substitute { is_usable }
import ./theme { Role, Theme }

// The look of each role that needs no substitute, by its name.
pub type Reservations { looks: Map<Text, Look> }

pub fn Reservations.of(theme: Theme, terminal: Terminal) -> Reservations {
  kept = theme.roles.filter(role => is_usable(role.style, terminal))
  Reservations { looks: Map.of(kept, role => (role.name, role.style.alone())) }
}

// The looks that the role has to leave to its rivals, even if it chooses before them.
pub fn Reservations.closed_to(
  self,
  role: Role,
  nearest: Style,
  rivals: [Text],
  terminal: Terminal,
) -> List<Look> {
  claim if rivals.is_empty() { result.is_empty() }

  gives_way = rivals.any(rival => @looks.has(rival))
    and passes_over_nearer(nearest.alone(), role.style.alone(), terminal)
  if gives_way { rivals.filter_map(rival => @looks.get(rival)) } else { [] }
}

fn passes_over_nearer(given: Look, wanted: Look, terminal: Terminal) -> Bool {
  if (given.foreground, given.background) == (wanted.foreground, wanted.background) { return false }

  backgrounds = terminal.candidates_for(wanted.background)
  foregrounds = legible_colors(Look { ..given, foreground: wanted.foreground }, terminal)
  has_nearer(backgrounds, given.background, wanted.background, :background, terminal)
    or has_nearer(foregrounds, given.foreground, wanted.foreground, :foreground, terminal)
}

fn has_nearer(
  colors: [Color],
  given: Color,
  wanted: Color,
  layer: Layer,
  terminal: Terminal,
) -> Bool {
  target = terminal.shade(wanted, layer)
  limit = terminal.shade(given, layer).squared_distance(target)
  colors.any(color => terminal.shade(color, layer).squared_distance(target) < limit)
}
