// Chooses each role's style for a terminal.
import ./abilities { Terminal }
import ./distinction { pin_difference }
import ./style { Style }
import ./substitute { is_usable, nearest_style }
import ./theme { Theme }

// The theme has to be valid.
pub fn assign(theme: Theme, terminal: Terminal) -> Map<Text, Style> {
  claim every _, style in result { is_usable(style, terminal) }

  var styles = Map<Text, Style>()
  for role in theme.roles { styles[role.name] = nearest_style(role.style, terminal) }

  for pair in theme.distinct_pairs() {
    (first, second) = pin_difference(styles[pair.first], styles[pair.second], terminal)
    styles[pair.first] = first
    styles[pair.second] = second
  }

  styles
}
