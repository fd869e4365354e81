// A theme that has been fitted to a terminal.
import ./abilities { Terminal }
import ./commands { spell }
import ./layout { Span, lay_out }
import ./style { Style }
import ./substitute { is_usable, nearest_style }
import ./theme { RoleError, Theme }

pub type Sheet { terminal: Terminal, styles: Map<Text, Style> }
  claim every _, style in @styles { is_usable(style, @terminal) }

// Gives each role the nearest style that the terminal supports.
pub fn Sheet.new(theme: Theme, terminal: Terminal) -> Sheet fails RoleError {
  theme.validate()
  var styles = Map<Text, Style>()
  for role in theme.roles { styles[role.name] = nearest_style(role.style, terminal) }

  Sheet { terminal, styles }
}

// Returns the text to write to the terminal, which has to be in its default style, and will be
// again afterward. Fails if a span names a role that the theme doesn't have.
pub fn Sheet.render(self, spans: [Span]) -> Text fails RoleError {
  spell(lay_out(spans, @styles, @terminal))
}
