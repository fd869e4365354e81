// What a role may find itself nested in, given the styles that there are.
import ./abilities { Terminal }
import ./shade { ShadeRange }
import ./style { Look, Style }

// Dim text fades toward whatever is behind it, so its color depends on the other roles'
// backgrounds. Those are kept as one range, since trying them two at a time would be too slow for a
// large theme.
pub data Surroundings { may_be_dim: Bool, backgrounds: ShadeRange }

pub fn Surroundings.of(styles: Map<Text, Style>, terminal: Terminal) -> Surroundings {
  claim result.allow(Look {}, terminal)
  claim every _, style in styles { result.allow(style.alone(), terminal) }

  var may_be_dim = false, backgrounds = ShadeRange.of(Look {}.paper(terminal))
  for _, style in styles {
    if style.weight == :dim { may_be_dim = true }
    backgrounds = backgrounds.including(style.alone().paper(terminal))
  }

  Surroundings { may_be_dim, backgrounds }
}

pub spec fn Surroundings.allow(self, look: Look, terminal: Terminal) -> Bool {
  (look.weight != :dim or @may_be_dim) and @backgrounds.has(look.paper(terminal))
}
