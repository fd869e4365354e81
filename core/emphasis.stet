// Which emphasis stands in for one that the terminal lacks.
import ./abilities { Terminal }
import ./style { Style }

// Underline stands in for bold or italic, bold for underline or italic, and dim for strikethrough,
// unless the role rules that out. A missing weight becomes normal, or its opposite could be
// inherited.
pub fn nearest_emphasis(wanted: Style, terminal: Terminal) -> Style {
  var style = wanted, lacks_stress = false
  if wanted.weight == :bold and not terminal.bold {
    style.weight = :normal
    lacks_stress = true
  }

  if wanted.italic == true and not terminal.italic {
    style.italic = none
    lacks_stress = true
  }

  if wanted.underline == true and not terminal.underline {
    style.underline = none
    lacks_stress = true
  }

  if wanted.weight == :dim and not terminal.dim { style.weight = :normal }
  if wanted.strikethrough == true and not terminal.strikethrough {
    style.strikethrough = none
    if terminal.dim and wanted.weight is none { style.weight = :dim }
  }

  if lacks_stress and terminal.underline and wanted.underline != false {
    style.underline = true
  } else if lacks_stress and terminal.bold and wanted.weight is none {
    style.weight = :bold
  }

  style
}

// Only a role that asked for no weight goes back to inheriting one.
pub fn undimmed(style: Style, wanted: Style) -> Style {
  if style.weight != :dim { return style }
  Style { ..style, weight: if wanted.weight is none { none } else { :normal } }
}
