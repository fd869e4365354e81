// Styles, and how one nests inside another.
import ./abilities { Color, Terminal }
import ./shade { Shade }

// Terminals disagree about text that's both bold and dim, so it can only be one of them.
pub type Weight = normal | bold | dim

// What a role asks for. Whatever is left out is inherited from the text around it.
pub data Style {
  foreground: Color? = none,
  background: Color? = none,
  weight: Weight? = none,
  italic: Bool? = none,
  underline: Bool? = none,
  strikethrough: Bool? = none,
}

// How a piece of text is drawn. `Look {}` is the terminal's default.
pub data Look {
  foreground: Color = :default,
  background: Color = :default,
  weight: Weight = :normal,
  italic: Bool = false,
  underline: Bool = false,
  strikethrough: Bool = false,
}

internal fn Look.is_supported(self, terminal: Terminal) -> Bool {
  terminal.has_color(@foreground)
    and terminal.has_color(@background)
    and (@weight != :bold or terminal.bold)
    and (@weight != :dim or terminal.dim)
    and (not @italic or terminal.italic)
    and (not @underline or terminal.underline)
    and (not @strikethrough or terminal.strikethrough)
}

// The color that the text is drawn in.
internal fn Look.ink(self, terminal: Terminal) -> Shade {
  match @weight {
    :normal => terminal.shade(@foreground, :foreground)
    :bold => terminal.bold_shade(@foreground)
    :dim => terminal.shade(@foreground, :foreground).faded(@paper(terminal))
  }
}

// The color that it's drawn on.
internal fn Look.paper(self, terminal: Terminal) -> Shade {
  terminal.shade(@background, :background)
}

// Whether the text is 0.15 from its background, as it's drawn.
spec fn Look.has_contrast(self, terminal: Terminal) -> Bool {
  @ink(terminal).squared_distance(@paper(terminal)) >= 150 * 150
}

// Whether the text can be read. The terminal's defaults are trusted, unless they're dimmed.
internal fn Look.is_legible(self, terminal: Terminal) -> Bool {
  claim if result and (@foreground != :default or @background != :default or @weight == :dim) {
    @has_contrast(terminal) and @has_contrast(Terminal { ..terminal, bold_brightens: false })
  }

  // Text is only refused if it would be hidden as it is, or in a weight that it could be given.
  claim result
    or not @has_contrast(terminal)
    or not Look { ..self, weight: :normal }.has_contrast(terminal)
    or (terminal.bold and not Look { ..self, weight: :bold }.has_contrast(terminal))

  terminal.is_legible(@foreground, @background)
    and (@weight != :dim or @ink(terminal).is_legible_on(@paper(terminal)))
}

// Whether the look has all that the style asks for.
internal spec fn Look.follows(self, style: Style) -> Bool {
  (style.foreground is none or style.foreground == @foreground)
    and (style.background is none or style.background == @background)
    and (style.weight is none or style.weight == @weight)
    and (style.italic is none or style.italic == @italic)
    and (style.underline is none or style.underline == @underline)
    and (style.strikethrough is none or style.strikethrough == @strikethrough)
}

// The style's look when there's no other around it.
internal fn Style.alone(self) -> Look { @over(Look {}) }

// The style's look when it's nested in `outer`. If inheriting a color would hide the text, as with
// red text on an outer role's red background, it keeps the colors that it has alone. Nor does it
// inherit dim if that would hide the text.
internal fn Style.inside(self, outer: Look, terminal: Terminal) -> Look {
  claim result.follows(self)

  // Whatever it leaves out is inherited, unless that would hide the text.
  claim result.italic == (@italic else outer.italic)
    and result.underline == (@underline else outer.underline)
    and result.strikethrough == (@strikethrough else outer.strikethrough)
  claim if outer.weight != :dim { result.weight == (@weight else outer.weight) }
  claim every look: Look {
    if look.foreground == (@foreground else outer.foreground)
        and look.background == (@background else outer.background)
        and look.weight == (@weight else outer.weight)
        and look.is_legible(terminal) {
      (result.foreground, result.background, result.weight)
        == (look.foreground, look.background, look.weight)
    }
  }

  claim result.foreground == outer.foreground or result.foreground == @alone().foreground
  claim result.background == outer.background or result.background == @alone().background
  claim result.weight == outer.weight or result.weight == @alone().weight
  claim if @alone().is_legible(terminal) { result.is_legible(terminal) }
  claim if @alone().is_supported(terminal) and outer.is_supported(terminal) {
    result.is_supported(terminal)
  }

  var look = @over(outer)
  own = @alone()
  inherits_color = look.foreground != own.foreground or look.background != own.background
  if inherits_color and not Look { ..look, weight: own.weight }.is_legible(terminal) {
    look = Look { ..look, foreground: own.foreground, background: own.background }
  }

  inherits_dim = look.weight == :dim and own.weight != :dim
  if inherits_dim and not look.is_legible(terminal) { look.weight = :normal }
  look
}

fn Style.over(self, outer: Look) -> Look {
  Look {
    foreground: @foreground else outer.foreground,
    background: @background else outer.background,
    weight: @weight else outer.weight,
    italic: @italic else outer.italic,
    underline: @underline else outer.underline,
    strikethrough: @strikethrough else outer.strikethrough,
  }
}
