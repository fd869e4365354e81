// Chooses each role's style, and whether it needs its marker, for a terminal.
import ./abilities { Terminal }
import ./distinction { always_differ, look_different, pin_difference }
import ./marker { Brackets, markers_differ }
import ./style { Look, Style }
import ./substitute { alternatives, is_usable, nearest_style }
import ./surroundings { Surroundings }
import ./theme { Role, RolePair, Theme }

pub data Assignment {
  styles: Map<Text, Style>,
  // Only for the roles that need theirs.
  markers: Map<Text, Brackets>,
  surroundings: Surroundings,
}

// A role, with what its style has to differ from.
type Request { role: read Role, rivals: List<Text>, must_stand_out: Bool }

// The theme has to be valid. This is a greedy search, so `Sheet` checks what it comes up with.
pub fn assign(theme: Theme, terminal: Terminal) -> Assignment {
  claim all_usable(result.styles, terminal)
  claim all_allowed(result.styles, result.surroundings, terminal)

  var offered = Map<Text, Brackets>()
  for role in theme.roles {
    if role.marker.brackets(role.name, terminal.ascii_only) is some(brackets) {
      offered[role.name] = brackets
    }
  }

  // A role with no marker has nothing else to fall back on, so those choose first.
  requests = theme.roles.map(role => Request.new(role, theme, terminal))
  var styles = Map<Text, Style>()
  place(edit styles, requests.filter(request => request.role.marker == :off), offered, terminal)
  place(edit styles, requests.filter(request => request.role.marker != :off), offered, terminal)

  var marked = Set<Text>()
  for request in requests {
    if request.blends_in(styles[request.role.name], terminal) { marked.add(request.role.name) }
  }

  surroundings = Surroundings.of(styles, terminal)
  for pair in theme.distinct_pairs() {
    invariant all_usable(styles, terminal) and all_allowed(styles, surroundings, terminal)

    (first, second) =
      pin_difference(styles[pair.first], styles[pair.second], surroundings, terminal)
    styles[pair.first] = first
    styles[pair.second] = second
    if not always_differ(first, second, surroundings, terminal)
        and markers_differ(pair.first, pair.second, offered) {
      marked.add(pair.first)
      marked.add(pair.second)
    }
  }

  offered.retain((name, _) => marked.has(name))
  Assignment { styles, markers: offered, surroundings }
}

// Whether the two roles look different wherever they're used.
pub fn Assignment.keeps_apart(self, pair: RolePair, terminal: Terminal) -> Bool {
  first = @styles.get(pair.first) else return false
  second = @styles.get(pair.second) else return false
  markers_differ(pair.first, pair.second, @markers)
    or always_differ(first, second, @surroundings, terminal)
}

// The look of a role's text, where the text around it has `outer`.
pub spec fn Assignment.look_in(self, name: Str, outer: Look, terminal: Terminal) -> Look {
  opaque

  claim if all_usable(@styles, terminal) and outer.is_legible(terminal) {
    result.is_legible(terminal)
  }

  style = @styles.get(name) else return outer
  style.inside(outer, terminal)
}

pub spec fn all_usable(styles: Map<Text, Style>, terminal: Terminal) -> Bool {
  every _, style in styles { is_usable(style, terminal) }
}

pub spec fn all_allowed(
  styles: Map<Text, Style>,
  around: Surroundings,
  terminal: Terminal,
) -> Bool {
  around.allow(Look {}, terminal)
    and every _, style in styles { around.allow(style.alone(), terminal) }
}

// Nearest styles are given out first, so that one role's fallback doesn't displace another role.
fn place(
  edit styles: Map<Text, Style>,
  requests: [Request],
  offered: Map<Text, Brackets>,
  terminal: Terminal,
) {
  claim if all_usable(old styles, terminal) { all_usable(styles, terminal) }

  for request in requests {
    nearest = nearest_style(request.role.style, terminal)
    if request.is_met_by(nearest, styles, terminal) { styles[request.role.name] = nearest }
  }

  for request in requests {
    if not styles.has(request.role.name) {
      styles[request.role.name] = request.fall_back(styles, offered, terminal)
    }
  }
}

fn Request.new(role: Role, theme: Theme, terminal: Terminal) -> Request {
  from role

  rivals = theme.rivals_of(role.name)
  must_stand_out = not rivals.is_empty() and catches_the_eye(role.style.alone(), terminal)
  Request { role, rivals, must_stand_out }
}

// Dim and gray text is meant to recede, so it would be wrong to make it bold just to be seen.
fn catches_the_eye(look: Look, terminal: Terminal) -> Bool {
  has_hue =
    look.foreground != :default and not terminal.shade(look.foreground, :foreground).is_gray()
  has_emphasis = look.weight == :bold or look.italic or look.underline or look.strikethrough
  has_hue or has_emphasis or look.background != :default
}

fn Request.fall_back(
  self,
  styles: Map<Text, Style>,
  offered: Map<Text, Brackets>,
  terminal: Terminal,
) -> Style {
  claim is_usable(result, terminal)

  // As a last resort, it shares a style with rivals that markers can tell it from.
  unmarkable = @rivals.filter(rival => not markers_differ(@role.name, rival, offered))
  candidates = alternatives(@role.style, terminal)
  candidates.first_where(style => @is_met_by(style, styles, terminal))
    else candidates.first_where(style => is_free(style, unmarkable, styles, terminal))
    else nearest_style(@role.style, terminal)
}

fn Request.is_met_by(self, style: Style, styles: Map<Text, Style>, terminal: Terminal) -> Bool {
  not @blends_in(style, terminal) and is_free(style, @rivals, styles, terminal)
}

// Whether the style differs from those that the rivals have been given so far.
fn is_free(style: Style, rivals: [Text], styles: Map<Text, Style>, terminal: Terminal) -> Bool {
  rivals.all(name => {
    rival = styles.get(name) else return true
    look_different(style.alone(), rival.alone(), terminal)
  })
}

// Whether the role would pass for ordinary text when it shouldn't.
fn Request.blends_in(self, style: Style, terminal: Terminal) -> Bool {
  @must_stand_out and not look_different(style.alone(), Look {}, terminal)
}
