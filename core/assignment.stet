// Chooses each role's style, and whether it needs its marker, for a terminal.
import ./abilities { Terminal }
import ./distinction { always_differ, look_different, may_look, pin_difference }
import ./fallback { alternatives }
import ./marker { Brackets, markers_differ }
import ./reservation { Reservations }
import ./style { Look, Style }
import ./substitute { is_usable, nearest_style }
import ./surroundings { Surroundings }
import ./theme { Role, RolePair, Theme }

part proofs/distinct_roles

pub data Assignment {
  styles: Map<Text, Style>,
  // Only for the roles that need theirs.
  markers: Map<Text, Brackets>,
  surroundings: Surroundings,
}

// A role, with what its style has to differ from.
type Request {
  role: read Role,
  nearest: Style,
  rivals: List<Text>,
  // The looks that it leaves to its rivals, even if it chooses before them.
  reserved: List<Look>,
  must_stand_out: Bool,
}

// This is a greedy search, so `Sheet` checks what it comes up with.
pub fn assign(theme: Theme, terminal: Terminal) -> Assignment {
  proved require theme.is_valid()

  claim all_usable(result.styles, terminal)
  claim all_allowed(result.styles, result.surroundings, terminal)
  claim every name: Text { result.styles.has(name) == theme.has_role(name) }
  claim every role in theme.roles {
    if not theme.is_distinct(role.name) {
      result.styles.get(role.name) == nearest_style(role.style, terminal)
        and not result.markers.has(role.name)
    }
  }

  claim every role in theme.roles {
    if result.markers.get(role.name) is some(brackets) {
      brackets == role.marker.brackets(role.name, terminal.ascii_only)
    }
  }

  reservations = Reservations.of(theme, terminal)
  requests = theme.roles.map(role => Request.new(role, theme, reservations, terminal))
  var markers = all_markers(theme, terminal)
  var styles = choose_styles(requests, markers, terminal)

  surroundings = Surroundings.of(styles, terminal)
  alike = pin_differences(edit styles, theme, surroundings, terminal)

  marked = roles_to_mark(requests, alike, styles, markers, terminal)
  markers.retain((name, _) => marked.has(name))
  Assignment { styles, markers, surroundings }
}

// Whether the two roles look different wherever they're used, as `differ_when_nested` proves.
pub fn Assignment.keeps_apart(self, pair: RolePair, terminal: Terminal) -> Bool {
  first = @styles.get(pair.first) else return false
  second = @styles.get(pair.second) else return false
  markers_differ(pair.first, pair.second, @markers)
    or always_differ(first, second, @surroundings, terminal)
}

// The look of a role's text, where the text around it has `outer`.
pub spec fn Assignment.look_in(self, name: Str, outer: Look, terminal: Terminal) -> Look {
  opaque

  claim if all_usable(@styles, terminal) and outer.is_legible(terminal) {
    result.is_legible(terminal)
  }

  style = @styles.get(name) else return outer
  style.inside(outer, terminal)
}

pub spec fn all_usable(styles: Map<Text, Style>, terminal: Terminal) -> Bool {
  every _, style in styles { is_usable(style, terminal) }
}

pub spec fn all_allowed(
  styles: Map<Text, Style>,
  around: Surroundings,
  terminal: Terminal,
) -> Bool {
  around.allow(Look {}, terminal)
    and every _, style in styles { around.allow(style.alone(), terminal) }
}

// Each role's marker, whether or not it will be needed.
fn all_markers(theme: Theme, terminal: Terminal) -> Map<Text, Brackets> {
  proved require theme.has_unique_names()

  claim every role in theme.roles {
    result.get(role.name) == role.marker.brackets(role.name, terminal.ascii_only)
  }

  var markers = Map<Text, Brackets>()
  for at, role in theme.roles {
    invariant every later in theme.roles[at..] { not markers.has(later.name) }

    if role.marker.brackets(role.name, terminal.ascii_only) is some(brackets) {
      markers[role.name] = brackets
    }
  }

  markers
}

// A role with no marker has nothing else to fall back on, so those choose first.
fn choose_styles(
  requests: [Request],
  markers: Map<Text, Brackets>,
  terminal: Terminal,
) -> Map<Text, Style> {
  proved require every request in requests { is_usable(request.nearest, terminal) }

  claim all_usable(result, terminal)
  claim every request in requests { result.has(request.role.name) }
  claim every name, style in result {
    any request in requests { request.may_get(name, style) }
  }

  var styles = Map<Text, Style>()
  place(edit styles, requests.filter(request => request.role.marker == :off), markers, terminal)
  place(edit styles, requests.filter(request => request.role.marker != :off), markers, terminal)
  styles
}

// Whether nothing stands between the role and its nearest style.
spec fn Request.is_unrivaled(self) -> Bool {
  @rivals.is_empty() and @reserved.is_empty() and not @must_stand_out
}

spec fn Request.may_get(self, name: Str, style: Style) -> Bool {
  name == @role.name and (style == @nearest or not @is_unrivaled())
}

// Nearest styles are given out first, so that one role's fallback doesn't displace another role.
fn place(
  edit styles: Map<Text, Style>,
  requests: [Request],
  markers: Map<Text, Brackets>,
  terminal: Terminal,
) {
  proved require every request in requests { is_usable(request.nearest, terminal) }

  claim if all_usable(old styles, terminal) { all_usable(styles, terminal) }
  claim every name, _ in old styles { styles.has(name) }
  claim every request in requests { styles.has(request.role.name) }
  claim every name, style in styles {
    (old styles).get(name) == style or any request in requests { request.may_get(name, style) }
  }

  for at, request in requests {
    invariant every done in requests[..at] {
      if done.is_unrivaled() { styles.has(done.role.name) }
    }

    if request.is_met_by(request.nearest, styles, terminal) {
      styles[request.role.name] = request.nearest
    }
  }

  for request in requests {
    invariant every each in requests {
      if each.is_unrivaled() { styles.has(each.role.name) }
    }

    if not styles.has(request.role.name) {
      styles[request.role.name] = request.fall_back(styles, markers, terminal)
    }
  }
}

fn Request.new(
  role: Role,
  theme: Theme,
  reservations: Reservations,
  terminal: Terminal,
) -> Request {
  from role

  claim result.role.name == role.name and is_usable(result.nearest, terminal)
  claim result.nearest == nearest_style(role.style, terminal)
  claim theme.is_distinct(role.name) or result.is_unrivaled()

  rivals = theme.rivals_of(role.name)
  must_stand_out = not rivals.is_empty() and catches_the_eye(role.style.alone(), terminal)
  nearest = nearest_style(role.style, terminal)
  reserved = reservations.closed_to(role, nearest, rivals, terminal)
  Request { role, nearest, rivals, reserved, must_stand_out }
}

// Dim and gray text is meant to recede, so it would be wrong to make it bold just to be seen.
fn catches_the_eye(look: Look, terminal: Terminal) -> Bool {
  has_hue =
    look.foreground != :default and not terminal.shade(look.foreground, :foreground).is_gray()
  has_emphasis = look.weight == :bold or look.italic or look.underline or look.strikethrough
  has_hue or has_emphasis or look.background != :default
}

fn Request.fall_back(
  self,
  styles: Map<Text, Style>,
  markers: Map<Text, Brackets>,
  terminal: Terminal,
) -> Style {
  proved require is_usable(@nearest, terminal)

  claim is_usable(result, terminal)

  // As a last resort, it shares a style with rivals that markers can tell it from.
  unmarkable = @rivals.filter(rival => not markers_differ(@role.name, rival, markers))
  candidates = alternatives(@role.style, terminal)
  candidates.first_where(style => @is_met_by(style, styles, terminal))
    else candidates.first_where(style => is_free(style, unmarkable, styles, terminal))
    else @nearest
}

fn Request.is_met_by(self, style: Style, styles: Map<Text, Style>, terminal: Terminal) -> Bool {
  not @blends_in(style, terminal)
    and is_free(style, @rivals, styles, terminal)
    and @reserved.all(look => look_different(style.alone(), look, terminal))
}

// Whether the style differs from those that the rivals have been given so far.
fn is_free(style: Style, rivals: [Text], styles: Map<Text, Style>, terminal: Terminal) -> Bool {
  rivals.all(name => {
    rival = styles.get(name) else return true
    look_different(style.alone(), rival.alone(), terminal)
  })
}

// Whether the role would pass for ordinary text when it shouldn't.
fn Request.blends_in(self, style: Style, terminal: Terminal) -> Bool {
  @must_stand_out and not look_different(style.alone(), Look {}, terminal)
}

// Stops distinct roles from inheriting what tells them apart. Returns the pairs that may look alike
// even so.
fn pin_differences(
  edit styles: Map<Text, Style>,
  theme: Theme,
  surroundings: Surroundings,
  terminal: Terminal,
) -> List<RolePair> {
  proved require all_usable(styles, terminal) and all_allowed(styles, surroundings, terminal)

  claim all_usable(styles, terminal) and all_allowed(styles, surroundings, terminal)
  claim every name: Text { styles.has(name) == (old styles).has(name) }
  claim every name: Text {
    theme.is_distinct(name) or styles.get(name) == (old styles).get(name)
  }

  claim every pair in result {
    theme.is_distinct(pair.first) and theme.is_distinct(pair.second)
  }

  var alike = List<RolePair>()
  for pair in take theme.distinct_pairs() {
    invariant all_usable(styles, terminal) and all_allowed(styles, surroundings, terminal)
    invariant every name: Text { styles.has(name) == (old styles).has(name) }
    invariant every name: Text {
      theme.is_distinct(name) or styles.get(name) == (old styles).get(name)
    }

    (first, second) =
      pin_difference(styles[pair.first], styles[pair.second], surroundings, terminal)
    styles[pair.first] = first
    styles[pair.second] = second
    if not always_differ(first, second, surroundings, terminal) { alike.push(pair) }
  }

  alike
}

// A role needs its marker if it would pass for ordinary text, or if it may look like a rival that
// their markers can tell it from.
fn roles_to_mark(
  requests: [Request],
  alike: [RolePair],
  styles: Map<Text, Style>,
  markers: Map<Text, Brackets>,
  terminal: Terminal,
) -> Set<Text> {
  claim every name in result {
    (any request in requests { request.role.name == name and request.must_stand_out })
      or any pair in alike { pair.first == name or pair.second == name }
  }

  var marked = Set<Text>()
  for request in requests {
    if request.blends_in(styles[request.role.name], terminal) { marked.add(request.role.name) }
  }

  for pair in alike {
    if markers_differ(pair.first, pair.second, markers) {
      marked.add(pair.first)
      marked.add(pair.second)
    }
  }

  marked
}
