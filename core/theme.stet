// What an author supplies: the roles that output is written in, and how each should look.
import ./marker { Marker }
import ./safe_text { SafeText }
import ./style { Style }

pub data Role { name: Text, style: Style = Style {}, marker: Marker = :name }

pub data Theme {
  // Where two compete for a look, one whose marker is off gets it, or else the earlier one.
  roles: List<Role>,
  // Groups of roles' names. The roles in a group mean different things, so they mustn't look alike.
  distinct: List<List<Text>> = [],
}

// The names of two roles, in alphabetical order.
pub data RolePair { first: Text, second: Text }

pub type RoleError = unknown(Text) | duplicate(Text) | blank_marker(Text)

pub RoleError is Shown {
  fn text(self) -> Text {
    match self {
      :unknown(name) => "the theme has no role named {quoted(name)}"
      :duplicate(name) => "the theme has two roles named {quoted(name)}"
      :blank_marker(name) => "the marker of {quoted(name)} needs visible text on both sides"
    }
  }
}

// A name may come from a user's settings, and a message usually ends up on a terminal.
internal fn quoted(name: Str) -> Text { "\"{SafeText.of(name, false).text}\"" }

internal spec fn Theme.has_role(self, name: Str) -> Bool {
  any role in @roles { role.name == name }
}

internal spec fn Theme.has_unique_names(self) -> Bool {
  every j in 0..@roles.size {
    every i in 0..j { @roles[i].name != @roles[j].name }
  }
}

internal spec fn Theme.is_valid(self) -> Bool {
  @has_unique_names()
    and (every role in @roles { not role.marker.is_blank() })
    and every group in @distinct {
      every name in group { @has_role(name) }
    }
}

internal fn Theme.validate(self) fails RoleError {
  claim succeeds == @is_valid()

  var names = Set<Text>()
  for at, role in @roles {
    invariant every name: Text {
      names.has(name) == any i in 0..at { @roles[i].name == name }
    }

    if names.has(role.name) { fail :duplicate(role.name) }
    if role.marker.is_blank() { fail :blank_marker(role.name) }
    names.add(role.name)
  }

  for group in @distinct {
    if group.first_where(name => not names.has(name)) is some(name) { fail :unknown(name) }
  }
}

// Whether the role is in any group.
internal spec fn Theme.is_distinct(self, name: Str) -> Bool {
  any group in @distinct { group.has(name) }
}

// The roles that share a group with this one. A role is listed once for each such group.
internal fn Theme.rivals_of(self, name: Str) -> List<Text> {
  claim if not @is_distinct(name) { result.is_empty() }

  @distinct.flat_map(group => if group.has(name) {
    group.filter(other => other != name)
  } else {
    []
  })
}

// Whether the author marked the two as distinct.
internal spec fn Theme.separates(self, pair: RolePair) -> Bool {
  pair.first < pair.second
    and any group in @distinct { group.has(pair.first) and group.has(pair.second) }
}

internal fn Theme.distinct_pairs(self) -> Set<RolePair> {
  claim every pair: RolePair { result.has(pair) == @separates(pair) }

  Set.of(@distinct.flat_map(pairs_in))
}

fn pairs_in(group: [Text]) -> List<RolePair> {
  claim every pair: RolePair {
    result.has(pair)
      == (pair.first < pair.second and group.has(pair.first) and group.has(pair.second))
  }

  group.flat_map(first => {
    group.filter(second => first < second).map(second => RolePair { first, second })
  })
}
