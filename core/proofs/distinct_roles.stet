// The law behind rule 3 in NOTES.md: two roles that are kept apart differ however they're nested.
// `Sheet.new` claims that each distinct pair is kept apart, and this says what that's worth.
part of assignment

// The look of text that's nested in these roles, outermost first.
spec fn look_within(roles: [Text], assignment: Assignment, terminal: Terminal) -> Look {
  claim if all_usable(assignment.styles, terminal) { result.is_supported(terminal) }
  claim if all_allowed(assignment.styles, assignment.surroundings, terminal) {
    assignment.surroundings.allow(result, terminal)
  }

  name = roles.last() else return Look {}
  assignment.look_in(name, look_within(roles[..roles.size - 1], assignment, terminal), terminal)
}

// What it means to a reader that a sheet keeps two roles apart: whatever each of them is nested in,
// they have different looks or different markers. That's so whether or not bold does brighten.
pub proof fn differ_when_nested(
  assignment: Assignment,
  pair: RolePair,
  terminal: Terminal,
  around_first: [Text],
  around_second: [Text],
) {
  require all_usable(assignment.styles, terminal)
  require all_allowed(assignment.styles, assignment.surroundings, terminal)
  require assignment.keeps_apart(pair, terminal)

  spec first = look_within(around_first + [pair.first], assignment, terminal)
  spec second = look_within(around_second + [pair.second], assignment, terminal)
  claim markers_differ(pair.first, pair.second, assignment.markers)
    or (look_different(first, second, terminal)
      and look_different(first, second, Terminal { ..terminal, bold_brightens: false }))

  if not markers_differ(pair.first, pair.second, assignment.markers) {
    prove may_look(assignment.styles[pair.first], first, assignment.surroundings, terminal)
    prove may_look(assignment.styles[pair.second], second, assignment.surroundings, terminal)
    differ_unbrightened(first, second, terminal)
  }
}

proof fn differ_unbrightened(a: Look, b: Look, terminal: Terminal) {
  require look_different(a, b, terminal)

  claim look_different(a, b, Terminal { ..terminal, bold_brightens: false })
}
