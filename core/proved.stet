// A law that spans several of the package's functions. This file is only here for its proof.
import ./abilities { Terminal }
import ./assignment { Assignment, all_usable }
import ./distinction { look_different }
import ./marker { markers_differ }
import ./style { Look }
import ./theme { RolePair }

// What it means to a reader that a sheet keeps two roles apart: whatever each of them is nested in,
// they have different looks or different markers.
pub fn differ_when_nested(
  assignment: Assignment,
  pair: RolePair,
  terminal: Terminal,
  around_first: Look,
  around_second: Look,
) -> Bool {
  proved require all_usable(assignment.styles, terminal)
  proved require around_first.is_supported(terminal) and around_second.is_supported(terminal)
  require assignment.keeps_apart(pair, terminal)

  claim result

  first = assignment.styles[pair.first].inside(around_first, terminal)
  second = assignment.styles[pair.second].inside(around_second, terminal)
  markers_differ(pair.first, pair.second, assignment.markers)
    or look_different(first, second, terminal)
}
