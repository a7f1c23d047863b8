// Chooses the lines on which late.stet tries an edit against a held one.
import ./changes { Change }
import ./line { PartNumber }
import ./models { Models }
import ./state { State }
import ./tree

// The lines that can bear on whether an edit is missed. Some do so only if the held edit changes
// them. `parts` are those that the edit replaces.
pub type Reach {
  always: Set<Text> = Set(),
  if_changed: List<Text> = [],
  pub readonly parts: Set<PartNumber> = Set(),
}

// No held edit's base is before `oldest`, and each has been accepted. So a line that's stayed the
// same since then is one that none of them changes or restores.
pub fn reach_of(state: State, base: Int, listed: [Change], oldest: Int) -> Reach {
  var reach = Reach {}, removals = Set<Text>()
  for change in listed {
    if change.line() is some(path) { add_line(edit reach.always, path) }
    if change is :replace(replacement) { reach.parts.add(replacement.part) }
    if change is :remove(removal) { removals.add(removal.line) }
  }

  for row in state.lines.all() {
    (path, current) = (row.key(), row.value())
    var may_replace = false, was_removed = false, had = Models.empty()
    state.visit_since(path, current, oldest, line => {
      if line.uses_any(reach.parts) { may_replace = true }
      if not had.is_within(line.models()) { was_removed = true }
      had = line.models()
    })

    removes = tree.roots_of(path).any(root => removals.has(root))
    if (removes or may_replace) and current.revision > base {
      // The edit may clash here and be held, or the settlement may have put its part here.
      add_line(edit reach.always, path)
    } else if removes and may_replace {
      // Restoring what the edit removes would bring back a part that it replaces.
      add_line(edit reach.always, path)
    } else if (removes or may_replace or was_removed) and current.revision > oldest {
      // A dispute here could bring back such a part, or the assembly that the line is in.
      reach.if_changed.push(path)
    }
  }

  reach
}

// The lines to try for a held edit that has these changes.
pub fn Reach.paths_with(self, held: [Change]) -> Set<Text> {
  var paths = copy @always
  for change in held {
    if change.line() is some(path) { add_line(edit paths, path) }
  }

  for path in @if_changed {
    if held.any(change => tree.is_within(path, change.line() else path)) {
      add_line(edit paths, path)
    }
  }

  paths
}

// A line can't be merged without its assemblies.
fn add_line(edit paths: Set<Text>, path: Str) {
  var inner = path
  while paths.add(inner) { inner = tree.parent(inner) else return }
}
