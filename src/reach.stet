// Chooses the lines on which late.stet tries a new edit against a held one that's been accepted.
//
// Each line is merged by itself, given its assemblies. So it can bear on whether the new edit is
// missed in only three ways:
// 1. The new edit is missed there. That's a line which it names, one of that line's assemblies, or
//    a line on which keeping `proposed` would put a part that it replaces.
// 2. The new edit clashes there, so the model would have been given none of it.
// 3. The held edit clashes there, inside an assembly that only one side has. The dispute is then
//    over that whole assembly, and so decides other lines too.
//
// The lines that either edit names are always tried, and so are the assemblies of every line that's
// tried. `Facts.need` leaves out another line only if it can do none of the three. No proof backs
// that, so reach.tests compares the answers with those from the whole list.
import ./changes { Change }
import ./line { PartNumber }
import ./models { Models }
import ./state { CurrentLine, State }
import ./tree

// The lines to try for a new edit.
pub type Reach {
  always: Set<Text> = Set(),
  if_held_reaches: List<Text> = [],
  pub readonly replaced_parts: Set<PartNumber> = Set(),
  removed_lines: Set<Text> = Set(),
}

// `base` and `listed` are the new edit's. No held edit's base is before `oldest`.
pub fn reach_of(state: State, base: Int, listed: [Change], oldest: Int) -> Reach {
  var reach = Reach {}
  for change in listed {
    if change.line() is some(path) { add_line(edit reach.always, path) }
    if change is :replace(replacement) { reach.replaced_parts.add(replacement.part) }
    if change is :remove(removal) { reach.removed_lines.add(removal.line) }
  }

  for row in state.lines.all() {
    path = row.key()
    match reach.facts_about(state, path, row.value(), oldest).need(base, oldest) {
      :always => add_line(edit reach.always, path)
      :if_held_reaches => reach.if_held_reaches.push(path)
      :left_out => {}
    }
  }

  reach
}

// What's known of a line, in any model, from the oldest held edit's base until now. That time
// includes the settlements, so it shows whatever each held edit did to the line.
data Facts {
  will_remove: Bool,  // The new edit removes it, or an assembly around it.
  may_replace: Bool,  // It has held a part that the new edit replaces.
  was_removed: Bool,  // A saved edit or a settlement has taken it out of some model.
  changed_in: Int,    // This is the last revision that changed it.
}

fn Reach.facts_about(self, state: State, path: Str, current: CurrentLine, oldest: Int) -> Facts {
  var may_replace = false, was_removed = false, models_before = Models.empty()
  state.visit_since(path, current, oldest, line => {
    if line.uses_any(@replaced_parts) { may_replace = true }
    if not models_before.is_within(line.models()) { was_removed = true }
    models_before = line.models()
  })

  will_remove = tree.roots_of(path).any(root => @removed_lines.has(root))
  Facts { will_remove, may_replace, was_removed, changed_in: current.revision }
}

// Whether a line is tried against every held edit, just those that could change it, or none.
type Need = always | if_held_reaches | left_out

// For a line that neither edit names. The numbers are those at the top of this file.
fn Facts.need(self, base: Int, oldest: Int) -> Need {
  may_change = @will_remove or @may_replace

  // The new edit clashes (2) only where it meets something that was saved after its base. These
  // lines also include each one on which a settlement did put a replaced part (1).
  if may_change and @changed_in > base { return :always }

  // Its own removal could be disputed and undone, which would put a replaced part back (1), even on
  // a line that has never changed.
  if @will_remove and @may_replace { return :always }

  // All that's left of (1) and (3) needs the held edit to change the line. Each held edit has been
  // accepted, so none of them changes one that's stayed the same since their bases.
  if @changed_in <= oldest { return :left_out }

  // For (1), the line must have held a replaced part. For (3), one side must lack its assembly, so
  // either the new edit removes it, or the held edit or another already has.
  if may_change or @was_removed { :if_held_reaches } else { :left_out }
}

// The lines to try for a held edit that has these changes.
pub fn Reach.paths_with(self, held: [Change]) -> Set<Text> {
  var paths = copy @always
  for change in held {
    if change.line() is some(path) { add_line(edit paths, path) }
  }

  for path in @if_held_reaches {
    if held.any(change => tree.is_within(path, change.line() else path)) {
      add_line(edit paths, path)
    }
  }

  paths
}

// A line can't be merged without its assemblies.
fn add_line(edit paths: Set<Text>, path: Str) {
  var inner = path
  while paths.add(inner) { inner = tree.parent(inner) else return }
}
