// A slow, plain version of the rules, for one model at a time. It calls none of the service's code.

pub const axes: [Str] = ["capacity", "voltage", "finish"]

// Every model that may come to be sold, as its option on each axis. The first four start out so.
pub const catalog: [[Str; 3]] = [
  ["9k", "115V", "white"],
  ["9k", "230V", "white"],
  ["12k", "115V", "white"],
  ["12k", "230V", "white"],
  ["9k", "115V", "black"],
  ["9k", "230V", "black"],
  ["12k", "115V", "black"],
  ["12k", "230V", "black"],
  ["18k", "115V", "white"],
  ["18k", "230V", "white"],
]

// The options that are allowed on each axis that it names.
pub type Clause = Map<Text, List<Text>>

pub fn covers(condition: [Clause], model: Int) -> Bool {
  condition.any(
    clause => [0, 1, 2].all(axis => clause.get(axes[axis])?.has(catalog[model][axis]) else true)
  )
}

// An assembly's part is "". A quantity is in millionths.
pub data Entry { part: Text, quantity: Int }

pub const one = 1_000_000

pub fn decimal(millionths: Int) -> Text {
  if millionths < 0 { return "-{decimal(-millionths)}" }
  var fraction = (millionths % one).zero_pad(6)
  while fraction.ends_with("0") { _ = fraction.pop() }
  if fraction.is_empty() { "{millionths / one}" } else { "{millionths / one}.{fraction}" }
}

// One model's lines, by path.
pub type Sheet = Map<Text, Entry>

// Each comes after its parent.
pub const paths: [Str] = ["a", "a/a", "a/a/a", "a/a/b", "a/b", "ab", "ab/a"]

pub data Swap { part: Text, by: Text, line: Text? }

pub type Step = add(Text, Entry) | set_quantity(Text, Int) | replace(Swap) | remove(Text)

pub fn is_inside(path: Str, root: Str) -> Bool { "{path}/".starts_with("{root}/") }

fn is_assembly(sheet: Sheet, path: Str) -> Bool { sheet.get(path)?.part == "" }

fn has_place(sheet: Sheet, path: Str) -> Bool {
  not path.contains("/") or is_assembly(sheet, path[..path.size - 2])
}

pub type Effect = made | not_covered | refused

pub fn apply(edit sheet: Sheet, step: Step) -> Effect {
  match step {
    :add(path, entry) => {
      if not has_place(sheet, path) { return :not_covered }
      if sheet.has(path) { return :refused }
      sheet[path] = entry
    }
    :set_quantity(path, quantity) => {
      edit entry = sheet.get(path) else return :not_covered
      if entry.part == "" and quantity % one != 0 { return :refused }
      entry.quantity = quantity
    }
    :replace(swap) => {
      found = sheet.keys()
        .filter(path => sheet[path].part == swap.part and is_inside(path, swap.line else path))
      if found.is_empty() { return :not_covered }
      for path in found { sheet[path].part = swap.by }
    }
    :remove(root) => {
      if not sheet.has(root) { return :not_covered }
      sheet.retain((path, _) => not is_inside(path, root))
    }
  }

  :made
}

// Returns false if both sides changed the same thing about the line, in different ways.
fn merge_line(edit merged: Sheet, path: Str, base: Sheet, ours: Sheet, theirs: Sheet) -> Bool {
  (was, mine, other) = (base.get(path), ours.get(path), theirs.get(path))
  if was is some(w)
      and mine is some(m)
      and other is some(o)
      and w.part != ""
      and m.part != ""
      and o.part != "" {
    if Set.of([w.part, m.part, o.part]).size == 3
        or Set.of([w.quantity, m.quantity, o.quantity]).size == 3 {
      return false
    }

    merged[path] = Entry {
      part: if m.part != w.part { m.part } else { o.part },
      quantity: if m.quantity != w.quantity { m.quantity } else { o.quantity },
    }

    return true
  }

  if mine != was and other != was and mine != other { return false }
  if (if mine != was { mine } else { other }) is some(entry) { merged[path] = entry }
  true
}

// Merges the lines at or inside `root`. Returns false if one clashes, or is left with no assembly.
fn merge_branch(edit merged: Sheet, root: Str, base: Sheet, ours: Sheet, theirs: Sheet) -> Bool {
  for path in paths.filter(path => is_inside(path, root)) {
    if not merge_line(edit merged, path, base, ours, theirs) { return false }
    if merged.has(path) and not has_place(merged, path) { return false }
  }

  true
}

// Returns none for a conflict.
pub fn merge(base: Sheet, ours: Sheet, theirs: Sheet) -> Sheet? {
  var merged = Sheet()
  for root in ["a", "ab"] {
    if not merge_branch(edit merged, root, base, ours, theirs) { return none }
  }

  merged
}

// Merges with `ours` winning. Only an assembly that both sides keep is decided line by line.
pub fn overrule(base: Sheet, ours: Sheet, theirs: Sheet) -> Sheet {
  var merged = Sheet()
  for path in paths {
    if not (has_place(ours, path) and has_place(theirs, path)) { continue }
    if is_assembly(ours, path) and is_assembly(theirs, path) {
      if not merge_line(edit merged, path, base, ours, theirs) { merged[path] = ours[path] }
    } else if not merge_branch(edit merged, path, base, ours, theirs) {
      merged.retain((inner, _) => not is_inside(inner, path))
      for inner, entry in ours {
        if is_inside(inner, path) { merged[inner] = entry }
      }
    }
  }

  merged
}

// Whether the lead has to decide this line. Unless both sides keep it as an assembly, that goes for
// all that's inside it.
pub fn is_disputed(path: Str, base: Sheet, ours: Sheet, theirs: Sheet) -> Bool {
  if not (has_place(ours, path) and has_place(theirs, path)) { return false }
  var merged = copy ours
  merged.retain((inner, _) => not is_inside(inner, path))
  if is_assembly(ours, path) and is_assembly(theirs, path) {
    not merge_line(edit merged, path, base, ours, theirs)
  } else {
    not merge_branch(edit merged, path, base, ours, theirs)
  }
}

// Whether `ours` has missed a step that another edit asked of this model.
pub fn has_missed(step: Step, base: Sheet, ours: Sheet, theirs: Sheet) -> Bool {
  accepted = overrule(base, ours, theirs)
  match step {
    :remove(path) if is_disputed(path, base, ours, theirs) => false
    :set_quantity(path, _)
      if theirs.has(path)
        and accepted.has(path)
        and accepted[path].quantity != theirs[path].quantity
        and not is_disputed(path, base, ours, theirs) => true
    :add(path, _) | :set_quantity(path, _) | :remove(path) =>
      accepted.any((added, _) => not theirs.has(added) and is_inside(path, added))
    :replace(swap) => accepted.any((path, entry) => {
      entry.part == swap.part
        and theirs.get(path)?.part != swap.part
        and is_inside(path, swap.line else path)
    })
  }
}

pub fn has_parts(sheet: Sheet) -> Bool { sheet.any((_, entry) => entry.part != "") }

pub fn total(sheet: Sheet, part: Str) -> Int {
  var sum = 0
  for path, entry in sheet {
    if entry.part != part { continue }
    var product = entry.quantity
    for outer, factor in sheet {
      if outer != path and is_inside(path, outer) { product *= factor.quantity / one }
    }

    sum += product
  }

  sum
}
