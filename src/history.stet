// Keeps what each line was before a revision changed it, and rebuilds the list at any revision.
part of state

// What a line held in a model just after a revision: what the next one to change it found there.
pub spec fn State.at_revision(self, revision: Int, path: Str, model: ModelId) -> Item? {
  decreases @head() - revision
  claim if @is_in_order() and (@lines.row(path)?.revision else revision) <= revision {
    result == @at(path, model)
  }

  if revision >= @head() { return @at(path, model) }
  if @history.row((path, revision + 1)) is some(earlier) { return earlier.line.at(model) }
  @at_revision(revision + 1, path, model)
}

pub spec fn State.held_at(self, revision: Int, tree: Tree) -> Bool {
  every path: Text {
    every model: ModelId { @at_revision(revision, path, model) == tree.at(path, model) }
  }
}

// Whether each line's `revision` is the last one that has it in the history.
pub spec fn State.is_in_order(self) -> Bool {
  (every path: Text {
    if @lines.row(path) is some(current) { current.revision <= @head() }
  })
    and every path: Text {
      every number: Int {
        if @history.row((path, number)) is not none {
          @lines.row(path) is some(current) and number <= current.revision
        }
      }
    }
}

pub fn State.line_at(self, path: Str, current: CurrentLine, revision: Int) -> Line {
  claim if @is_in_order() and @lines.row(path) == current {
    every model: ModelId { result.at(model) == @at_revision(revision, path, model) }
  }

  if current.revision <= revision { return current.line }
  later = @history.all().under(path).after((path, revision)).limit(1).to_list()
  (key, earlier) = later.first() else panic("a line's change isn't in its history")
  prove key.0 == path and key.1 > revision
  prove every number in revision + 1..key.1 { @history.row((path, number)) is none }
  prove every model: ModelId {
    if @is_in_order() {
      @at_revision(revision, path, model) == @at_revision(key.1 - 1, path, model)
    }
  } by {
    stays_until(self, path, model, revision, key.1 - 1)
  }

  earlier.line
}

// A line stays as it was until the next revision that has it in the history.
proof fn stays_until(state: State, path: Str, model: ModelId, revision: Int, later: Int) {
  require revision <= later <= state.head()
  require every number in revision + 1..later + 1 { state.history.row((path, number)) is none }
  decreases later - revision
  claim state.at_revision(revision, path, model) == state.at_revision(later, path, model)

  if revision < later { stays_until(state, path, model, revision + 1, later) }
}

pub fn State.tree_at(self, revision: Int) -> Tree {
  claim if @is_in_order() { @held_at(revision, result) }

  var tree = Tree {}
  for row in @lines.all() {
    invariant if @is_in_order() {
      every path: Text {
        every model: ModelId {
          tree.at(path, model)
            == if _rest.rows_left().has(path) { none } else { @at_revision(revision, path, model) }
        }
      }
    }

    line = @line_at(row.key(), row.value(), revision)
    if not line.variants.is_empty() { tree.lines[row.key()] = line }
  }

  tree
}

// Some models, as they were at one revision.
pub data Snapshot { revision: Int, models: Models }

// Whether no model is wanted at two revisions.
pub spec fn snapshots_agree(snapshots: [Snapshot]) -> Bool {
  every a in snapshots {
    every b in snapshots { a.revision == b.revision or not a.models.overlaps(b.models) }
  }
}

pub spec fn State.is_taken_from(self, snapshots: [Snapshot], path: Str, line: Line) -> Bool {
  every model: ModelId {
    (every snapshot in snapshots {
      if snapshot.models.has(model) {
        line.at(model) == @at_revision(snapshot.revision, path, model)
      }
    })
      and (line.at(model) == @at(path, model)
        or any snapshot in snapshots { snapshot.models.has(model) })
  }
}

// The latest list, with each snapshot's models put back as they were at its revision. It's one
// tree, so that lines which the snapshots share are read and totaled once.
pub fn State.tree_from(self, snapshots: [Snapshot]) -> Tree {
  claim every path: Text { @lines.row(path) is not none or not result.lines.has(path) }
  claim if @is_in_order() and snapshots_agree(snapshots) {
    every path: Text { @is_taken_from(snapshots, path, result.line(path)) }
  }

  oldest_first = snapshots.sorted_by(snapshot => snapshot.revision)
  prove every snapshot in snapshots { oldest_first.has(snapshot) }
  prove every snapshot in oldest_first { snapshots.has(snapshot) }
  prove if snapshots_agree(snapshots) { snapshots_agree(oldest_first) }
  var tree = Tree {}
  for row in @lines.all() {
    invariant every path: Text {
      if tree.lines.has(path) {
        @lines.row(path) is not none and not _rest.rows_left().has(path)
      }
    }

    invariant if @is_in_order() and snapshots_agree(snapshots) {
      every path: Text {
        _rest.rows_left().has(path) or @is_taken_from(oldest_first, path, tree.line(path))
      }
    }

    line = @line_from(row.key(), row.value(), oldest_first)
    if not line.variants.is_empty() { tree.lines[row.key()] = line }
  }

  tree
}

// Just these lines, in just the snapshots' models, each as it was at its revision.
pub fn State.excerpt(self, paths: Set<Text>, snapshots: [Snapshot]) -> Tree {
  oldest_first = snapshots.sorted_by(snapshot => snapshot.revision)
  var kept = Tree {}, models = Models.empty()
  for snapshot in snapshots { models = models.union(snapshot.models) }
  for path in paths {
    current = @lines.get(path) else continue
    kept.lines[path] = @line_from(path, current, oldest_first).only_in(models)
  }

  kept
}

// The snapshots are oldest first, so one walk through the line's history serves them all.
fn State.line_from(self, path: Str, current: CurrentLine, snapshots: [Snapshot]) -> Line {
  proved require every i in 0..snapshots.size {
    every j in 0..i { snapshots[j].revision <= snapshots[i].revision }
  }

  spec is_sound = @is_in_order() and @lines.row(path) == current and snapshots_agree(snapshots)
  claim if is_sound { @is_taken_from(snapshots, path, result) }

  oldest = snapshots.first() else return current.line
  if current.revision <= oldest.revision { return current.line }

  var line = current.line, done = 0
  for row in @history.all().under(path).after((path, oldest.revision)) {
    invariant 0 <= done <= snapshots.size
    invariant if is_sound { @is_taken_from(snapshots[..done], path, line) }
    invariant every i in done..snapshots.size {
      every number: Int {
        if number > snapshots[i].revision and @history.row((path, number)) is not none {
          _rest.rows_left().has((path, number))
        }
      }
    }

    changed_in = row.key().1
    spec first = done
    var models = Models.empty()
    while done < snapshots.size and snapshots[done].revision < changed_in {
      invariant first <= done <= snapshots.size
      invariant every i in first..done { snapshots[i].revision < changed_in }
      invariant every model: ModelId {
        models.has(model) == any i in first..done { snapshots[i].models.has(model) }
      }

      models = models.union(snapshots[done].models)
      done += 1
    }

    prove row.key().0 == path and @history.row((path, changed_in)) == row.value()
    prove every i in first..done {
      every number in snapshots[i].revision + 1..changed_in { @history.row((path, number)) is none }
    }

    prove every i in first..done {
      every model: ModelId {
        if is_sound {
          @at_revision(snapshots[i].revision, path, model) == row.value().line.at(model)
        }
      }
    } by {
      stays_until(self, path, model, snapshots[i].revision, changed_in - 1)
    }

    if not models.is_empty() { line.set_from(row.value().line, models) }
    if done == snapshots.size { break }
  }

  prove every i in done..snapshots.size {
    every model: ModelId {
      if snapshots[i].revision <= @head() {
        @at_revision(snapshots[i].revision, path, model) == @at(path, model)
      }
    }
  } by {
    stays_until(self, path, model, snapshots[i].revision, @head())
  }

  line
}

// The models whose lines aren't what they were at a revision.
pub fn State.changed_since(self, revision: Int) -> Models {
  claim if @is_in_order() {
    every model: ModelId {
      result.has(model)
        == any path: Text { @at(path, model) != @at_revision(revision, path, model) }
    }
  }

  var changed = Models.empty()
  for row in @lines.all() {
    invariant if @is_in_order() {
      every model: ModelId {
        changed.has(model) == any path: Text {
          not _rest.rows_left().has(path)
            and @at(path, model) != @at_revision(revision, path, model)
        }
      }
    }

    current = row.value()
    if current.revision <= revision { continue }
    changed = changed.union(current.line.differences(@line_at(row.key(), current, revision)))
  }

  changed
}

// Visits what a line was at a revision, and then what each later change has made it.
pub fn State.visit_since(self, path: Str, current: CurrentLine, revision: Int, visit: fn(Line)) {
  if current.revision > revision {
    for row in @history.all().under(path).after((path, revision)) { visit(row.value().line) }
  }

  visit(current.line)
}

// The models in which each revision after `base` changed any of these lines.
pub fn State.changes_to(self, paths: [Text], base: Int) -> Map<Int, Models> {
  var found = Map<Int, Models>()
  for path in paths {
    for row in @history.all().under(path).after((path, base)) {
      edit models = found.get_or_insert(row.key().1, Models.empty())
      models = models.union(row.read(earlier => earlier.changed))
    }
  }

  found
}

// Whether each line that differs from `before` has what it held then in the history, under
// `number`, and the history is otherwise the same.
spec fn State.has_filed(self, before: State, number: Int) -> Bool {
  (every path: Text {
    every other: Int {
      other == number or @history.row((path, other)) == before.history.row((path, other))
    }
  })
    and every path: Text {
      (@lines.row(path) == before.lines.row(path)
          and @history.row((path, number)) == before.history.row((path, number)))
        or (@lines.row(path)?.revision == number
          and @history.row((path, number)) is some(earlier)
          and every model: ModelId { earlier.line.at(model) == before.at(path, model) })
    }
}

// Whether each of `before`'s models, revisions and earlier lines is still stored as it was.
pub spec fn State.keeps_rows_of(self, before: State) -> Bool {
  identical(@models, before.models)
    and (every number: Int {
      before.revisions.row(number) is none
        or identical(@revisions.row(number), before.revisions.row(number))
    })
    and every key: (Text, Int) {
      before.history.row(key) is none or identical(@history.row(key), before.history.row(key))
    }
}

proof fn past_is_kept(before: State, after: State, revision: Int, path: Str, model: ModelId) {
  require before.is_in_order(),
    after.head() == before.head() + 1,
    after.has_filed(before, after.head())
  require revision <= before.head()
  decreases before.head() - revision
  claim after.at_revision(revision, path, model) == before.at_revision(revision, path, model)

  if revision < before.head() { past_is_kept(before, after, revision + 1, path, model) }
}

fn State.save_lines(edit self, number: Int, next: Tree) -> Models {
  proved require every path: Text {
    every model: ModelId { next.lines.has(path) or @at(path, model) is none }
  }

  claim @holds(next)
  claim every model: ModelId {
    result.has(model) == any path: Text { next.at(path, model) != (old self).at(path, model) }
  }

  claim @has_filed(old self, number) and @keeps_rows_of(old self)

  spec entries = next.lines.entry_list()
  spec var done = 0
  var all_changed = Models.empty()
  for path, line in next.lines {
    invariant every other: Text {
      every model: ModelId {
        @at(other, model)
          == if any i in 0..done { entries[i].key == other } {
            next.at(other, model)
          } else {
            (old self).at(other, model)
          }
      }
    }

    invariant every model: ModelId {
      all_changed.has(model) == any i in 0..done {
        next.at(entries[i].key, model) != (old self).at(entries[i].key, model)
      }
    }

    invariant @has_filed(old self, number) and @keeps_rows_of(old self)
    invariant every i in done..entries.size {
      @lines.row(entries[i].key) == (old self).lines.row(entries[i].key)
    }

    spec done += 1
    earlier = @lines.get(path)?.line else Line.empty()
    changed = line.differences(earlier)
    if changed.is_empty() { continue }
    @history.insert((path, number), EarlierLine { line: earlier, changed })
    @lines.put(path, CurrentLine { line, revision: number })
    all_changed = all_changed.union(changed)
  }

  all_changed
}
