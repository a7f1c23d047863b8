// The nested parts list of every model, at one revision.
import ./line { Item, Line }
import ./models { ModelId, Models }
import ./range

const max_depth_of_line = 32

fn is_line_path(text: Str) -> Bool {
  text.size <= 512
    and text.count("/") < max_depth_of_line
    and text.split('/').all(name => range.is_name(name))
}

// A line's name, after those of the assemblies that it's in, as in "outdoor/fan/screws". Engineers
// choose the names, so two who add the same line at once mean the same place, and it isn't doubled.
pub type LinePath = Text
  where is_line_path(it), "must be up to 32 names joined by '/', and at most 512 bytes"

// Returns none for a line at the top of the list.
pub fn parent(path: Str) -> Str? {
  claim if result is some(assembly) {
    assembly.size < path.size and path.starts_with(assembly) and path[assembly.size] == '/'
  }

  // What's left is one name.
  claim every i in (result?.size else -1) + 1..path.size { path[i] != '/' }

  (before, after) = path.cut_last('/')
  if after is none { none } else { before }
}

// The assemblies that a line is inside, outermost first.
pub fn ancestors(path: Str) -> List<Str> {
  claim parent(path) == result.last()
  claim every i in 0..result.size { parent(result[i]) == result.get(i - 1) }

  var found = List<Str>(), inner = path
  while parent(inner) is some(assembly) {
    invariant inner == (found.last() else path)
    invariant every i in 0..found.size { parent(found.get(i - 1) else path) == found[i] }

    found.push(assembly)
    inner = assembly
  }

  found.reverse()
  found
}

// What `is_within` means, in terms of assemblies and not of text.
pub spec fn lies_within(path: Str, root: Str) -> Bool {
  decreases path.size

  path == root or (parent(path) is some(assembly) and lies_within(assembly, root))
}

// Whether `path` is `root`, or is inside it at any depth.
pub fn is_within(path: Str, root: Str) -> Bool {
  claim result == lies_within(path, root)

  proof within_by_text(path, root)
  (path.size == root.size or path.get(root.size) == '/') and path.starts_with(root)
}

// Each root that a line is within: itself, and then its assemblies.
pub fn roots_of(path: Str) -> List<Str> {
  claim every root: Text { result.has(root) == lies_within(path, root) }

  var roots: List<Str> = [path], inner = path
  while parent(inner) is some(assembly) {
    invariant roots.has(inner)
    invariant every root: Text {
      lies_within(path, root) == (roots.has(root) or lies_within(inner, root))
    }

    roots.push(assembly)
    inner = assembly
  }

  roots
}

proof fn within_by_text(path: Str, root: Str) {
  decreases path.size
  claim lies_within(path, root)
    == ((path.size == root.size or path.get(root.size) == '/') and path.starts_with(root))

  if parent(path) is some(assembly) { within_by_text(assembly, root) }
}

// A line that isn't listed is the same as one that no model has.
pub data Tree { lines: Map<Text, Line> = Map() }

const no_line = Line.empty()

pub fn Tree.line(self, path: Str) -> read Line { @lines.get(path) else no_line }

pub fn Tree.at(self, path: Str, model: ModelId) -> Item? { @line(path).at(model) }

pub fn Tree.set(edit self, path: Str, models: Models, item: Item?) {
  claim every other: Text {
    every model: ModelId {
      @at(other, model)
        == if other == path and models.has(model) { item } else { (old self).at(other, model) }
    }
  }

  claim @lists_all_of(old self)

  @lines.get_or_insert(path, Line.empty()).set(models, item)
}

// Just these lines, in just these models.
pub fn Tree.excerpt(self, paths: Set<Text>, models: Models) -> Tree {
  var kept = Tree {}
  for path in paths { kept.lines[path] = @line(path).only_in(models) }
  kept
}

// Whether each of `other`'s lines is listed here, even if no model has it any more.
pub spec fn Tree.lists_all_of(self, other: Tree) -> Bool {
  every path: Text { @lines.has(path) or not other.lines.has(path) }
}

// For each pair, gives the second model, which has no lines yet, all that the first has.
pub fn Tree.copy_between(edit self, pairs: [(ModelId, ModelId)]) {
  claim every path: Text {
    every model: ModelId {
      if not pairs.any(pair => pair.1 == model) { @at(path, model) == (old self).at(path, model) }
    }
  }

  claim if (old self).is_ready_to_copy(pairs) {
    every path: Text {
      every pair in pairs { @at(path, pair.1) == (old self).at(path, pair.0) }
    }
  }

  claim if (old self).is_ready_to_copy(pairs) and (old self).is_nested() { @is_nested() }

  claim @lists_all_of(old self)

  for _, edit held in @lines { held.copy_between(pairs) }
}

pub spec fn Tree.is_ready_to_copy(self, pairs: [(ModelId, ModelId)]) -> Bool {
  line.are_separate(pairs) and every path: Text {
    every pair in pairs { @at(path, pair.1) is none }
  }
}

// A line can only be at the top of the list, or in an assembly.
pub spec fn Tree.has_place_for(self, path: Str, model: ModelId) -> Bool {
  assembly = parent(path) else return true
  line.is_assembly(@at(assembly, model))
}

// Whether every line sits in an assembly that its model has.
pub spec fn Tree.is_nested(self) -> Bool {
  every path: Text {
    every model: ModelId { @at(path, model) is none or @has_place_for(path, model) }
  }
}

// Those of `models` that have a place for this line.
pub fn Tree.with_place_for(self, path: Str, models: Models) -> Models {
  claim every model: ModelId {
    result.has(model) == (models.has(model) and @has_place_for(path, model))
  }

  assembly = parent(path) else return models
  models.intersection(@line(assembly).assembly_models())
}

// The models that have any part to total.
pub fn Tree.with_parts(self) -> Models {
  claim every model: ModelId {
    result.has(model) == any path: Text { @at(path, model) is some(:part(_)) }
  }

  var found = Models.empty()
  paths = @lines.keys()
  for at, path in paths {
    invariant every model: ModelId {
      found.has(model) == any i in 0..at { @at(paths[i], model) is some(:part(_)) }
    }

    found = found.union(@line(path).part_models())
  }

  found
}
