// Why `total_builds` is right, though it adds up by line, variant and model, and not by build.
part of totals

spec fn units_of(builds: [Build], model: ModelId) -> Int {
  builds.sum(build => if build.model == model { build.units } else { 0 })
}

spec fn count_in(item: Item?) -> Int {
  if item is some(:assembly(held)) { held.quantity } else { 0 }
}

spec fn copies_of(within: Tree, assembly: Text?, model: ModelId) -> Int {
  path = assembly else return 1
  multiplier(within, path, model) * count_in(within.at(path, model))
}

// Whether each assembly's count is the builds' units, times how many of it one unit has.
spec fn is_right(counted: Counted, within: Tree) -> Bool {
  counted.has(none)
    and every assembly, counts in counted { is_count(counts, counted[none], within, assembly) }
}

spec fn is_count(counts: Counts, units: Counts, within: Tree, assembly: Text?) -> Bool {
  every model: ModelId {
    counts[model].value() == units[model].value() * copies_of(within, assembly, model)
  }
}

spec fn count_of(counts: Counts, among: Models) -> Int {
  models.every_id().sum(model => if among.has(model) { counts[model].value() } else { 0 })
}

spec fn quantity_in(item: Item?, part: Str) -> Int {
  if item is some(:part(held)) and held.part == part { held.quantity.units } else { 0 }
}

// The millionths of `part` that a line calls for, given the counts of its assembly.
spec fn in_line(line: Line, counts: Counts, part: Str) -> Int {
  models.every_id().sum(model => counts[model].value() * quantity_in(line.at(model), part))
}

spec fn in_variant(variant: Variant, counts: Counts, part: Str) -> Int {
  quantity_in(variant.item, part) * count_of(counts, variant.models)
}

spec fn in_cell(variant: Variant, model: ModelId, counts: Counts, part: Str) -> Int {
  if variant.models.has(model) {
    counts[model].value() * quantity_in(variant.item, part)
  } else {
    0
  }
}

// Each model is in at most one variant, so adding up the variants counts it once.
proof fn line_by_variants(line: Line, counts: Counts, part: Str) {
  claim line.variants.sum(variant => in_variant(variant, counts, part))
    == in_line(line, counts, part)

  spec all = models.every_id()
  prove every variant in line.variants {
    in_variant(variant, counts, part) == all.sum(model => in_cell(variant, model, counts, part))
  } by {
    sum_scaled(
      all,
      quantity_in(variant.item, part),
      model => if variant.models.has(model) { counts[model].value() } else { 0 },
      model => in_cell(variant, model, counts, part),
    )
  }

  prove every model in all {
    counts[model].value() * quantity_in(line.at(model), part)
      == line.variants.sum(variant => in_cell(variant, model, counts, part))
  } by {
    if line.variants.first_where(variant => variant.models.has(model)) is some(found) {
      sums.one_term(
        line.variants,
        found,
        in_cell(found, model, counts, part),
        variant => in_cell(variant, model, counts, part),
      )
    }
  }

  sum_by_rows_or_columns(
    line.variants,
    all,
    (variant, model) => in_cell(variant, model, counts, part),
    variant => in_variant(variant, counts, part),
    model => counts[model].value() * quantity_in(line.at(model), part),
  )
}

spec fn needed_by_all(within: Tree, path: Str, builds: [Build], part: Str) -> Int {
  builds.sum(build => build.units * needed_by(within, path, build.model, part))
}

// Adding up a line model by model gives the same as adding it up build by build.
proof fn line_by_builds(
  within: Tree,
  path: Str,
  line: Line,
  counts: Counts,
  builds: [Build],
  part: Str,
) {
  require every model: ModelId { line.at(model) == within.at(path, model) }
  require every model: ModelId {
    counts[model].value() == units_of(builds, model) * multiplier(within, path, model)
  }

  claim in_line(line, counts, part) == needed_by_all(within, path, builds, part)

  spec all = models.every_id()
  prove every model in all {
    counts[model].value() * quantity_in(line.at(model), part)
      == builds.sum(build => if build.model == model {
        build.units * needed_by(within, path, model, part)
      } else {
        0
      })
  } by {
    sum_scaled(
      builds,
      needed_by(within, path, model, part),
      build => if build.model == model { build.units } else { 0 },
      build => if build.model == model {
        build.units * needed_by(within, path, model, part)
      } else {
        0
      },
    )
  }

  prove every build in builds {
    build.units * needed_by(within, path, build.model, part)
      == all.sum(model => if build.model == model {
        build.units * needed_by(within, path, model, part)
      } else {
        0
      })
  } by {
    sums.one_term(
      all,
      build.model,
      build.units * needed_by(within, path, build.model, part),
      model => if build.model == model {
        build.units * needed_by(within, path, model, part)
      } else {
        0
      },
    )
  }

  sum_by_rows_or_columns(
    all,
    builds,
    (model, build) => if build.model == model {
      build.units * needed_by(within, path, model, part)
    } else {
      0
    },
    model => counts[model].value() * quantity_in(line.at(model), part),
    build => build.units * needed_by(within, path, build.model, part),
  )
}

// Adding up line by line gives the same as adding up build by build.
proof fn list_by_builds(within: Tree, builds: [Build], part: Str) {
  claim within.lines.entry_list().sum(entry => needed_by_all(within, entry.key, builds, part))
    == builds.sum(build => build.units * total_of(within, build.model, part))

  spec entries = within.lines.entry_list()

  sum_by_rows_or_columns(
    entries,
    builds,
    (entry, build) => build.units * needed_by(within, entry.key, build.model, part),
    entry => needed_by_all(within, entry.key, builds, part),
    build => build.units * total_of(within, build.model, part),
  )
}
