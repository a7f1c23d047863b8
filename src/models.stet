// Sets of models. Every condition is turned into one of these, so intersecting two conditions
// takes a few machine words, however they were written.
import server/store

pub const max_models = 1_024
const word_count = max_models / 64

// A model's position in the range. Models are only ever added, so it never changes.
pub type ModelId = Int where 0 <= it < max_models

pub spec fn every_id() -> [ModelId] {
  opaque

  claim is_rising(result) and every id: ModelId { result.has(id) }

  ids_below(max_models)
}

spec fn ids_below(limit: Int) -> [ModelId] {
  claim if 0 <= limit <= max_models {
    result.size == limit and every i in 0..limit { result[i] == i }
  }

  if 0 < limit <= max_models { ids_below(limit - 1) + [ModelId(limit - 1)] } else { [] }
}

pub type Models { words: [u64; word_count] = [0; word_count] }
pub Models is store.Row

pub fn Models.empty() -> Models {
  claim every id: ModelId { not result.has(id) }

  Models {}
}

pub fn Models.of(ids: [ModelId]) -> Models {
  claim every id: ModelId { result.has(id) == ids.has(id) }

  var set = Models {}
  for id in ids { set.add(id) }
  set
}

pub fn Models.has(self, id: ModelId) -> Bool { (@words[id / 64] >> (id % 64)) & 1 == 1 }

pub fn Models.add(edit self, id: ModelId) {
  claim every other: ModelId { @has(other) == (other == id or (old self).has(other)) }

  @words[id / 64] |= u64(1) << (id % 64)
}

pub fn Models.is_empty(self) -> Bool {
  claim result == every id: ModelId { not @has(id) }

  @words.all(word => word == 0)
}

pub fn Models.union(self, other: Models) -> Models {
  claim every id: ModelId { result.has(id) == (@has(id) or other.has(id)) }

  var set = Models {}
  for i in 0..word_count { set.words[i] = @words[i] | other.words[i] }
  set
}

pub fn Models.intersection(self, other: Models) -> Models {
  claim every id: ModelId { result.has(id) == (@has(id) and other.has(id)) }

  var set = Models {}
  for i in 0..word_count { set.words[i] = @words[i] & other.words[i] }
  set
}

pub fn Models.without(self, other: Models) -> Models {
  claim every id: ModelId { result.has(id) == (@has(id) and not other.has(id)) }

  var set = Models {}
  for i in 0..word_count { set.words[i] = @words[i] & ~other.words[i] }
  set
}

pub fn Models.overlaps(self, other: Models) -> Bool {
  claim result == any id: ModelId { @has(id) and other.has(id) }

  not @intersection(other).is_empty()
}

pub fn Models.is_within(self, other: Models) -> Bool {
  claim result == every id: ModelId { not @has(id) or other.has(id) }

  @without(other).is_empty()
}

pub fn Models.ids(self) -> List<ModelId> {
  claim every id: ModelId { result.has(id) == @has(id) }
  claim is_rising(result)

  var ids = List<ModelId>()
  for i, word in @words {
    invariant every id: ModelId { ids.has(id) == (@has(id) and id < i * 64) }
    invariant is_rising(ids)

    var rest = word
    spec var from = 0
    while rest != 0 {
      invariant 0 <= from <= 64
      invariant every bit in 0..64 { is_set(rest, bit) == (bit >= from and is_set(word, bit)) }
      invariant every id: ModelId { ids.has(id) == (@has(id) and id < i * 64 + from) }
      invariant is_rising(ids)

      lowest = take_lowest_bit(edit rest)
      ids.push(i * 64 + lowest)
      spec from = lowest + 1
    }
  }

  ids
}

// Whether a map of models by line lists this model under this line.
pub spec fn lists(by_line: Map<Text, Models>, path: Str, model: ModelId) -> Bool {
  by_line.get(path) is some(models) and models.has(model)
}

pub spec fn is_rising(ids: [ModelId]) -> Bool {
  every i in 0..ids.size {
    every j in 0..i { ids[j] < ids[i] }
  }
}

spec fn is_set(word: u64, bit: Int) -> Bool { 0 <= bit < 64 and (word >> bit) & 1 == 1 }

inline fn take_lowest_bit(edit word: u64) -> Int {
  require word != 0
  claim is_set(old word, result)
  claim every bit in 0..64 { bit >= result or not is_set(old word, bit) }
  claim every bit in 0..64 {
    is_set(word, bit) == (bit != result and is_set(old word, bit))
  }

  lowest = word.trailing_zeros()
  word &= word - 1
  lowest
}
