// The range of models that are sold.
import json { Json }

pub const max_models = 1_024

// A model's position in the range. Models are only ever added, so it never changes.
pub type ModelId = Int where 0 <= it < max_models

const name_bytes = ascii_set_where(c => c is 'a'..='z' | 'A'..='Z' | '0'..='9' | '-' | '_' | '.')

// Names go in URLs and in lines' paths, so they have nothing that needs an escape.
pub fn is_name(text: Str) -> Bool {
  1 <= text.size <= 64 and text[0] != '.' and text.skip(0, name_bytes) == text.size
}

// One capacity, voltage or finish, such as "12k", "230V" or "white".
pub type Option = Text
  where is_name(it), "must be 1 to 64 letters, digits, '-', '_' or '.', and not begin with '.'"

pub type Options = List<Option> where 1 <= it.size <= 64, "must list 1 to 64 names"

pub data Model is Json { capacity: Option, voltage: Option, finish: Option }
