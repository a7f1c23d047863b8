// Writes the JSON of changes and requests, for the scripts in test/ and the tests in src/.
import json

// JSON that's interpolated is written with ' for ". This puts the " back.
pub fn requoted(text: Str) -> Text { text.replace("'", `"`) }

pub const all_models = `[{}]`

pub fn add_assembly(line: Str, quantity: any Shown) -> Text {
  requoted("\{'op':'add_assembly','line':'{line}','quantity':{quantity}}")
}

pub fn add_part(line: Str, part: Str, quantity: any Shown) -> Text {
  requoted("\{'op':'add_part','line':'{line}','part':'{part}','quantity':{quantity}}")
}

pub fn set_quantity(line: Str, quantity: any Shown) -> Text {
  requoted("\{'op':'set_quantity','line':'{line}','quantity':{quantity}}")
}

pub fn replace_part(part: Str, by: Str, line: Text? = none) -> Text {
  inside = line.map(path => ",'line':'{path}'") else ""
  requoted("\{'op':'replace','part':'{part}','by':'{by}'{inside}}")
}

pub fn remove_line(line: Str) -> Text { requoted("\{'op':'remove','line':'{line}'}") }

// Gives a change a condition of its own.
pub fn narrowed(change: Str, when: Str) -> Text {
  requoted("{change.trim_suffix("}")},'when':{when}}")
}

pub fn new_edit(base: Int, when: Str, changes: [Text]) -> Text {
  requoted("\{'base':{base},'when':{when},'changes':[{changes.join(",")}]}")
}

pub fn new_settlement(base: Int, when: Str, keep: Str, despite: List<Int>? = none) -> Text {
  named = despite.map(revisions => ",'despite':{json.encode(revisions)}") else ""
  requoted("\{'base':{base},'when':{when},'keep':'{keep}'{named}}")
}

pub fn new_release(base: Int, when: Str) -> Text { requoted("\{'base':{base},'when':{when}}") }
