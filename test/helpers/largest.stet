// The largest list that the limits allow: 1,024 models, and 20,000 lines nested 32 deep.
import web
import ./bodies { add_assembly, add_part, narrowed, remove_line, requoted, set_quantity }
import ./service { post, send_in_batches }

// The outermost assembly. Each of those inside it has the same name.
pub const outermost = "assembly-number"

// One of the lines in the innermost assembly.
pub fn line_at(i: Int) -> Text { "{outermost}/".repeat(31) + "{i}" }

// The clause that covers just one model.
pub fn clause_for(i: Int) -> Text {
  requoted("\{'capacity':['c{i / 64}'],'voltage':['v{i / 8 % 8}'],'finish':['f{i % 8}']}")
}

fn names(prefix: Str, count: Size) -> Text { List.filled_by(count, i => "'{prefix}{i}'").join(",") }

// Returns the revision that has 31 nested assemblies of 2 each, with 19,969 lines of 1.5 screws in
// the innermost.
pub fn fill(api: web.Client) -> Int {
  range = "\{'capacity':[{names("c", 16)}],'voltage':[{names("v", 8)}],'finish':[{names("f", 8)}]}"
  base = post(api, "/models", requoted(range)).revision
  assemblies = List.filled_by(31, i => add_assembly("{outermost}/".repeat(i) + outermost, 2))
  screws = List.filled_by(19_969, i => add_part(line_at(i), "M4", 1.5))
  send_in_batches(api, base, assemblies + screws)
}

// Gives each model its own count of the outermost assembly, after making room for that many lines.
pub fn vary_assembly(api: web.Client, base: Int) -> Int {
  removals = List.filled_by(1_024, i => remove_line(line_at(i)))
  counts = List.filled_by(1_024, i => narrowed(set_quantity(outermost, i + 1), "[{clause_for(i)}]"))
  send_in_batches(api, base, removals + counts)
}
