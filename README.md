# Parts List Across Models

An HTTP service for one parts tree that covers many air conditioner models. Each line and each edit
has a condition that says which models it covers. Simultaneous edits are merged model by model, and
the models where they clash wait for the lead engineer. Buyers fetch exact totals.

## Running it
Build it with `stet build`, and start it with the first admin's name and password:

    ADMIN_NAME=root ADMIN_PASSWORD='a long password' tmp/main

It listens on `HOST` and `PORT` (127.0.0.1:8080), and keeps its data in the folder `DATA` (data/).

```sh
TOKEN=$(curl -s 127.0.0.1:8080/login --json '{"name":"root","password":"a long password"}' |
  sed 's/.*"token":"\([^"]*\)".*/\1/')
api() { curl -s -w '\n' -H "Authorization: Bearer $TOKEN" "127.0.0.1:8080$1" ${2:+--json} ${2:+"$2"}; }

# Revision 1 adds four models, and revision 2 gives each two fans with four screws.
api /models '{"capacity":["9k","12k"],"voltage":["115V","230V"],"finish":["white"]}'
api /edits '{"base":1,"when":[{}],"changes":[
  {"op":"add_assembly","line":"fan","quantity":2},
  {"op":"add_part","line":"fan/screws","part":"M4","quantity":4}]}'

# Two edits start from revision 2. They conflict only for the 12k model at 115V.
api /edits '{"base":2,"when":[{"voltage":["115V"]}],"changes":[
  {"op":"set_quantity","line":"fan/screws","quantity":6}]}'
api /edits '{"base":2,"when":[{"capacity":["12k"]}],"changes":[
  {"op":"set_quantity","line":"fan/screws","quantity":8}]}'
api /models/12k/230V/white/export    # 16 screws
api /models/12k/115V/white/export    # refused

api /conflicts/4
api /conflicts/4/settlements '{"base":4,"when":[{}],"keep":"proposed"}'
api /models/12k/115V/white/export    # 16 screws
api /replacements/preview '{"part":"M4","by":"M5","when":[{"voltage":["230V"]}]}'
```

## Routes
Each role includes the ones above it. Someone who has just joined is a `visitor`, and sees nothing.

| Role | Route | What it does |
|-|-|-|
| anyone | `POST /join`, `POST /login` | Take a `name` and a `password`, and return a `token` |
| `visitor` | `POST /logout`, `POST /password` | End a session, or swap `old_password` for `new_password` |
| `buyer` | `GET /models` | Lists the models |
| | `GET /lines` | Lists the lines and their conditions, now or at `?revision=` |
| | `GET /models/:capacity/:voltage/:finish/parts` | Totals a model's parts, and says if they're `complete` |
| | `GET /models/:capacity/:voltage/:finish/export` | The same, but 409 while the model is in conflict |
| | `POST /replacements/preview` | Lists the models that a `replace` would affect, and saves nothing |
| `engineer` | `POST /edits` | Takes `base`, `when`, `changes` and an optional `note` |
| | `GET /revisions/:id` | Shows who made a revision, and what they asked for |
| | `GET /conflicts`, `GET /conflicts/:id` | Describe the unsettled models, and both sides of each dispute |
| `lead` | `POST /conflicts/:id/settlements` | Takes `base`, `when`, `keep` and an optional `note` |
| | `POST /models` | Adds every combination of the listed options |
| `admin` | `GET /members`, `PUT /members/:id/role` | List the members, and set one's `role` |

A long list has a `next`, to pass as `?from=`. Send an `Idempotency-Key`
header to make an edit or a settlement safe to retry.

**Conditions.** `when` is a list of clauses, and covers the models that any of them does. A clause
lists the options that it allows for `capacity`, `voltage` and `finish`, and allows any for an axis
that it leaves out. So `[{}]` is every model.

**Edits.** `base` is the `revision` that the author read. A line is named by its path, such as
`outdoor/fan/screws`. Changes are made in order, and each may have a `when` that narrows the edit's.
A new line covers only the models that have its assembly.

| `op` | Fields | |
|-|-|-|
| `add_assembly` | `line`, `quantity` | The quantity is whole |
| `add_part` | `line`, `part`, `quantity` | The quantity has up to six decimal places |
| `set_quantity` | `line`, `quantity` | |
| `replace` | `part`, `by`, optional `line` | Everywhere, or only at or inside `line` |
| `remove` | `line` | An assembly's contents go with it |

**Conflicts.** An edit's reply describes the models that it `changed`, and those `in_conflict`. Those
get none of the edit yet, and the conflict has the edit's revision as its id. The lead settles any of
its models at a time. `"keep":"current"` drops the held edit for them. `"keep":"proposed"` merges it,
with each disputed line or assembly as its author drafted it. For a compromise, edit the models
first, and then keep `current`.

**New models.** Once the list has lines, new models start as copies. With `"like":{"finish":"white"}`,
each copies the white model of its own capacity and voltage.

**Limits.** There may be 1,024 models and 20,000 lines, nested 32 deep, where a line counts once for
each different item that it holds. An edit has up to 1,000 changes and 1 MiB, and a quantity is at
most 1,000,000. Totals have no limit, and are sent as decimal text. Edits are saved one at a time,
and one that needs over 20 s of CPU is refused.

## What's checked, and how
**Proved,** for any three versions of the list (the edit's base, its draft and the latest):
- A merge changes nothing in a model that's outside the edit's set of models, or in conflict. Every
  other model gets all that either side changed.
- A model conflicts exactly when some line can't satisfy both sides, or one side adds a line to an
  assembly that the other removes. So it's always a model that both affect.
- Accepting a held edit changes only the models that are being settled.

**Also proved:**
- Each total is the exact sum, over the part's lines, of its quantity times those of the assemblies
  above it. Writing the total as text is only tested.
- A model's parts are called complete, and their export succeeds, exactly when no stored conflict has
  that model. Finding the model by name, and storing an edit's conflict, are only tested.

**Checked on every write,** which saves nothing if it fails: lines change only in the models that the
new revision covers, a model leaves a conflict only by a settlement for it, past revisions never
change, and the author has the role for it.

**Only tested:** turning a condition into models and back, reading a line's assembly from its path,
drafting an edit's changes, saving and rebuilding revisions, what a conflict shows, what a
settlement gives its models, previews, copying models, and who may read what. The tests compare the
server with a plain list for each model, race edits and settlements, crash it and fail its disk, and
run the built program on the largest list.
