# The API
README.md explains the terms that are used here. Each example needs only its
[set-up](README.md#set-up), on fresh data.

## Routes
Each role includes the ones above it. Someone who has just joined is a `visitor`, and sees nothing.

| Role | Route | What it does |
|-|-|-|
| anyone | `POST /join`, `POST /login` | Take a `name` and a `password`, and return a `token` |
| `visitor` | `POST /logout`, `POST /password` | End a session, or swap `old_password` for `new_password` |
| `buyer` | `GET /models` | Lists the models |
| | `GET /lines` | Lists the lines and their conditions, now or at `?revision=` |
| | `GET /models/:capacity/:voltage/:finish/parts` | Totals a model's parts, and says if they're `complete` |
| | `GET /models/:capacity/:voltage/:finish/export` | The same, but 409 while the model is in conflict |
| | `POST /replacements/preview` | Lists the models that a `replace` would affect, and saves nothing |
| | `GET /releases`, `GET /releases/:id` | Describe the releases, oldest first |
| | `POST /plans/totals` | Totals `builds`, with an optional `release` and `since`, and saves nothing |
| `engineer` | `POST /edits` | Takes `base`, `when`, `changes` and an optional `note` |
| | `GET /revisions/:id` | Shows who made a revision, and what they asked for |
| | `GET /conflicts`, `GET /conflicts/:id` | Describe the unsettled models, both sides of each dispute, and `missed` edits |
| `lead` | `POST /conflicts/:id/settlements` | Takes `base`, `when`, `keep`, and an optional `despite` and `note` |
| | `POST /models` | Adds every combination of the listed options |
| | `POST /releases` | Takes `base`, `when` and an optional `note` |
| | `POST /releases/:id/withdrawal` | Takes a release back, with an optional `note` |
| `admin` | `GET /members`, `PUT /members/:id/role` | List the members, and set one's `role` |

A long list has a `next`, to pass as `?from=`. Send an `Idempotency-Key` header to make an edit, a
settlement, a release or a withdrawal safe to retry.

## Models and conditions
Once the list has lines, new models start as copies. With `"like":{"finish":"white"}`, each copies
the white model of its own capacity and voltage. A model that's in a conflict can't be copied.

A condition, `when`, is a list of clauses, and covers the models that any of them does. A clause
lists the options that it allows for `capacity`, `voltage` and `finish`, and allows any for an axis
that it leaves out. So `[{}]` is every model.

## Edits
`base` is the `revision` that the author read. A line is named by its path, such as
`outdoor/fan/screws`. Changes are made in order, and each may have a `when` that narrows the edit's.
A new line covers only the models that have its assembly.

| `op` | Fields | |
|-|-|-|
| `add_assembly` | `line`, `quantity` | The quantity is whole |
| `add_part` | `line`, `part`, `quantity` | The quantity has up to six decimal places |
| `set_quantity` | `line`, `quantity` | |
| `replace` | `part`, `by`, optional `line` | Everywhere, or only at or inside `line` |
| `remove` | `line` | An assembly's contents go with it |

## Conflicts
An edit's reply describes the models that it `changed`, and those `in_conflict`. It's held for
those, so they get none of it yet. The conflict has the edit's revision as its id.

The lead settles any of its models at a time. `"keep":"current"` drops the held edit for them.
`"keep":"proposed"` merges it, with each disputed line or assembly as its author drafted it. For a
compromise, edit the models while they wait, and then keep `current`.

## Missed edits
Other edits don't reach the lines that wait in a held one. So every page of a conflict lists, as
`missed`, each other edit since the held one's `base`, whether merged, held or dropped, that covers
an unsettled model and does any of these:
- It adds, sets the quantity of or removes a line that keeping `proposed` would now add to that
  model, or any path inside one. Removing the very line that's in dispute doesn't count.
- It sets the quantity of a part or an assembly whose quantity keeping `proposed` would now change,
  unless that line is in dispute for that model.
- It replaces a part that keeping `proposed` would now put on a line that doesn't hold it, and has
  no `line`, or has that one or an assembly around it.

An edit that a model was waiting for at that `base`, and has been given since, counts for that model
too. It's listed by its own revision, and not by its settlement's.

Keeping `proposed` gets 409 `missed` unless `despite` lists all of those revisions for the models
being settled, as in `"despite":[5,6]`. Other numbers in it are ignored, and the settlement's
revision shows it. **Nothing is replayed,** so those models are then exported without the missed
changes. To carry them over with no wrong export in between, edit the models while they still wait,
and then keep `current`.

```sh
# Revision 4 adds a heater, and is held for the 12k models. Revision 5 gives each heater a cutout.
api /edits '{"base":2,"when":[{"capacity":["12k"]}],"changes":[
  {"op":"set_quantity","line":"fan","quantity":3}]}'
api /edits '{"base":2,"when":[{}],"changes":[
  {"op":"set_quantity","line":"fan","quantity":4},
  {"op":"add_assembly","line":"heater","quantity":1}]}'
api /edits '{"base":4,"when":[{}],"changes":[
  {"op":"add_part","line":"heater/cutout","part":"C1","quantity":1}]}'
api /conflicts/4                     # it has missed revision 5

# The lead makes the changes of both edits, and only then ends the wait.
api /edits '{"base":5,"when":[{"capacity":["12k"]}],"changes":[
  {"op":"set_quantity","line":"fan","quantity":4},
  {"op":"add_assembly","line":"heater","quantity":1},
  {"op":"add_part","line":"heater/cutout","part":"C1","quantity":1}]}'
api /models/12k/230V/white/export    # still refused
api /conflicts/4/settlements '{"base":6,"when":[{}],"keep":"current"}'
api /models/12k/230V/white/export    # has the cutout
```

## Late edits
An edit that's drafted while a model waits may arrive after the lead has kept `proposed` for it.
It's late if it would have been missed had it been saved just before that settlement. A late edit is
refused with 409 `stale`, and the reply's `field` names one such model. Read the list again, and
send it from the new revision. Any other refusal comes first.

## Releases
A release fixes its models' parts as they are now, and has its own number, from 1. It
makes no revision, and holds up no edit. It's refused with 422 `no_models` if it covers none, and
then with 409 if a model's lines differ from those at `base` (`stale`), or it's in a conflict
(`unsettled`), or has no parts (`empty`). The reply's `field` names one such model.

## Plans
`builds` lists models and their `units`. Each model's parts come from the latest release
that covers it, up to the plan's `release`, which by default is the latest that stands. An export
still gives the latest parts.

`edited` has the plan's models whose lines now differ from those used. `unsettled` has those that
are in a conflict now, and `withdrawn` has those whose source is now withdrawn. The plan is
`complete` only if both of those have no models. `differences` compares it with the same plan at
release `since`, so keep the `release` that you ordered from. A plan is refused with 422
`unknown_model`, then 422 `no_release`, and then 409 `unreleased` if a model has no release up to
`release` or `since`.

```sh
# Release 1 has every model. The 12k models then get M5 screws, and are released again.
api /releases '{"base":2,"when":[{}],"note":"spring"}'
api /edits '{"base":2,"when":[{"capacity":["12k"]}],"changes":[
  {"op":"replace","part":"M4","by":"M5"}]}'
BUILDS='[{"capacity":"9k","voltage":"230V","finish":"white","units":100},
  {"capacity":"12k","voltage":"230V","finish":"white","units":40}]'
api /plans/totals '{"builds":'"$BUILDS"'}'    # M4 1120, with 12k `edited`
api /releases '{"base":3,"when":[{"capacity":["12k"]}]}'
api /plans/totals '{"builds":'"$BUILDS"',"since":1}'
```
```json
{"release":2,"complete":true,
 "parts":[{"part":"M4","quantity":"800"},{"part":"M5","quantity":"320"}],
 "sources":[{"release":1,"models":{"count":1,"when":[{"capacity":["9k"],"voltage":["230V"]}]}},
  {"release":2,"models":{"count":1,"when":[{"capacity":["12k"],"voltage":["230V"]}]}}],
 "edited":{"count":0,"when":[]},"unsettled":{"count":0,"when":[]},"withdrawn":{"count":0,"when":[]},
 "differences":[{"part":"M4","before":"1120","after":"800","change":"-320"},
  {"part":"M5","before":"0","after":"320","change":"320"}]}
```

## Withdrawals
The lead can take back a release, even if its models have since been edited or are in a conflict.
It's still listed, and has `withdrawn`, with the withdrawal's `author`, `at` and `note`. Its models
fall back to their earlier releases, or are `unreleased` if they have none, until they're released
again. No line changes, so an export still has the slip. A withdrawal can't be undone, and a second
one gets 409 `withdrawn`.

**A plan that names its `release` never changes its parts,** so it passes over only the releases
that were withdrawn before that one was made. So does `since`. To order, leave `release` out, which
passes over them all. Naming the `release` in its reply gives those parts again.

So that the corrected parts have a number, withdrawing a release while a later one stands also makes
the next release, which covers no models. It has the withdrawal's `author`, `at` and `note`, and the
latest revision. It counts as made after the withdrawal, and withdrawing it gets 422 `no_models`.

```sh
# Release 2 goes out with 40 screws in each fan, where 4 was meant.
api /releases '{"base":2,"when":[{}]}'
api /edits '{"base":2,"when":[{}],"changes":[
  {"op":"set_quantity","line":"fan/screws","quantity":40}]}'
api /releases '{"base":3,"when":[{}]}'
api /releases/2/withdrawal '{"note":"screws slip"}'
BUILDS='[{"capacity":"9k","voltage":"230V","finish":"white","units":100}]'
api /plans/totals '{"builds":'"$BUILDS"'}'              # release 1 again: M4 800
api /plans/totals '{"builds":'"$BUILDS"',"release":2}'  # still M4 8000, but not `complete`
api /plans/totals '{"builds":'"$BUILDS"',"since":2}'    # M4 falls by 7200
```

## Admins
An admin can change the role of anyone who isn't one. An admin whom `ADMIN_NAME` added
can also change that of every appointed admin, and of every admin who was added earlier. Nobody can
change their own. So to end anyone's access, start the service with an `ADMIN_NAME` that no member
has, log in with it, and make them a `visitor`. Naming an existing member gives them nothing.

## Limits
### Sizes
- There may be 1,024 models and 20,000 lines, nested 32 deep. A line counts once for each different
  item that it holds.
- An edit has up to 1,000 changes, and a quantity is at most 1,000,000.
- A plan has up to 2,000 builds, each of up to 1,000,000 units. One model's builds may add up to
  more.
- An edit, a settlement, a preview, a release or a plan may take 1 MiB, and a `note` 2,000 bytes.
- A page of lines, conflicts, disputed lines or releases takes a `?limit=` of 1 to 200.
- Totals have no limit, and are sent as decimal text.

### Time and memory
- Edits are saved one at a time, and one that needs over 20 s of CPU or 256 MiB of memory is
  refused.
- On the largest list, a plan of every model from 50 releases, with `since`, takes about 2 s, or 6 s
  if every line changed between releases. One that needs over 1 GiB of memory gets 507.
- A late edit is tried against each conflict that was accepted after its `base`, which usually takes
  a few milliseconds. If the two edits both reach most of the largest list, it takes up to 0.5 s, so
  about 40 such conflicts get the edit refused for CPU. From the latest revision, it has none to
  try.
- History is kept forever, in memory. An edit keeps a copy of each line that it changes, which for
  one that differs in all 1,024 models is about 200 KB, and adds 6 ms to each start.

### Data from earlier versions
- A withdrawal that an earlier version of the service saved has no release of its own. If a later
  release stood then, and a plan reports that one's number, naming it gives the parts from before
  the withdrawal. Plans get a true number while any release that was made after the withdrawal
  stands.
- An admin whom a version without the rule under [Admins](#admins) added counts as appointed.
