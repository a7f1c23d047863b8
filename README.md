# Parts List Across Models

An HTTP service for one parts tree that covers many air conditioner models. Each line and each edit
has a condition that says which models it covers. Simultaneous edits are merged model by model, and
the models where they clash wait for the lead engineer. Buyers fetch exact totals, for one model
as it is now, or for a production plan of models as the lead released them.

## Running it
Build it with `stet build`, and start it with the first admin's name and password:

    ADMIN_NAME=root ADMIN_PASSWORD='a long password' tmp/main

It listens on `HOST` and `PORT` (127.0.0.1:8080), and keeps its data in the folder `DATA` (data/).

```sh
TOKEN=$(curl -s 127.0.0.1:8080/login --json '{"name":"root","password":"a long password"}' |
  sed 's/.*"token":"\([^"]*\)".*/\1/')
api() { curl -s -w '\n' -H "Authorization: Bearer $TOKEN" "127.0.0.1:8080$1" ${2:+--json} ${2:+"$2"}; }

# Revision 1 adds four models, and revision 2 gives each two fans with four screws.
api /models '{"capacity":["9k","12k"],"voltage":["115V","230V"],"finish":["white"]}'
api /edits '{"base":1,"when":[{}],"changes":[
  {"op":"add_assembly","line":"fan","quantity":2},
  {"op":"add_part","line":"fan/screws","part":"M4","quantity":4}]}'

# Two edits start from revision 2. They conflict only for the 12k model at 115V.
api /edits '{"base":2,"when":[{"voltage":["115V"]}],"changes":[
  {"op":"set_quantity","line":"fan/screws","quantity":6}]}'
api /edits '{"base":2,"when":[{"capacity":["12k"]}],"changes":[
  {"op":"set_quantity","line":"fan/screws","quantity":8}]}'
api /models/12k/230V/white/export    # 16 screws
api /models/12k/115V/white/export    # refused

api /conflicts/4
api /conflicts/4/settlements '{"base":4,"when":[{}],"keep":"proposed"}'
api /models/12k/115V/white/export    # 16 screws
api /replacements/preview '{"part":"M4","by":"M5","when":[{"voltage":["230V"]}]}'
```

## Routes
Each role includes the ones above it. Someone who has just joined is a `visitor`, and sees nothing.

| Role | Route | What it does |
|-|-|-|
| anyone | `POST /join`, `POST /login` | Take a `name` and a `password`, and return a `token` |
| `visitor` | `POST /logout`, `POST /password` | End a session, or swap `old_password` for `new_password` |
| `buyer` | `GET /models` | Lists the models |
| | `GET /lines` | Lists the lines and their conditions, now or at `?revision=` |
| | `GET /models/:capacity/:voltage/:finish/parts` | Totals a model's parts, and says if they're `complete` |
| | `GET /models/:capacity/:voltage/:finish/export` | The same, but 409 while the model is in conflict |
| | `POST /replacements/preview` | Lists the models that a `replace` would affect, and saves nothing |
| | `GET /releases`, `GET /releases/:id` | Describe the releases, oldest first |
| | `POST /plans/totals` | Totals `builds`, with an optional `release` and `since`, and saves nothing |
| `engineer` | `POST /edits` | Takes `base`, `when`, `changes` and an optional `note` |
| | `GET /revisions/:id` | Shows who made a revision, and what they asked for |
| | `GET /conflicts`, `GET /conflicts/:id` | Describe the unsettled models, both sides of each dispute, and `missed` edits |
| `lead` | `POST /conflicts/:id/settlements` | Takes `base`, `when`, `keep`, and an optional `despite` and `note` |
| | `POST /models` | Adds every combination of the listed options |
| | `POST /releases` | Takes `base`, `when` and an optional `note` |
| | `POST /releases/:id/withdrawal` | Takes a release back, with an optional `note` |
| `admin` | `GET /members`, `PUT /members/:id/role` | List the members, and set one's `role` |

A long list has a `next`, to pass as `?from=`. Send an `Idempotency-Key`
header to make an edit, a settlement, a release or a withdrawal safe to retry.

**Conditions.** `when` is a list of clauses, and covers the models that any of them does. A clause
lists the options that it allows for `capacity`, `voltage` and `finish`, and allows any for an axis
that it leaves out. So `[{}]` is every model.

**Edits.** `base` is the `revision` that the author read. A line is named by its path, such as
`outdoor/fan/screws`. Changes are made in order, and each may have a `when` that narrows the edit's.
A new line covers only the models that have its assembly.

| `op` | Fields | |
|-|-|-|
| `add_assembly` | `line`, `quantity` | The quantity is whole |
| `add_part` | `line`, `part`, `quantity` | The quantity has up to six decimal places |
| `set_quantity` | `line`, `quantity` | |
| `replace` | `part`, `by`, optional `line` | Everywhere, or only at or inside `line` |
| `remove` | `line` | An assembly's contents go with it |

**Conflicts.** An edit's reply describes the models that it `changed`, and those `in_conflict`. Those
get none of the edit yet, and the conflict has the edit's revision as its id. The lead settles any of
its models at a time. `"keep":"current"` drops the held edit for them. `"keep":"proposed"` merges it,
with each disputed line or assembly as its author drafted it. For a compromise, edit the models
first, and then keep `current`.

**Missed edits.** Other edits don't reach the lines that wait in a held one. So every page of a
conflict lists, as `missed`, each other edit since the held one's `base`, whether merged, held or
dropped, that covers an unsettled model and does any of these:
- It adds, sets the quantity of or removes a line that keeping `proposed` would now add to that
  model, or any path inside one. Removing the very line that's in dispute doesn't count.
- It sets the quantity of a part or an assembly whose quantity keeping `proposed` would now change,
  unless that line is in dispute for that model.
- It replaces a part that keeping `proposed` would now put on a line that doesn't hold it, and has
  no `line`, or has that one or an assembly around it.

An edit that a model was waiting for at that `base`, and has been given since, counts for that model
too. It's listed by its own revision, and not by its settlement's.

Keeping `proposed` gets 409 `missed` unless `despite` lists all of those revisions for the models
being settled, as in `"despite":[5,6]`. Other numbers in it are ignored, and the settlement's
revision shows it. **Nothing is replayed,** so those models are then exported without the missed
changes. To carry them over with no wrong export in between, edit the models while they still wait,
and then keep `current`. This goes on from the example above:

```sh
# Revision 7 adds a heater, and is held for the 12k models. Revision 8 gives each heater a cutout.
api /edits '{"base":5,"when":[{"capacity":["12k"]}],"changes":[
  {"op":"set_quantity","line":"fan","quantity":3}]}'
api /edits '{"base":5,"when":[{}],"changes":[
  {"op":"set_quantity","line":"fan","quantity":4},
  {"op":"add_assembly","line":"heater","quantity":1}]}'
api /edits '{"base":7,"when":[{}],"changes":[
  {"op":"add_part","line":"heater/cutout","part":"C1","quantity":1}]}'
api /conflicts/7                     # it has missed revision 8

# The lead makes the changes of both edits, and only then ends the wait.
api /edits '{"base":8,"when":[{"capacity":["12k"]}],"changes":[
  {"op":"set_quantity","line":"fan","quantity":4},
  {"op":"add_assembly","line":"heater","quantity":1},
  {"op":"add_part","line":"heater/cutout","part":"C1","quantity":1}]}'
api /models/12k/230V/white/export    # still refused
api /conflicts/7/settlements '{"base":9,"when":[{}],"keep":"current"}'
api /models/12k/230V/white/export    # has the cutout
```

**Late edits.** An edit that's drafted while a model waits may arrive after the lead has kept
`proposed` for it. If it would have been missed had it been saved just before that settlement, it's
refused with 409 `stale`, and the reply's `field` names one such model. Read the list again, and send
it from the new revision. Any other refusal comes first.

**Releases.** A release fixes its models' parts as they are now, and has its own number, from 1. It
makes no revision, and holds up no edit. It's refused with 422 `no_models` if it covers none, and
then with 409 if a model's lines differ from those at `base` (`stale`), or it's in a conflict
(`unsettled`), or has no parts (`empty`). The reply's `field` names one such model.

**Plans.** `builds` lists models and their `units`. Each model's parts come from the latest release
that covers it, up to the plan's `release`, which by default is the latest that stands. An export
still gives the latest parts. This goes on from the examples above:

```sh
# Release 1 has every model. The 12k models then get M5 screws, and are released again.
api /releases '{"base":10,"when":[{}],"note":"spring"}'
api /edits '{"base":10,"when":[{"capacity":["12k"]}],"changes":[
  {"op":"replace","part":"M4","by":"M5"}]}'
BUILDS='[{"capacity":"9k","voltage":"230V","finish":"white","units":100},
  {"capacity":"12k","voltage":"230V","finish":"white","units":40}]'
api /plans/totals '{"builds":'"$BUILDS"'}'    # C1 140 and M4 2880, with 12k `edited`
api /releases '{"base":11,"when":[{"capacity":["12k"]}]}'
api /plans/totals '{"builds":'"$BUILDS"',"since":1}'
```
```json
{"release":2,"complete":true,
 "parts":[{"part":"C1","quantity":"140"},{"part":"M4","quantity":"1600"},
  {"part":"M5","quantity":"1280"}],
 "sources":[{"release":1,"models":{"count":1,"when":[{"capacity":["9k"],"voltage":["230V"]}]}},
  {"release":2,"models":{"count":1,"when":[{"capacity":["12k"],"voltage":["230V"]}]}}],
 "edited":{"count":0,"when":[]},"unsettled":{"count":0,"when":[]},"withdrawn":{"count":0,"when":[]},
 "differences":[{"part":"M4","before":"2880","after":"1600","change":"-1280"},
  {"part":"M5","before":"0","after":"1280","change":"1280"}]}
```

`edited` has the plan's models whose lines now differ from those used. `unsettled` has those that
are in a conflict now, and `withdrawn` has those whose source is now withdrawn. The plan is `complete`
only if both of those have no models. `differences` compares it with the same plan at release `since`,
so keep the `release` that you ordered from. A plan is refused with 422 `unknown_model`, then 422
`no_release`, and then 409 `unreleased` if a model has no release up to `release` or `since`.

**Withdrawals.** The lead can take back a release, even if its models have since been edited or are in
a conflict. It's still listed, and has `withdrawn`, with the withdrawal's `author`, `at` and `note`.
Its models fall back to their earlier releases, or are `unreleased` if they have none, until they're
released again. No line changes, so an export still has the slip. A withdrawal can't be undone, and a
second one gets 409 `withdrawn`. This goes on from the examples above:

```sh
# Release 3 goes out with 40 screws in each fan, where 4 was meant.
api /edits '{"base":11,"when":[{}],"changes":[
  {"op":"set_quantity","line":"fan/screws","quantity":40}]}'
api /releases '{"base":12,"when":[{}]}'
api /releases/3/withdrawal '{"note":"screws slip"}'
api /plans/totals '{"builds":'"$BUILDS"'}'              # release 2 again: M4 1600 and M5 1280
api /plans/totals '{"builds":'"$BUILDS"',"release":3}'  # still M4 16000 and M5 6400, but not `complete`
api /plans/totals '{"builds":'"$BUILDS"',"since":3}'    # M4 falls by 14400, and M5 by 5120
```

**A plan that names its `release` never changes its parts,** so it passes over only the releases that
were withdrawn before that one was made. So does `since`. To order, leave `release` out, which passes
over them all. Naming the `release` in its reply gives those parts again.

So that the corrected parts have a number, withdrawing a release while a later one stands also makes
the next release, which covers no models. It has the withdrawal's `author`, `at` and `note`, and the
latest revision. It counts as made after the withdrawal, and withdrawing it gets 422 `no_models`.

**New models.** Once the list has lines, new models start as copies. With `"like":{"finish":"white"}`,
each copies the white model of its own capacity and voltage.

**Admins.** An admin can change the role of anyone who isn't one. An admin whom `ADMIN_NAME` added
can also change that of every appointed admin, and of every admin who was added earlier. Nobody can
change their own. So to end anyone's access, start the service with an `ADMIN_NAME` that no member
has, log in with it, and make them a `visitor`. Naming an existing member gives them nothing. An
admin whom a version without this rule added counts as appointed.

**Limits.** There may be 1,024 models and 20,000 lines, nested 32 deep, where a line counts once for
each different item that it holds. An edit has up to 1,000 changes, and a quantity is at most 1,000,000.
A plan has up to 2,000 builds, each of up to 1,000,000 units. An edit, a settlement, a preview, a
release or a plan may take 1 MiB. Totals have no limit, and are sent as decimal text. Edits are saved
one at a time, and one that needs over 20 s of CPU or 256 MiB of memory is refused.
- On the largest list, a plan of every model from 50 releases, with `since`, takes about 2 s, or 6 s
  if every line changed between releases. One that needs over 1 GiB of memory gets 507.
- A late edit is tried against each conflict that was accepted after its `base`, which usually takes
  a few milliseconds. If the two edits both reach most of the largest list, it takes up to 0.5 s, so
  about 40 such conflicts get the edit refused for CPU. From the latest revision, it has none to try.
- A replacement is one for one, so it merges with a new quantity. An amount that was worked out for
  one refrigerant can end up on another.
- Only `set_quantity` counts as setting a quantity, so correct a quantity that way. If a held edit's
  slip is corrected by removing the line and adding it again, the correction isn't `missed`.
- An edit covers the lines that its author saw, and not those added at the same time.
- Two simultaneous moves of one line give it twice. A move also merges with its line's simultaneous
  removal, so the line survives in its new place.
- A withdrawal that an earlier version of the service saved has no release of its own. If a later
  release stood then, and a plan reports that one's number, naming it gives the parts from before the
  withdrawal. Plans get a true number while any release that was made after the withdrawal stands.
- History stays in memory. An edit keeps a copy of each line that it changes, which for one that
  differs in all 1,024 models is about 200 KB, and adds 6 ms to each start.

## What's checked, and how
NOTES.md gives each rule in full, under the same number.

| Rule | Proved | Only tested |
|-|-|-|
| 1. An edit stays in its condition | A condition selects exactly the models that it covers, and is refused just when it has an unknown option. Each change does what its `op` says to the models that both the edit's condition and its own cover, and nothing to the others. A saved edit leaves the parts of every model outside its condition alone, and puts none of them in conflict. | Reading a request's JSON, that a draft makes all of its changes in order, and which changes are refused |
| 2. Edits conflict only where they clash | A model conflicts exactly when some line can't satisfy both sides, or one side adds a line to an assembly that the other removes. So it's always a model that both affect. The sides are the edit's draft and the latest list, each compared with the list as it was at the edit's `base`. | Refusing an edit to models that are newer than its `base` |
| 3. No edit is lost | What's stored is the merge. Each model in the condition gets all that either side changed, or is unchanged and stored as waiting. A settlement ends the wait for just its models, and is never made for one whose parts differ from those at its `base`. Keeping `current` changes no parts. Keeping `proposed` gives those models all of the held edit, and other edits lose only what's in a disputed line or assembly. A merge or a settlement never gives a line a part or a quantity that neither side has. | That a held edit is drafted again just as it was the first time, and that a valid edit or settlement is accepted |
| 4. Totals are exact | Each total of a tree is the exact sum, over the part's lines, of its quantity times those of the assemblies above it. Given rule 7, no line drops out of it. In a plan, a model's lines come from the latest release, up to the plan's, that covers it and isn't passed over as withdrawn. Totaling fails just when a model has none. Each of the plan's totals is the exact sum, over the builds, of the units times the model's total, and no part is listed with 0. | Putting the latest tree's totals, or a plan's, in the reply, in order and as text |
| 5. A conflict stops an export and a release | The model that's looked up has the options that were asked for. Its parts are called complete, and their export succeeds, exactly when no stored conflict has it. A new model that's `like` another gets just the lines of an older one that isn't in conflict. No route can store a release of a model in conflict. A release has just its condition's models. Each has a part, and the lines that it had at `base`. Releasing changes no revision, line or conflict. | Which model a new one copies, refusing new models that need a `like`, that a valid release is accepted, and which of its refusals comes first |
| 6. Who may change what | Nothing. Every write is checked for its author's role, and saves nothing if that fails. | Who may read what |
| 7. Lines keep their assemblies | At every revision, each line is at the top of the list or in an assembly that its model has. No route can store one that isn't. | |
| 8. The past never changes | Saving a revision leaves the list at each earlier one as it was. | The pages of `GET /lines` and `GET /revisions/:id` |
| 9. Anyone's access can be ended | The rank that's worked out for a new `ADMIN_NAME` is above every role, and above each rank that it's compared with. | That it's compared with every member's, and who may change whose role |
| 10. A missed edit is named or refused | The edits that are found are exactly the missed edits, as defined above, in order, each with just the models that missed it. No route can store a settlement that keeps `proposed` unless its `despite` has them all for its models. One that has them all isn't refused as `missed`. | That an edit which arrives after the settlement is refused just when it would have been missed. Showing missed edits on the page and in the refusal, and the order of refusals. |
| 11. A release never changes | No route changes a stored release, or the list at an earlier revision, or backdates a withdrawal. So plans that ask for the same `builds` and `release` get the same total of every part, whatever is saved between them, even a withdrawal. Naming the release that a plan reported gives the same total of every part, and leaves no model unreleased, whatever is saved in between. Every route keeps that true. It isn't proved of data that has a withdrawal from an earlier version, made while a later release stood (see Limits). | That the request's `release` and `since` are the ones used |
| 12. A withdrawal takes back one release, for good | No route can change or remove a withdrawal, or store one of an unknown release. Neither an edit nor a conflict stops a withdrawal, and a release can't be withdrawn twice. A plan never draws on a withdrawn release, unless its `release` or `since` was made before the withdrawal. A reply's default `release` is the latest that stands. Saving a withdrawal changes no model, line, conflict or stored release. It adds an empty release just when a later one stands. No route can store a withdrawal together with a revision, and lines and conflicts change only with a revision. Models that the withdrawn release doesn't cover keep their releases, and a plan of them gets the same total of every part, whether or not it names a release. | Showing a release's `withdrawn`, 404 for an unknown release, retries, and the empty release's author, time and note |
| 13. A withdrawn source is never complete | A plan's reply is `complete` exactly when none of its models is in a conflict, or is taken from a release that's now withdrawn. A complete one lists no withdrawn release in its `sources`. | |

**Proved for every route,** including any that's added later, and also checked on every write:
- Lines change only in the models that the new revision covers.
- A model that an edit is held back from is stored as waiting and keeps its parts, and no other
  model is made to wait.
- A model leaves a conflict only by a settlement for it.
- Stored models, revisions, history, releases and withdrawals are never edited or removed.
- A release takes the next number and the latest revision, and has no model that's in conflict.

**Also proved:** which models a replacement would affect, and which lines of a conflict are in
dispute, for a given tree and set of models. Building a preview or a conflict's page from those,
with its `against`, is only tested. A condition in a reply covers exactly the models that it
describes, provided that no model is in the range twice, which is only tested. For a plan, it's
proved which models are in each source, and which are `edited`, `unsettled` or `withdrawn`. So is which
parts differ between two plans, and by how much. Passing `since` to that, and putting those in the
reply, are only tested.

**Where the proofs stop.** They take the store's word for its tables. They say nothing of a request
that panics, or runs out of time or memory, though a change that does saves nothing. They know a
model by its number, and it's only tested that each number keeps its capacity, voltage and finish.
It's also only tested that a route passes its request to the proved code and sends back the answer,
though an export is proved never to send an incomplete list.

The proofs of rule 7, of copying a model and of whatever reads an earlier revision, as a plan does,
need the stored data to be consistent (`State.is_valid`). It's proved that a new store is, and that
every change keeps it so. That isn't checked as the server runs, so it's assumed of data that an
earlier version of the service saved.

**The tests** compare the server with a plain list for each model, over random edits, fractions,
settlements, stale requests, previews, conflicts' pages, missed edits, new models, releases,
withdrawals and plans. They compare the search for late edits with saving each one just before its
settlement. They check who may change whose role, over random restarts and appointments. They also
race edits, settlements, releases and withdrawals, crash the server and fail its disk, break each
rule on the data on purpose, and run the built program on the largest list and the largest plan.
They limit the work of showing a conflict whose models all differ, or that has missed thousands of
changes, and of trying a late edit against many settlements.
