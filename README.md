# Parts List Across Models

This HTTP service keeps one nested parts list for a range of air conditioners. Several engineers can
edit it at once, and their edits conflict only for the models where they really clash. Buyers get
exact totals of the parts, for one model or for a whole production plan.

[API.md](API.md) gives the routes, the rules of each, and the [limits](API.md#limits) on size, time
and memory. [NOTES.md](NOTES.md) lists the rules that must always hold, and some finer points.

## How it works
- A **model** is a capacity, a voltage and a finish, such as `12k/230V/white`. Each line of the list
  and each edit has a **condition**, which says which models it covers.
- Each edit is saved as a numbered **revision**. It names the one that its author read as its
  **base**, and is merged with whatever has been saved since, model by model.
- Where it clashes, the edit is **held**. Those models get none of it yet, and wait in a
  **conflict**, during which they can't be exported or released. The other models get it at once.
- The lead engineer **settles** the conflict. Keeping `current` drops the held edit, and keeping
  `proposed` accepts it.
- Other edits can't reach what waits in a held edit, so accepting it may pass them by. The lead has
  to name those [**missed** edits](API.md#missed-edits) to accept it. One that arrives after the
  settlement is [**late**](API.md#late-edits), and is refused, so that its author can send it again.
- An **export** gives one model's parts as they are now. A [**release**](API.md#releases) fixes some
  models' parts for buyers, and a [**plan**](API.md#plans) totals many units of released models. The
  lead can [**withdraw**](API.md#withdrawals) a release that was a mistake.

## Running it
Build it, and start it with the first admin's name and password:

    stet build
    ADMIN_NAME=root ADMIN_PASSWORD='a long password' DATA=$(mktemp -d) tmp/main

It listens on `HOST` and `PORT` (127.0.0.1:8080), and keeps its data in the folder `DATA` (data/).
The command above gives it a fresh folder each time, which is what the examples need.

### Set-up
In another shell, log in and make a small list. An admin can do all that the other roles can.

```sh
TOKEN=$(curl -s 127.0.0.1:8080/login --json '{"name":"root","password":"a long password"}' |
  sed 's/.*"token":"\([^"]*\)".*/\1/')
api() { curl -s -w '\n' -H "Authorization: Bearer $TOKEN" "127.0.0.1:8080$1" ${2:+--json} ${2:+"$2"}; }

# Revision 1 adds four models, and revision 2 gives each two fans with four screws.
api /models '{"capacity":["9k","12k"],"voltage":["115V","230V"],"finish":["white"]}'
api /edits '{"base":1,"when":[{}],"changes":[
  {"op":"add_assembly","line":"fan","quantity":2},
  {"op":"add_part","line":"fan/screws","part":"M4","quantity":4}]}'
```

### From two edits to an order
```sh
# Two edits start from revision 2. They conflict only for the 12k model at 115V.
api /edits '{"base":2,"when":[{"voltage":["115V"]}],"changes":[
  {"op":"set_quantity","line":"fan/screws","quantity":6}]}'
api /edits '{"base":2,"when":[{"capacity":["12k"]}],"changes":[
  {"op":"set_quantity","line":"fan/screws","quantity":8}]}'
api /models/12k/230V/white/export    # 16 screws
api /models/12k/115V/white/export    # refused

# The lead reads the conflict, and accepts the held edit.
api /conflicts/4
api /conflicts/4/settlements '{"base":4,"when":[{}],"keep":"proposed"}'
api /models/12k/115V/white/export    # 16 screws

# The lead releases every model. A buyer totals a plan, and asks what a replacement would affect.
api /releases '{"base":5,"when":[{}]}'
api /plans/totals '{"builds":[{"capacity":"9k","voltage":"230V","finish":"white","units":100},
  {"capacity":"12k","voltage":"115V","finish":"white","units":40}]}'    # 1440 screws
api /replacements/preview '{"part":"M4","by":"M5","when":[{"voltage":["230V"]}]}'    # 2 models
```

## Merges that can surprise an engineer
- **Correct a quantity with `set_quantity`,** since nothing else counts as setting one. Say that a
  held edit changes the gas from 0.85 to 85 by a slip. If you correct that by removing the line and
  adding it again, your edit isn't listed as missed, and accepting the held edit gives its models
  85.
- A replacement is one for one, so it merges with a new quantity. An amount that was worked out for
  one refrigerant can end up on another.
- An edit covers the lines that its author saw, and not those added at the same time. So a line
  that's added at the same time as a replacement keeps the old part.
- Two simultaneous moves of one line give it twice. A move also merges with its line's simultaneous
  removal, so the line survives in its new place.

## What's proved, and what's only tested
`stet prove` checks the proofs, which cover every input, and `stet test --scripts` runs the tests.
In short, merging, totaling, finding missed edits and keeping the past are proved. Refusing late
edits, who may do what, and reading requests and writing replies are only tested.

The numbers below are those of the rules in NOTES.md.

1. **An edit stays in its condition.** It's proved that a condition selects exactly the models that
   it covers, and is refused just when it has an unknown option. Each change does what its `op` says
   to the models that both the edit's condition and its own cover, and nothing to the others. A
   saved edit changes no model outside its condition, and puts none of those in conflict.

   It's only tested that an edit's changes are all made in order, and which of them are refused.
2. **Edits conflict only where they clash.** It's proved that a model conflicts exactly when some
   line can't satisfy both sides, or one side adds a line to an assembly that the other removes. So
   it's always a model that both affect. The sides are the edit's draft and the latest list, each
   compared with the list at the edit's base.

   Refusing an edit to models that are newer than its base is only tested.
3. **No edit is lost.** It's proved that each model in the condition gets all that either side
   changed, or is unchanged and stored as waiting. No other model is made to wait. A settlement ends
   the wait for just its models, and is never made for one whose parts differ from those at its
   base. Keeping `current` changes no parts. Keeping `proposed` gives those models all of the held
   edit, and other edits lose only what's in a disputed line or assembly. No line gets a part or a
   quantity that neither side has.

   It's only tested that a held edit is drafted again just as it was the first time, and that a
   valid edit or settlement is accepted.
4. **Totals are exact.** It's proved that each total is the sum, over the part's lines, of its
   quantity times those of the assemblies above it, and that no line drops out. A plan takes each
   model from the latest release, up to the plan's, that covers it and isn't passed over as
   withdrawn. Totaling fails just when a model has none. The plan's totals are the sums of the units
   times each model's totals, and no part is listed with 0.

   Putting the totals in the reply, in order and as text, is only tested.
5. **A conflict stops an export and a release.** It's proved that the model which is looked up has
   the options that were asked for. Its parts are called complete, and their export succeeds,
   exactly when it's in no conflict. A release has just its condition's models, each of which is in
   no conflict, has a part, and has the lines that it had at the release's base. Releasing changes
   no revision, line or conflict. A new model that's `like` another gets just the lines of an older
   one that isn't in conflict.

   It's only tested which model that is, that new models which need a `like` are refused without
   one, that a valid release is accepted, and which of its refusals comes first.
6. **Each change needs its role.** This isn't proved. Every write is checked for its author's role,
   and saves nothing if that fails. Who may read what is only tested.
7. **Lines keep their assemblies.** It's proved that, at every revision, each line is at the top of
   the list or in an assembly that its model has.
8. **The past never changes.** It's proved that saving a revision leaves the list at each earlier
   one as it was. The pages of `GET /lines` and `GET /revisions/:id` are only tested.
9. **Anyone's access can be ended.** It's proved that the rank which is worked out for a new
   `ADMIN_NAME` is above every role, and above each rank that it's compared with.

   It's only tested that it's compared with every member's, and who may change whose role.
10. **A missed edit is named or refused.** It's proved that the edits which are found are exactly
    the missed ones, in order, each with just the models that missed it. No route can store a
    settlement that keeps `proposed` unless its `despite` names them all for its models. One that
    does isn't refused as `missed`.

    It's only tested that an edit which arrives after the settlement is refused just when it would
    have been missed. So are showing missed edits on the page and in the refusal, and the order of
    refusals.
11. **A release never changes.** It's proved that plans with the same `builds` and `release` get the
    same total of every part, whatever is saved between them, even a withdrawal. Naming the release
    that a plan reported also gives the same totals, and leaves no model unreleased. That second
    part isn't proved of [some data from earlier versions](API.md#data-from-earlier-versions).

    It's only tested that the request's `release` and `since` are the ones used.
12. **A withdrawal takes back one release, for good.** It's proved that neither an edit nor a
    conflict stops a withdrawal, and that a release can't be withdrawn twice. A withdrawal changes
    no model, line, conflict or stored release, and adds an empty release just when a later one
    stands. Models that the withdrawn release doesn't cover keep their releases and their plans'
    totals. A plan never draws on a withdrawn release, unless its `release` or `since` was made
    before the withdrawal. A reply's default `release` is the latest that stands.

    Showing a release's `withdrawn`, 404 for an unknown release, retries, and the empty release's
    author, time and note are only tested.
13. **A plan from a withdrawn release isn't complete.** It's proved that a plan is `complete`
    exactly when none of its models is in a conflict, or is taken from a release that's now
    withdrawn. A complete one lists no withdrawn release in its `sources`.

### Proved for every route
No route, including any that's added later, can store data that breaks rule 7, 8 or 11. The
following are proved for every route too, and are also checked on every write:
- Lines change only in the models that the new revision covers.
- A model that an edit is held back from is stored as waiting and keeps its parts, and no other
  model is made to wait.
- A model leaves a conflict only by a settlement for it.
- Stored models, revisions, history, releases and withdrawals are never edited or removed.
- A release takes the next number and the latest revision, and has no model that's in conflict.
- A withdrawal is of a stored release, isn't backdated, and is never saved together with a revision.

### Other parts of a reply
It's proved which models a replacement would affect, and which lines of a conflict are in dispute,
for a given tree and set of models. Building a preview or a conflict's page from those, with its
`against`, is only tested. A condition in a reply covers exactly the models that it describes,
provided that no model is in the range twice, which is only tested. For a plan, it's proved which
models are in each source, and which are `edited`, `unsettled` or `withdrawn`. So is which parts
differ between two plans, and by how much. Passing `since` to that, and putting those in the reply,
are only tested.

### Where the proofs stop
They take the store's word for its tables. They say nothing of a request that panics, or runs out of
time or memory, though a change that does saves nothing. They know a model by its number, and it's
only tested that each number keeps its capacity, voltage and finish. It's also only tested that a
route passes its request to the proved code and sends back the answer, though an export is proved
never to send an incomplete list.

The proofs of rule 7, of copying a model and of whatever reads an earlier revision, as a plan does,
need the stored data to be consistent (`State.is_valid`). It's proved that a new store is, and that
every change keeps it so. That isn't checked as the server runs, so it's assumed of data that an
earlier version of the service saved.

### What the tests do
They compare the server with a plain list for each model, over random edits, fractions,
settlements, stale requests, previews, conflicts' pages, missed edits, new models, releases,
withdrawals and plans. They compare the search for late edits with saving each one just before its
settlement. They check who may change whose role, over random restarts and appointments. They also
race edits, settlements, releases and withdrawals, crash the server and fail its disk, break each
rule on the data on purpose, and run the built program on the largest list and the largest plan.
They limit the work of showing a conflict whose models all differ, or that has missed thousands of
changes, and of trying a late edit against many settlements.
