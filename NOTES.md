# Notes

## Rules that must always hold
1. An edit never changes the parts of a model outside its condition.
2. Simultaneous edits conflict only for the models that they both affect, and are merged for the
   rest.
3. Nobody's edit is lost or half applied: for each model it's merged whole, or it waits whole for
   the lead engineer.
4. Totals are exact. Quantities multiply through nested assemblies, and a plan's total is the sum of
   each model's released total times its units.
5. A model with an unsettled conflict can't be exported as complete or released, while unaffected
   models still can.
6. Only engineers edit the list. Only a lead engineer settles a conflict, adds or releases models,
   or withdraws a release.
7. Every line is at the top of the list, or in an assembly that its model has.
8. The list at a past revision never changes.
9. Whoever starts the service can end any member's access, and no admin can outrank one whom
   `ADMIN_NAME` added later.
10. No edit is missed in silence. A held edit is accepted for a model only if the lead has named
    every edit that it missed there. An edit that was drafted while the model waited, and comes too
    late to be named, is refused.
11. A release never changes: the same `builds` and `release` always get the same parts, whatever is
    saved later. The `release` that a plan reports stands for the parts that it reported, whenever
    it's later named as `release` or `since`.
12. A withdrawal takes back one release, and is never undone. It makes no revision, and changes no
    line, no conflict, and no plan's parts for a model that the release doesn't cover.
13. A plan that draws on a withdrawn release is never complete.

## Other rules
These are the ones that SPEC.md, README.md and its API.md don't give.

### Edits and merges
- A change is refused if it covers no model, or adds a line that one of its models already has. The
  whole edit is then refused, and the reply names the change.
- An edit is refused with 409 `stale` if it covers a model that was added after its `base`.
- Two edits that each give a line a new part or quantity conflict over it only if both change its
  part, or both its quantity, in different ways.
- Setting what a line already held at the edit's base doesn't affect that model, so it neither
  conflicts with another edit nor undoes one.
- Removing an assembly is compatible with removing something inside it. It conflicts with adding or
  changing something inside it, unless the assembly has been added again.
- Edits that reshape one assembly conflict only if a line clashes. Two engineers who add the same
  item under the same path get one line, and if it's an assembly, it has the contents of both.

### Conflicts, and missed and late edits
- A model waits until the lead has settled each conflict that it's in, even if later edits leave
  nothing in dispute.
- A settlement is refused with 409 `stale` if its models have changed since its `base`.
- A change is missed for what it asks, even if it changed nothing or was undone later. A settlement
  is never missed, though the edit that it accepted can be.
- Turning a line from a part into an assembly, or back, doesn't count as adding it. It counts as
  changing its quantity if the two numbers differ, and removing a line doesn't.
- To see if an edit is late, it's judged as if it had been merged or held just before the
  settlement. So one that would have made a dispute there isn't `stale`.

### Releases, plans and withdrawals
- A release's `stale` and a plan's `edited` compare lines, and not totals or revisions. So a change
  that was undone doesn't count, and one that leaves the totals the same does.
- A model that has only assemblies, or no lines, is `empty`, even if it was added after the
  release's `base`.
- A null `release` or `since` is the same as leaving it out. `since` may be later than `release`.
- A plan's `sources`, `edited`, `unsettled` and `withdrawn` don't depend on its `since`.
- A release that a withdrawal made stands like any other, so withdrawing an earlier one makes
  another.
- A withdrawal with no `note` may leave out its body.

### The list
- A condition that has an unknown axis or option, an empty list of options or a null is refused.
- Names and part numbers are case-sensitive. A name is up to 64 letters, digits, `-`, `_` or `.`,
  and doesn't begin with `.`. A part number is up to 64 ASCII characters, with no spaces.
- Totals list parts, and not assemblies. A model with no lines exports an empty, complete list.
- A quantity is in whichever unit its part is bought in. No units or catalog of parts are kept.
- An assembly that's used in two places is two sets of lines. A replacement can cover both.

### Accounts
- Accounts are never deleted, since revisions name their authors.
- Giving `admin` to an admin changes nothing. One who loses the role and is given it again is an
  appointed admin, even if `ADMIN_NAME` first added them.
