# Notes

## Open questions
The brief leaves these open. Each says what the service does today.

- **Is a new part compatible with a new quantity?** Yes. If one engineer replaces a line's part
  while another changes only its quantity, the line gets both, so an amount that was worked out for
  one refrigerant can end up on another. They conflict only if both change the part, or both change
  the quantity, in different ways. The alternative is a conflict whenever both change a line.
- **Does a replacement reach a line that's added at the same time?** No. An edit covers the lines
  that its author saw, so the new line keeps the old part. The alternative is a conflict.
- **Should edits that reshape the same assembly conflict?** Only if a line clashes, since each
  side's result is compared with the base, path by path. So two engineers who move a line to
  different places get it twice, two who add the same assembly get the contents of both, and a line
  that's added to an assembly survives its being removed and built again. The alternative is a
  conflict whenever both sides add or remove lines in one assembly.
- **Is a model with no lines complete?** Yes, it exports an empty list. The alternative is a
  refusal.
- **How long is the history kept?** Forever, in memory. Each edit keeps a whole copy of every line
  that it changes, which for a line that differs in all 1,024 models is about 200 KB, and adds 6 ms
  to each start. The alternative is to keep the history on disk, or to drop the oldest.
- **Is an assembly shared between the places that use it?** No. The list is one tree, so an assembly
  that's used in two places is two sets of lines. A replacement can cover both.
- **Can a model be withdrawn or renamed?** No. The range only grows.
- **What unit is a quantity in?** Whichever its part number is bought in. The service keeps no
  units, and no catalog of part numbers.

## Rules that must always hold
1. An edit never changes the parts of a model outside its condition.
2. Simultaneous edits conflict only for the models that they both affect, and are merged for the
   rest.
3. Nobody's edit is lost or half applied: for each model it's merged whole, or it waits whole for
   the lead engineer.
4. Quantities multiply exactly through nested assemblies.
5. A model with an unsettled conflict can't be exported as complete, while unaffected models still
   can.
6. Only engineers edit the list, and only a lead engineer settles a conflict.
7. Every line is at the top of the list, or in an assembly that its model has.
8. The list at a past revision never changes.
9. Whoever starts the service can end any member's access, and no admin can outrank one whom
   `ADMIN_NAME` added later.
10. A held edit is never accepted for a model unless the lead has named every edit that it missed
    there.

## Other rules
- Setting what a line already held at the edit's base doesn't affect that model, so it neither
  conflicts with another edit nor undoes one.
- Removing an assembly is compatible with removing something inside it. It conflicts with adding or
  changing something inside it, unless the assembly has been added again.
- Two engineers who add the same item under the same path get one line.
- A model in conflict can still be edited. Its conflict stays until the lead settles it, even if
  later edits leave nothing in dispute.
- A model that's in several conflicts waits for all of them.
- A settlement is refused with 409 `stale` if its models have changed since its `base`.
- An edit doesn't reach the lines that wait in a held edit, and `proposed` restores a removed
  assembly as its author drafted it. The lead is told of those edits as `missed`.
- A change is missed for what it asks, even if it changed nothing or was undone later.
- An edit is refused with 409 `stale` if it covers a model that was added after its `base`.
- A model in conflict can't be copied to make a new one.
- A change is refused if it covers no model, or adds a line that one of its models already has. The
  whole edit is then refused, and the reply names the change.
- A condition that has an unknown axis or option, an empty list of options or a null is refused.
- Names and part numbers are case-sensitive. A name is up to 64 letters, digits, `-`, `_` or `.`,
  and doesn't begin with `.`. A part number is up to 64 ASCII characters, with no spaces.
- Totals list parts, and not assemblies.
- Accounts are never deleted, since revisions name their authors. To take away someone's access,
  make them a `visitor`.
- Giving `admin` to an admin changes nothing. One who loses the role and is given it again is an
  appointed admin, even if `ADMIN_NAME` first added them.
