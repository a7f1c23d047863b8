# Notes

## Open questions
The brief leaves these open. Each says what the service does today.

- **Is a new part compatible with a new quantity?** Yes. If one engineer replaces a line's part
  while another changes only its quantity, the line gets both. They conflict only if both change the
  part, or both change the quantity, in different ways.
- **Does a replacement reach a line that's added at the same time?** No. An edit covers the lines
  that its author saw. The same goes for lines that are waiting in a held edit: if the lead later
  accepts that edit, they arrive as their author wrote them.
- **Is an assembly shared between the places that use it?** No. The list is one tree, so an
  assembly that's used in two places is two sets of lines. A replacement can cover both.
- **Can a model be withdrawn or renamed?** No. The range only grows.
- **What unit is a quantity in?** Whichever its part number is bought in. The service keeps no
  units, and no catalog of part numbers.

## Rules that must always hold
1. An edit never changes the parts of a model outside its condition.
2. Simultaneous edits conflict only for the models that they both affect, and are merged for the
   rest.
3. Nobody's edit is lost or half applied: for each model it's merged whole, or it waits whole for
   the lead engineer.
4. Quantities multiply exactly through nested assemblies.
5. A model with an unsettled conflict can't be exported as complete, while unaffected models still
   can.
6. Only engineers edit the list, and only a lead engineer settles a conflict.
7. Every line is at the top of the list, or in an assembly that its model has.
8. The list at a past revision never changes.

## Other rules
- Setting what a line already held at the edit's base doesn't affect that model, so it neither
  conflicts with another edit nor undoes one.
- Removing an assembly is compatible with removing something inside it. It conflicts with adding or
  changing something inside it.
- Two engineers who add the same item under the same path get one line.
- A model in conflict can still be edited. Its conflict stays until the lead settles it, even if
  later edits leave nothing in dispute.
- A model that's in several conflicts waits for all of them.
- A settlement is refused with 409 `stale` if its models have changed since its `base`.
- An edit is refused with 409 `stale` if it covers a model that was added after its `base`.
- A model in conflict can't be copied to make a new one.
- A change is refused if it covers no model, or adds a line that one of its models already has. The
  whole edit is then refused, and the reply names the change.
- A condition that has an unknown axis or option, an empty list of options or a null is refused.
- Names and part numbers are case-sensitive. A name is up to 64 letters, digits, `-`, `_` or `.`,
  and doesn't begin with `.`. A part number is up to 64 ASCII characters, with no spaces.
- Totals list parts, and not assemblies. A model that has no lines exports an empty list.
- Accounts are never deleted, since revisions name their authors. To take away someone's access,
  make them a `visitor`. An admin can't change an admin's role.
