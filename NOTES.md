# Notes

## Open questions
The brief leaves these open. Each says what the service does today.

- **Is a new part compatible with a new quantity?** Yes. If one engineer replaces a line's part
  while another changes only its quantity, the line gets both. If the new part needs its own
  quantity, set that in the same edit, and the two then conflict.
- **Does a replacement reach a line that's added at the same time?** No. It covers the lines that
  its author saw, and the two edits merge as if the replacement had come first.
- **Is an assembly shared between the places that use it?** No. The list is one tree, so an
  assembly that's used in two places is two sets of lines. A replacement can cover both.

## Rules that must always hold
1. An edit never changes the parts of a model outside its condition.
2. Simultaneous edits conflict only for the models that they both affect, and are merged for the
   rest.
3. Nobody's edit is lost or half applied: for each model it's merged whole, or it waits whole for
   the lead engineer.
4. Quantities multiply exactly through nested assemblies.
5. A model with an unsettled conflict can't be exported as complete, while unaffected models still
   can.
6. Only engineers edit the list, and only a lead engineer settles a conflict.
