# Reviews

## 2027-01-07, at 962a6a4 (withdrawals)
One bug was found, and there are two gaps for the owner to decide. All were seen on the built server.

The inputs below start from these models, all 230V and white: 9k, 12k and 18k (revision 1). Each has
`fan` ×2, `fan/screws` M4 ×4 and `gas` R32 ×0.85 (revision 2). "The plan" is 100 of 9k and 40 of 12k.

### Bug: after a withdrawal, `differences` compares with totals that the buyer was never given
**Input.**
1. Release 1 covers 9k and 12k. Revision 3 sets `gas` to 85, and release 2 covers all three models.
2. Release 3 covers only 18k. The lead then withdraws release 2.
3. A buyer totals the plan, and gets `"release":3` and R32 119. They order that, and keep the 3, as
   README.md tells them to: "keep the `release` that you ordered from".
4. With nothing saved in between, they total the plan with `"since":3`, and with `"release":3`.
5. Revision 4 sets `gas` to 1.2, and release 4 covers all three. They total it with `"since":3`.

| Request | Right answer | What the program gave |
|-|-|-|
| Step 4, `"since":3` | No differences | R32 "11900", "119", "-11781" |
| Step 4, `"release":3` | R32 119 | R32 11900, from the withdrawn release 2, and `complete` |
| Step 5, `"since":3` | R32 "119", "168", "49" | R32 "11900", "168", "-11732" |

**Why.** The number in a plan's reply is all that a buyer has to ask what has changed since they
ordered, or to get that order's parts again. This buyer came after the withdrawal, and never saw the
slip. They're told to cut R32 by 11,732 when they need 49 more, and no reply warns of it. Two replies
with the same `builds` and `"release":3` also have different parts, against rule 11's purpose.

It can happen to any plan that's totaled between the withdrawal of an older release and the next
release. Its number then stays wrong for good. NOTES.md and README.md admit the `"release":3` row,
but don't say that `since` reports a change that never happened, or a rise as a fall.

### For the owner to decide
1. **A plan that names a withdrawn release gets the slip, with no warning.** After step 1, withdraw
   release 2. The plan with `"release":2` gets R32 11900, is `complete` and has nothing `edited`.
   Nothing in the reply says that its source is withdrawn. The ticket says that plans pass over a
   withdrawn release, and rule 11 says that they never change. It's the open question in NOTES.md.
   Should such a plan pass over it, be refused, or at least be marked?
2. **Accepting a held edit can silently drop a line that the lead accepted earlier.** For 12k alone:
   - Revision 3 sets `gas` to 0.9. Revision 4, from base 2, sets it to 0.8 and adds `fan/guard` G1 ×1.
     It's held, the lead keeps `proposed` (revision 5), and 12k exports G1 2.
   - Revision 6 removes `fan`. Revision 7, from base 4, sets `fan/screws` to 6, and is held.
   - Conflict 7's `missed` is empty, and its one dispute is against only revision 6. Keeping
     `proposed` needs no `despite`, and 12k then exports as complete, with its fans and no guard.

   NOTES.md allows it: "A settlement is never missed". But it's the harm that `missed` is there to
   stop. Should a settlement since the held edit's `base` be listed too?

These gaps, which the owner has already accepted, are as described: a replacement merges with a new
quantity, and passes over a line that's added at the same time; two moves of a line give it twice;
and a model with no lines exports as complete.

### What else was tried, and was right
- **Random use.** 20,000 steps of edits from old bases, settlements, releases, withdrawals and kills.
  Exports and 3,792 plans matched exact totals that were worked out separately from `GET /lines`, by
  README.md's rules.
- **Odd input.** Quantities at and past their limits, misspelled, repeated and null fields, odd
  numbers in paths, and withdrawals with an empty, chunked or malformed body. README.md's examples.
- **Access and repeats.** A stranger and each role below admin on 16 routes. A key that's sent again
  after a restart, for another release, and by a demoted lead. A new `ADMIN_NAME`, and one that's taken.
- **Callers at once.** Ten each of withdrawals, releases and edits, and then a kill. Just one
  withdrawal was made, and the releases and conflicts were all kept.
- **Stored data.** What the build before withdrawals wrote opens with nothing withdrawn. A journal
  that's cut short or damaged is refused at the start, as is a second server on the same folder.
- **The limits,** with 1,024 models and up to 20,000 lines. A plan of every model took under 2 s on
  the deepest list, on one with 9,900 assemblies, and from 1,024 releases. It took 21 s from 256
  releases that each changed every line, and never got 507. A conflict's page of about 200,000
  disputes took under 1 s, and was 59 MB.

## 2027-01-07, at c588b43 (a second look: held edits, accounts, pages and old data)
No new bug was found. The code hasn't changed since the review above, so its bug and its two gaps are
still open. There are three more gaps for the owner, worst first. All were seen on the built server,
and start from the same revision 2.

### For the owner to decide
1. **Accepting a held edit brings back a quantity that was corrected while it waited.**
   - Revision 3, for 12k, sets `fan/screws` to 6. Revision 4, for all three and from base 2, sets it
     to 8, and sets `gas` to 85 by a slip. It's merged for 9k and 18k, and held for 12k.
   - Revision 5, for all three and from base 4, sets `gas` back to 0.85.
   - Conflict 4's `missed` is empty, and its one dispute is over `fan/screws`. Nothing on the page
     mentions revision 5. Keeping `proposed` needs no `despite`.
   - 12k then exports R32 85 as complete. Once it's released, the plan gets R32 3485 and no warning,
     where the engineers' last word gives 119.

   Only putting back the very same quantity goes unseen, and that's the usual way to correct a slip.
   Setting `gas` to 0.86 shows as a dispute, and undoing a replacement or an added line gets 409
   `missed`. An assembly's quantity goes unseen too. It follows the owner's definition of a missed
   edit, and NOTES.md's "Setting what a line already held". But it's the harm that `missed` is there to
   stop. Should an edit also be missed if it sets a quantity that keeping `proposed` would change?
2. **An edit that's saved just after a settlement passes the settled model by.** Revision 3 is as
   above. Revision 4, from base 2, sets `fan/screws` to 8 and adds `heater`, and is held for 12k. The
   lead keeps `proposed` (revision 5). Revision 6, for all three and from base 4, adds `heater/cutout`.
   Nothing is held, and 12k exports as complete with no cutout. The only sign is that the reply's
   `changed` leaves out 12k. Saved before the settlement, the same edit would have stopped the lead as
   `missed`. "An edit covers the lines that its author saw" allows it. Should it be held or `stale`
   for a model that was waiting at its `base`, and has been given the held edit since?
3. **Moving a line undoes its simultaneous removal.** Revision 3 removes `fan/screws`. Revision 4,
   from base 2, removes it too, and adds `screws` M4 ×8. They merge, and 9k exports M4 8 as complete.
   NOTES.md allows it, but README.md warns only of two moves. Is this accepted along with those?

### What else was tried, and was right
- **Merges.** 50,000 random steps against a separate model of README.md's and NOTES.md's rules, with
  names that begin alike (`a`, `a-`, `a.b`). It checked refusals, who is held, each page's disputes,
  `against` and `missed`, partial settlements, copied models, previews and the list at past revisions.
- **Accounts.** Odd names, and those that differ only in case or in how an accent is written. A new
  password ends the other sessions, and a restart doesn't put `ADMIN_PASSWORD` back. A stranger can
  join as `rооt` with Cyrillic letters, and looks like `root` in `GET /members`, but is only a visitor.
- **Pages.** 547 members, 450 conflicts, 450 releases, and 15,000 lines before and after nearly all
  were removed. Names of 64 characters, paths of 512 bytes, and a retried reply of 239 KB.
- **Old data,** from the builds at 6450d09, 48b79b1 and 72f98ec. Lines, revisions, an open conflict,
  sessions and an `Idempotency-Key` all carried over, and a new `ADMIN_NAME` outranked the old admin.
- **Callers at once.** Six opposed settlements and two copies of that model: one settlement was made,
  and the copy had its parts. With 19,620 lines and 40 callers, no total, edit or page failed.
- **The limits.** A conflict with 20,000 missed edits, and a list with 475,000 removed lines, each
  answered in under 1 s. The slowest was 1,000 new quantities for lines that differ in all 1,024
  models: 10 to 11 s each to save, read and settle. A held edit that would overfill the list can be read
  and dropped, and accepting it gets 409 or 413. With memory nearly full, a large edit got 503, and a
  withdrawal and a restart still worked.
