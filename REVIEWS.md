# Reviews

## 2027-01-07, at 962a6a4 (withdrawals)
One bug was found, and there are two gaps for the owner to decide. All were seen on the built server.

The inputs below start from these models, all 230V and white: 9k, 12k and 18k (revision 1). Each has
`fan` ×2, `fan/screws` M4 ×4 and `gas` R32 ×0.85 (revision 2). "The plan" is 100 of 9k and 40 of 12k.

### Bug: after a withdrawal, `differences` compares with totals that the buyer was never given
**Input.**
1. Release 1 covers 9k and 12k. Revision 3 sets `gas` to 85, and release 2 covers all three models.
2. Release 3 covers only 18k. The lead then withdraws release 2.
3. A buyer totals the plan, and gets `"release":3` and R32 119. They order that, and keep the 3, as
   README.md tells them to: "keep the `release` that you ordered from".
4. With nothing saved in between, they total the plan with `"since":3`, and with `"release":3`.
5. Revision 4 sets `gas` to 1.2, and release 4 covers all three. They total it with `"since":3`.

| Request | Right answer | What the program gave |
|-|-|-|
| Step 4, `"since":3` | No differences | R32 "11900", "119", "-11781" |
| Step 4, `"release":3` | R32 119 | R32 11900, from the withdrawn release 2, and `complete` |
| Step 5, `"since":3` | R32 "119", "168", "49" | R32 "11900", "168", "-11732" |

**Why.** The number in a plan's reply is all that a buyer has to ask what has changed since they
ordered, or to get that order's parts again. This buyer came after the withdrawal, and never saw the
slip. They're told to cut R32 by 11,732 when they need 49 more, and no reply warns of it. Two replies
with the same `builds` and `"release":3` also have different parts, against rule 11's purpose.

It can happen to any plan that's totaled between the withdrawal of an older release and the next
release. Its number then stays wrong for good. NOTES.md and README.md admit the `"release":3` row,
but don't say that `since` reports a change that never happened, or a rise as a fall.

### For the owner to decide
1. **A plan that names a withdrawn release gets the slip, with no warning.** After step 1, withdraw
   release 2. The plan with `"release":2` gets R32 11900, is `complete` and has nothing `edited`.
   Nothing in the reply says that its source is withdrawn. The ticket says that plans pass over a
   withdrawn release, and rule 11 says that they never change. It's the open question in NOTES.md.
   Should such a plan pass over it, be refused, or at least be marked?
2. **Accepting a held edit can silently drop a line that the lead accepted earlier.** For 12k alone:
   - Revision 3 sets `gas` to 0.9. Revision 4, from base 2, sets it to 0.8 and adds `fan/guard` G1 ×1.
     It's held, the lead keeps `proposed` (revision 5), and 12k exports G1 2.
   - Revision 6 removes `fan`. Revision 7, from base 4, sets `fan/screws` to 6, and is held.
   - Conflict 7's `missed` is empty, and its one dispute is against only revision 6. Keeping
     `proposed` needs no `despite`, and 12k then exports as complete, with its fans and no guard.

   NOTES.md allows it: "A settlement is never missed". But it's the harm that `missed` is there to
   stop. Should a settlement since the held edit's `base` be listed too?

These gaps, which the owner has already accepted, are as described: a replacement merges with a new
quantity, and passes over a line that's added at the same time; two moves of a line give it twice;
and a model with no lines exports as complete.

### What else was tried, and was right
- **Random use.** 20,000 steps of edits from old bases, settlements, releases, withdrawals and kills.
  Exports and 3,792 plans matched exact totals that were worked out separately from `GET /lines`, by
  README.md's rules.
- **Odd input.** Quantities at and past their limits, misspelled, repeated and null fields, odd
  numbers in paths, and withdrawals with an empty, chunked or malformed body. README.md's examples.
- **Access and repeats.** A stranger and each role below admin on 16 routes. A key that's sent again
  after a restart, for another release, and by a demoted lead. A new `ADMIN_NAME`, and one that's taken.
- **Callers at once.** Ten each of withdrawals, releases and edits, and then a kill. Just one
  withdrawal was made, and the releases and conflicts were all kept.
- **Stored data.** What the build before withdrawals wrote opens with nothing withdrawn. A journal
  that's cut short or damaged is refused at the start, as is a second server on the same folder.
- **The limits,** with 1,024 models and up to 20,000 lines. A plan of every model took under 2 s on
  the deepest list, on one with 9,900 assemblies, and from 1,024 releases. It took 21 s from 256
  releases that each changed every line, and never got 507. A conflict's page of about 200,000
  disputes took under 1 s, and was 59 MB.
