# Reviews

## 2027-01-07, of c97c12c
One bug, in the order of changes. I found no lost data, no panic, and no way to sign a regression as
an improvement.

### Bug: a much larger move is listed after a smaller one
Define the tests `a` and `b` in one function, both with the reference `1`, and approve the answer `1`
for both. Upload a run that answers `2` for `a` and `1000` for `b`, and get the `farther` group's
`changes`.

- **The right answer** has `b` first, with a `moved_at_digit` no greater than `a`'s. SPEC.md sorts
  answers "by how far they moved". README.md says that "a group lists its largest moves first", and
  that a smaller `moved_at_digit` is a larger move. Both began at the same number, and `b` moved
  farther by any measure: 999 against 1, or 99.9% of the larger number against 50%.
- **The program** lists `a` first, with `moved_at_digit` 1. It gives `b` 2, as if the first digit had
  held. So a reviewer who reads only the top of a large group can miss its worst answer.

The same happens in these cases:
- From `1`, the answers `10` and `1e50` also get digit 2, while `1001` gets digit 1.
- With `a` and `b` in functions of their own, `GET /runs/:run` lists `a`'s group first.
- In the last digits, around a power of ten. With the reference `1` and `0.999999999` accepted,
  `0.999999998` (moved `1e-9`, digit 9) comes before `1.000000002` (moved `3e-9`, digit 10).

### For the owner to decide
README.md or NOTES.md allows each of these, so they aren't bugs. I saw each one, and it could hurt.
1. **A waiver can be signed on a figure that's far too small.** With the reference `1.41` and a limit
   of 1 ulp at 10 digits, the answer `1.410000002` shows `ulps_off` `2e0`. Refine the reference to
   `1.4142135624`. The change still shows `2e0` and isn't stale, and the waiver gets 200. The
   `over_limit` list then shows `4.2135604e6`. The ticket asks for the old figures, but should the
   change also say that its reference has been refined?
2. **A run can look clean while it's worse than today's baseline.** Tests `u` and `v` have `1.41` and
   `1.73` accepted. Run A improves `u`, and run B improves `v` and still answers `1.41` for `u`.
   Approve A. B's only group is still `closer`, and is approved with no sign that its `u` is now a
   regression. Uploading B again shows that as `farther`. Should a run say when one of its
   `unchanged` tests has a new baseline?
3. **A rejected answer can be approved through a copy of its run.** Upload the same answers twice, as
   a retry with no `idempotency-key` may, and reject the first run's `farther`. The second's shows
   nothing of the rejection, and is approved with no comment. Should it point to the rejection?

NOTES.md also says that several refinements in a row "may end more than 1 from the first in its last
place". They can't, since each step leaves at least 1 in its own last place to spare, and the next
moves by less than that. The program is right, and the line can go.

### What I tried, on the built server
- 120 random histories of uploads, refinements, corrections, limits and approvals, with kills and
  restarts, against a model in exact fractions. Kinds, 20,000 statuses, 1,300 approvals and refusals,
  pages of one item and the `over_limit` lists all agreed.
- Odd numbers, error names, members' names, paths and cursors, and JSON with repeated or unknown keys.
- Strangers, a reused key, 16 uploads at once with one key, 16 approvals at once on one test, and a
  rig that's disabled during its upload.
- Refined groups of 20,000, with the longest numbers and the widest differences. Approving took up to
  1 s, and uploading up to 11 s.
- At 512 MB: 40 bodies of 32 MB at once during an approval, clients that hang up, a restart with
  memory full, and a kill during deletions. Reviews went on, and every run was whole or gone.
- A second server on the same data, which is refused. With the data file cut short, the store starts
  with what's left, and says only in its log that it dropped an incomplete line.

## 2027-01-07, of 0fdcc08
A second look at the same code, where the review above didn't go. Its bug is still there. I found one
more in the order of changes, and no lost data or panic.

### Bug: at the same `moved_at_digit`, a far larger move can be listed second
Define the tests `a` and `b` in one function, both with the reference `1`, and approve the answer `1`
for both. Upload a run that answers `9` for `a` and `2000` for `b`, and get the `farther` group's
`changes`.

- **The right answer** has `b` first, since README.md says that "a group lists its largest moves
  first". Both began at the same number, and `b` moved 1,999 against 8, or 99.95% of the larger number
  against 89%. NOTES.md's line on ties doesn't apply, since the moves' first digits differ.
- **The program** lists `a` first. Unlike in the bug above, both have the same `moved_at_digit`, 1, so
  a fix that only mends that number may leave this.

The same happens in these cases, where the reference is again the accepted answer:
- From `9.9`, the answer `9.6` comes before `11`. Both have digit 2.
- From `0`, as for sin 180°, the answer `2e-15` comes before `1`, and `9e-99` before `1e50`. All have
  digit 1. So rounding noise can push an answer that's plainly wrong off the first page.
- With `a` and `b` in functions of their own, `GET /runs/:run` lists `a`'s group first in each case.

### For the owner to decide
README.md or NOTES.md allows each of these, so they aren't bugs. I saw each one, and it could hurt.
1. **A waiver's worst answer can be listed last.** With the reference `1` and a limit of 1 ulp at 10
   digits, `1.000000009` to `1.000000002` (2 ulps off) comes before `5.000000001` to `5` (4 billion
   off), since it moved more. The run and the group show no `ulps_off`, so only reading every page
   finds the worst. Should a group that needs a waiver show its largest `ulps_off`?
2. **A corrected reference leaves no name or time on the test.** With `1.414` accepted against
   `1.41421356`, correct the reference to `1.5`, sign `1.49` as `closer`, and put the reference back.
   The baseline is now far worse, and the run lists only an approved improvement. Only the change's
   `reference` shows why. The server's log has who called `POST /tests`, but not for which test.
   Should a reference show who set it and when, as a limit does?
3. **An empty `over_limit` list doesn't mean that the function's answers are good.** It's empty with
   `error:overflow` accepted against the reference `1.414`, and `5` against `error:domain`. Those never
   come up for review again while they stay the same. Should some list show them?

### What I tried, on the built server
- Ten random histories, each passed through real builds of 180eabb, 7c2ac9e, 6803f91 and this one.
  Every test, run, group and change read the same after each upgrade.
- Upgrading a full 512 MB server from 7c2ac9e and from 6803f91, filled with runs or with tests.
  Refining, signing and deleting still worked. Going back to 7c2ac9e with a limit saved is refused.
- An `idempotency-key` after a refusal, a new token, a new password and a restart, from another
  member, and on explaining, approving, deleting and adding a member.
- The 21st login, logging out, odd passwords, an admin disabling themselves by an escaped id, and
  `ADMIN_NAME` set to an existing specialist.
- Functions named like parts of a path, the longest explanations made of escapes or emoji, and
  chunked and compressed bodies.
- 800,000 tests in one function, with 16 `over_limit` lists at once during an approval (3 s in all).
  Paging through 10,000 runs while others were added and deleted.
- Five stalled 32 MiB uploads from a stranger or a reader, and from a reader with memory full. Reviews
  went on.
- Filling and deleting six times over at 512 MB, and 600 uploads and deletions at 1 GB, where 188 full
  runs fit. The room in memory came back. The data folder reached 2.3 GB with 38 runs kept, and was
  0.9 GB after a restart. README.md doesn't say how much disk to allow.
- SIGTERM around an approval, a file-size limit in place of a full disk, and a data folder that's
  reached through a link or replaced while in use. Nothing that was acknowledged was lost. With one
  bit flipped in the journal, the server refuses to start, and says why.
