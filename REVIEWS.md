# Reviews

## 2027-01-07, of c97c12c
One bug, in the order of changes. I found no lost data, no panic, and no way to sign a regression as
an improvement.

### Bug: a much larger move is listed after a smaller one
Define the tests `a` and `b` in one function, both with the reference `1`, and approve the answer `1`
for both. Upload a run that answers `2` for `a` and `1000` for `b`, and get the `farther` group's
`changes`.

- **The right answer** has `b` first, with a `moved_at_digit` no greater than `a`'s. SPEC.md sorts
  answers "by how far they moved". README.md says that "a group lists its largest moves first", and
  that a smaller `moved_at_digit` is a larger move. Both began at the same number, and `b` moved
  farther by any measure: 999 against 1, or 99.9% of the larger number against 50%.
- **The program** lists `a` first, with `moved_at_digit` 1. It gives `b` 2, as if the first digit had
  held. So a reviewer who reads only the top of a large group can miss its worst answer.

The same happens in these cases:
- From `1`, the answers `10` and `1e50` also get digit 2, while `1001` gets digit 1.
- With `a` and `b` in functions of their own, `GET /runs/:run` lists `a`'s group first.
- In the last digits, around a power of ten. With the reference `1` and `0.999999999` accepted,
  `0.999999998` (moved `1e-9`, digit 9) comes before `1.000000002` (moved `3e-9`, digit 10).

### For the owner to decide
README.md or NOTES.md allows each of these, so they aren't bugs. I saw each one, and it could hurt.
1. **A waiver can be signed on a figure that's far too small.** With the reference `1.41` and a limit
   of 1 ulp at 10 digits, the answer `1.410000002` shows `ulps_off` `2e0`. Refine the reference to
   `1.4142135624`. The change still shows `2e0` and isn't stale, and the waiver gets 200. The
   `over_limit` list then shows `4.2135604e6`. The ticket asks for the old figures, but should the
   change also say that its reference has been refined?
2. **A run can look clean while it's worse than today's baseline.** Tests `u` and `v` have `1.41` and
   `1.73` accepted. Run A improves `u`, and run B improves `v` and still answers `1.41` for `u`.
   Approve A. B's only group is still `closer`, and is approved with no sign that its `u` is now a
   regression. Uploading B again shows that as `farther`. Should a run say when one of its
   `unchanged` tests has a new baseline?
3. **A rejected answer can be approved through a copy of its run.** Upload the same answers twice, as
   a retry with no `idempotency-key` may, and reject the first run's `farther`. The second's shows
   nothing of the rejection, and is approved with no comment. Should it point to the rejection?

NOTES.md also says that several refinements in a row "may end more than 1 from the first in its last
place". They can't, since each step leaves at least 1 in its own last place to spare, and the next
moves by less than that. The program is right, and the line can go.

### What I tried, on the built server
- 120 random histories of uploads, refinements, corrections, limits and approvals, with kills and
  restarts, against a model in exact fractions. Kinds, 20,000 statuses, 1,300 approvals and refusals,
  pages of one item and the `over_limit` lists all agreed.
- Odd numbers, error names, members' names, paths and cursors, and JSON with repeated or unknown keys.
- Strangers, a reused key, 16 uploads at once with one key, 16 approvals at once on one test, and a
  rig that's disabled during its upload.
- Refined groups of 20,000, with the longest numbers and the widest differences. Approving took up to
  1 s, and uploading up to 11 s.
- At 512 MB: 40 bodies of 32 MB at once during an approval, clients that hang up, a restart with
  memory full, and a kill during deletions. Reviews went on, and every run was whole or gone.
- A second server on the same data, which is refused. With the data file cut short, the store starts
  with what's left, and says only in its log that it dropped an incomplete line.
