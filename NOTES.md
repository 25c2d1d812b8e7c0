# Notes

## Open questions
None.

## Rules that must always hold
1. Differences are exact. No digit is rounded away, however small it is beside the others.
2. An answer that moved farther from its reference never passes in a group of improvements.
3. Every answer that changed is in exactly one group, and a group's answers never change afterward.
4. An accepted answer changes only when a specialist signs a group that a developer has explained,
   and then it becomes the very answer that was reviewed.
5. Approval is refused if the baseline of any of the group's tests, or its function's limit, has
   changed since the comparison. Refining a reference doesn't change the baseline.
6. A group is approved whole or not at all, and a signature is never lost or altered.
7. Signing a group of improvements never leaves an accepted answer farther from its reference.
8. A run holds just the changed answers that were sent, and its counts and its groups' sizes are true.
9. A signature is on the very explanation that the specialist named, and a fair approval goes through.
10. Uploads alone never leave the service unable to review or delete a run.
11. A refused upload saves nothing, and no lack of memory loses or alters a signature or an accepted
    answer.
12. A run is deleted whole or not at all, even across a crash.
13. A new value that's over its function's limit, as that stands at the signing, enters the baseline
    only as a specialist signs `over_limit` or `farther_over_limit` with a comment.
14. A limit is judged exactly. An answer right on it is within it, and one past it by any amount is
    over.
15. A function with no limit has no group of those two kinds, and its approvals need no comment.
16. Only a specialist sets a limit, each change raises its version, and it's never removed.
17. The limit that a group was judged by never changes, and so neither do its kind and `ulps_off`.
18. A refinement alters no accepted answer, explanation or signature.
19. A group that went stale by a correction, a newly accepted answer or a changed limit stays stale,
    whatever refinements come before or after.
20. In a new run's group, of two moves against the same numeric reference, the larger is never listed
    second, unless their first 16 digits agree.
21. No waiver is signed while one of its answers is more than twice as far off as its change shows.

## Other rules
- The owner has decided these:
  - The specialist's signature is the approval, and there's no sign-off after it.
  - A regression may be accepted, but only by signing its own group, such as `farther`.
  - The baseline begins by review, so no import skips the signature.
  - `-0` against `0` is display only.
  - A reference is exact as it's written, and none is marked as rounded.
  - A run with a decision is kept for good. Nothing expires, and no rig has a quota.
  - A batch is limited to 32 MiB, even if its JSON's escapes put a full one over that.
  - A refinement may make a group stale, even for a tie that's now farther, or a `closer` answer
    that's now a tie.
  - A run is compared only once, so its `unchanged` tests aren't looked at again.
  - A rejection binds only its own group, so the same answer can be approved in another run.
  - A reference doesn't record who set it.
  - Errors stay out of the `over_limit` lists.
- A test's baseline has changed once it has a newly accepted answer or a corrected reference, even
  if it later changed back.
- A group that's stale only by what a refinement shows carries on if a further one puts that right.
- An answer that a refinement shows to be better than its group says is signed with that group, and
  a waiver still needs its comment.
- Each refinement is judged against the reference just before it.
- A refusal that blames a refinement names the first such test in the group's list. If the limit or
  any of the group's baselines has changed too, it gives that reason alone.
- A reference that an earlier version of the program lengthened counts as corrected.
- When a function's limit is set or changed, every change in its undecided groups shows `stale`,
  whether or not the new limit would judge it differently.
- A run that's uploaded just as a limit changes may be judged by the earlier one, and is then stale.
- A waiver's comment can't be blank. That gets 400, as any blank comment does, and one that's null
  or left out gets 422.
- A limit's `ulps` or `absolute` may be `-0`, which isn't below zero, but not null.
- Functions are listed in the order of their names' bytes, so capitals come first.
- Each group is decided by itself. Approving one doesn't wait for the others in its run.
- A rejection is final for that group and needs no explanation.
- A test is never removed, and its function and input never change. Give a new question a new id.
- A test's id and a function's name are 1 to 64 letters, digits or `_.-`, and don't begin with a
  dot. Their case matters. An input has up to 500 bytes, a firmware's name 200, and an explanation
  or a comment 10,000.
- A batch is refused whole if it has an unreadable answer, a test twice, or a result for an unknown
  test. A run may leave tests out, and they're counted as `untested`.
- An error's name is any text, even an empty one. Two errors are the same only if their texts are.
- A number with no earlier number to move from is sorted by its distance from the reference.
- Moves that agree in `moved_at_digit` and their first 16 digits are listed by test id, and groups
  that tie are listed by function. Changes with no size, such as errors, come last.
- A page of very long differences may have fewer items than its `limit`.
- A token lasts 30 days, and a member's 21st login ends the one that was used least recently. A
  password has at least 8 characters, and a forgotten one can't be reset.
- An `idempotency-key` lasts a day. A repeat gets the first reply, even if its run has been deleted
  or uploads have stopped. With memory quite full, a large one may get 507 instead.
- Whether an upload fits goes by how many results or tests it has, and by the memory in use, which
  varies by some 10 MB. So a small one may be saved after a large one was refused, and one that was
  refused may fit a moment later.
- A batch that adds no test is taken for longer than other uploads, but stops before reviews do,
  since longer references take room too. From then on batches are refused unread, so one that has a
  mistake gets 507 as well.
- Four uploads are worked on at once, and others wait their turn.
- A member's role never changes, and a disabled member stays disabled. Their explanations and
  signatures still stand. An admin can disable anyone but themselves.
- An admin chooses each member's first password, and can make a specialist's account, so the
  signatures are only as trustworthy as the admins.
