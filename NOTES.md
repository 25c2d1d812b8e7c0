# Notes

## Rules that must always hold
1. Differences are exact, and so is the judging of a limit. No digit is rounded away, so an answer
   right on a limit is within it, and one past it by any amount is over.
2. An answer that's farther from its newest reference than the accepted one never passes in a group
   of improvements.
3. A run holds just the changed answers that were sent, each in exactly one group, and its counts and
   its groups' sizes are true.
4. A group's answers and the limit that it was judged by never change, and so neither do its kind
   and `ulps_off`.
5. An accepted answer changes only when a specialist signs a group that a developer has explained,
   and then it becomes the very answer that was reviewed.
6. A signature is on the very explanation that the specialist named, and a fair approval goes through.
7. A group can never be approved once one of its tests has had a correction or a newly accepted
   answer, or its function a new limit, since the comparison. Neither changing back nor a refinement
   undoes that.
8. A new value that's over its function's limit, as that stands at the signing, enters the baseline
   only as a specialist signs `over_limit` or `farther_over_limit` with a comment.
9. No waiver is signed while one of its answers is more than twice as far off as its change shows.
10. An upload, an approval and a deletion are each saved whole or not at all, even across a crash,
    and one that's refused saves nothing.
11. A signature is never lost or altered, and no lack of memory loses or alters an accepted answer.
12. Uploads alone never leave the service unable to review or delete a run.
13. Only a specialist sets a limit, each change raises its version, and it's never removed.
14. In a new run's group, of two moves against the same numeric reference, the larger is never listed
    second, unless their first 16 digits agree.

## Other rules

### Tests and uploads
- A test is never removed, and its function and input never change. Give a new question a new id.
- A reference doesn't record who set it.
- A test's id and a function's name are 1 to 64 letters, digits or `_.-`, and don't begin with a
  dot. Their case matters. An input has up to 500 bytes, a firmware's name 200, and an explanation
  or a comment 10,000. Of those, only an input may be blank.
- A batch is refused whole if it has an unreadable answer, a test twice, or a result for an unknown
  test. A run may leave tests out, and they're counted as `untested`.
- A batch's limit of 32 MiB holds even if its JSON's escapes put a full one over that.

### Kinds and order
- `-0` against `0` is display only.
- An error's name is any text, even an empty one. Two errors are the same only if their texts are.
- A number with no earlier number to move from is sorted by its distance from the reference.
- Moves that agree in `moved_at_digit` and their first 16 digits are listed by test id, and groups
  that tie are listed by function. Changes with no size, such as errors, come last.
- Ids and functions are listed in the order of their bytes, so capitals come first.
- A page of very long differences may have fewer items than its `limit`.

### Decisions
- Each group is decided by itself. Approving one doesn't wait for the others in its run, and there's
  no sign-off after the specialist's.
- A rejection is final, and needs no explanation. It binds only its own group, so the same answer
  can be approved in another run.
- A waiver's comment gets 400 if it's blank, as any comment does, and 422 if it's null or left out.

### Refinements and limits
- Each refinement is judged against the reference just before it.
- A group that's stale only by what a refinement shows carries on if a further one puts that right.
- An answer that a refinement shows to be better than its group says is signed with that group, and
  a waiver still needs its comment.
- A refusal that blames a refinement names the first such test in the group's list.
- When a function's limit is set or changed, every change in its undecided groups shows `stale`,
  whether or not the new limit would judge it differently.
- A run that's uploaded just as a limit changes may be judged by the earlier one, and is then stale.
- A limit's `ulps` or `absolute` may be `-0`, which isn't below zero, but not null.

### Retries and memory
- An `idempotency-key` lasts a day. A repeat gets the first reply, even if its run has been deleted
  or uploads have stopped. With memory quite full, a large one may get 507 instead.
- Whether an upload fits goes by how many results or tests it has, and by the memory in use, which
  varies by some 10 MB. So a small one may be saved after a large one was refused, and one that was
  refused may fit a moment later.
- A batch that adds no test is taken for longer than other uploads, but stops before reviews do,
  since longer references take room too. From then on batches are refused unread, so one that has a
  mistake gets 507 as well.
- No run expires, and no rig has a quota.
- Four uploads are worked on at once, and others wait their turn.

### Members
- A token lasts 30 days, and a member's 21st login ends the one that was used least recently. A
  password has at least 8 characters, and a forgotten one can't be reset.
- A member's role never changes, and a disabled member stays disabled. Their explanations and
  signatures still stand. An admin can disable anyone but themselves.
- An admin chooses each member's first password, and can make a specialist's account, so the
  signatures are only as trustworthy as the admins.
