# Notes

## Open questions
SPEC.md is a brief, so these were decided without the owner.
- **Is the specialist's signature the approval?** Yes. There's no third sign-off after it.
- **May a regression ever be accepted?** Yes, since it can be the price of a fix, but only by
  signing the group that's named for it, such as `farther`.
- **How does the baseline begin?** By review too. A test's first answer is a difference like any
  other, so there's no import that skips the signature.
- **Is `-0` a different answer from `0`?** It has the same value, so the change is display only.
- **Is a reference exact?** It's taken to be. One with too few digits can misjudge a last digit.

## Rules that must always hold
1. Differences are exact. No digit is rounded away, however small it is beside the others.
2. An answer that moved farther from its reference never passes in a group of improvements.
3. Every answer that changed is in exactly one group, and a group's answers never change afterward.
4. An accepted answer changes only when a specialist signs a group that a developer has explained,
   and then it becomes the very answer that was reviewed.
5. Approval is refused if the baseline of any of the group's tests has changed since the comparison.
6. A group is approved whole or not at all, and a signature is never lost or altered.

## Other rules
