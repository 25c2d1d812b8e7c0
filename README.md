# Calculator Answer Change Review

A small change to a calculator's firmware can alter the last digit of thousands of answers. This HTTP
service sorts the changed answers by how far they moved, so that reviewers can approve whole groups
of them without hiding a regression.

Each *test* is a question for the calculator, such as the square root of 2. Its *reference* is the
right answer, which a numerical specialist gives to many more digits than the calculator shows. Its
*accepted answer* is the last answer that was approved for it, and together those are the *baseline*.

The test rig uploads a *run*, which is one firmware's answers as decimal text. The service takes the
answers that differ from the baseline, and groups them by function and by *kind*, such as closer to
the reference or farther from it. A developer explains each group, a specialist signs it, and its
answers enter the baseline. A group whose comparison is out of date is *stale*, and can't be signed.

A specialist can also give a function an accuracy *limit*, which is counted in ulps. An *ulp* is a
unit in the last place, so on a calculator of 10 digits it's 1 in the reference's tenth digit. A
*waiver* is a signature that accepts answers which are over the limit, with a comment that says why.

## Running a review

Build the server and start it:

    stet build
    ADMIN_NAME=root ADMIN_PASSWORD='a long password' tmp/main

It listens on `HOST` and `PORT` (127.0.0.1:8080), and saves in the folder `DATA` (data/). The two
`ADMIN_` settings add the first admin. Then run this in another bash shell, with curl and Python:

```sh
api=http://127.0.0.1:8080
field() { python3 -c "import json, sys; print(json.load(sys.stdin)['$1'])"; }
token() { curl -s $api/login --json '{"name": "'$1'", "password": "a long password"}' | field token; }
as() { curl -s -w '\n' -H "Authorization: Bearer $(token $1)" "$api$2" "${@:3}"; }

# The admin adds a member in each role, and the specialist adds a test.
for role in rig developer specialist; do
  as root /members --json '{"name": "'$role'", "password": "a long password", "role": "'$role'"}'
done

as specialist /tests --json '{"tests": [
  {"id": "sqrt-2", "function": "sqrt", "input": "2", "reference": "1.41421356237309504880"}]}'

# A test's first answer is reviewed like any other change.
run=$(as rig /runs --json '{"firmware": "2.0", "results": [{"test": "sqrt-2", "answer": "1.414213562"}]}' | field id)
group=/runs/$run/groups/sqrt/first_answer
as developer $group/explanation -X PUT --json '{"text": "The released firmware."}'
as specialist $group/approve --json '{"explanation_version": 1}'

# The next firmware changes the last digit.
run=$(as rig /runs --json '{"firmware": "2.1", "results": [{"test": "sqrt-2", "answer": "1.414213563"}]}' | field id)
as developer /runs/$run/groups/sqrt/farther/changes
```

The last reply lists this change:

```json
{"test":"sqrt-2","input":"2","accepted":"1.414213562","answer":"1.414213563",
 "reference":"1.41421356237309504880","moved":"1e-9","moved_at_digit":10,
 "was_off_by":"3.730950488e-10","is_off_by":"6.269049512e-10","ulps_off":null,"stale":false}
```

The answer moved in its tenth digit, and is farther from the reference than it was. So it's in the
group `farther`, which the specialist can reject, or sign once a developer has explained it.

**A run is compared only once,** as it's uploaded. An answer that was `unchanged` then may be worse
than one that has been accepted since. So if other runs have been approved in the meantime, upload
yours again before you ship it.

## Answers and kinds

An answer or a reference is a JSON string of up to 200 bytes: a number such as `-0.50` or `6.02E+23`,
with an exponent from -9999 to 9999, or else `error` or `error:NAME`.

| Kind | Trend | The new answer is |
|-|-|-|
| `newly_error` | regression | an error that the reference doesn't have, where there was none |
| `missing_error` | regression | a new number, where the reference is an error |
| `different_error` | regression | another error than before, and not the reference's |
| `farther_over_limit` | regression | over its function's limit, and otherwise `farther` |
| `over_limit` | regression | over it, and otherwise `closer`, `equally_far`, `first_answer` or `no_longer_error` |
| `farther` | regression | farther from the reference |
| `no_longer_error` | neutral | a number, where there was an error |
| `first_answer` | neutral | a number, for a test with no accepted answer |
| `equally_far` | neutral | as far from the reference, on its other side |
| `display_only` | neutral | the same value in another text |
| `expected_error` | improvement | the reference's own error |
| `closer` | improvement | closer to the reference |

A run lists its groups in that order, and those of one kind by their largest moves. A group lists its
largest moves first. Moves are ranked by `moved_at_digit`, where a smaller one is a larger move, and
then by the difference's first 16 digits.

`moved_at_digit` counts from the *reference's* first significant digit, as an ulp does. It's
1 if the difference begins in that place, 2 in the next one down, and 0 or less above it. So against
the reference `1`, a move of 0.03 has the digit 3, and one of 999 has -1. Where the reference is an
error, it counts from the accepted answer. A zero counts as if it were 1.

**A reference is exact as it's written,** and none is marked as rounded. A short one can so pass a
regression as an improvement: against the reference `0.333` for 1/3, going from `0.3333333333` to
`0.333` is `closer`. Give references well more digits than the calculator shows, such as twice as
many.

## Lengthening a reference

A new reference *refines* the one that it replaces if both are numbers, its last written digit is in
a smaller place, and the two differ by less than 1 in the old one's last place. Trailing zeros and
the exponent count: that place is 0.01 for `1.50` and for `141e-2`. Any other new text is a
*correction*, which makes the test's undecided groups `stale` for good.

- Either is sent by `POST /tests`, is counted as `updated`, and raises the test's `revision`.
  `GET /tests`, the `over_limit` lists and later runs use the new reference.
- Refinements don't change the baseline. Undecided groups keep their explanations, and can be signed
  with no new upload. Their changes still show the reference and distances that they were compared
  with.
- **But a group is `stale` while the new digits show an answer to be worse than the group says.** From
  `1.42` to `1.41` is `closer` to `1.41`, but farther from `1.4199`. The changes at fault show
  `stale`, approval gets 409 with `baseline_changed`, and the cure is to upload the run again. That
  happens if, by the newest reference, an answer is:
  - no longer strictly closer, in a `closer` group;
  - farther, in a group other than `farther` and `farther_over_limit`;
  - a new value that's over the limit, in a group other than `over_limit` and `farther_over_limit`; or
  - more than twice as far off as the `is_off_by` that its change shows, in one of those two.

## Accuracy limits

A specialist can hold a function to a limit, such as `{"digits": 10, "ulps": "1", "absolute": "1e-15"}`.
`digits` is from 1 to 100. The others are numbers that are written as answers are, and aren't below
zero. `absolute` is `"0"` if it's left out.

A test's *unit*, or ulp, is 1 in its reference's significant digit number `digits`. With 10 digits, that's
1e-9 for 1.5, and 1e-10 for 0.99. A number is *over the limit* if its distance from the reference is
more than `ulps` units, and also more than `absolute`. A reference of zero has no unit, so only
`absolute` counts there. Nothing is over the limit where the answer or the reference is an error.

- Each change shows `ulps_off`, its exact distance in units. It's null where there's no limit, no
  unit or an error.
- Approving `farther_over_limit` or `over_limit` waives the limit for just those answers, and needs a
  `comment` that says why. `display_only` needs none, since its value is already accepted.
- Those two kinds are listed by their moves too, so the answer that's farthest off may be on the last
  page. The group's own reply shows it as `worst`: the change that's farthest from the reference that
  it was compared with, just as the list shows it. Distances are ranked as moves are, with ties by
  test id. `worst` is null in other kinds.
- A limit shows its values as they were sent, a `version`, and `by`, `by_id` and `at`. It can be
  replaced, but not removed. Sending the values that it has, however they're written, changes nothing.
- A group shows the `limit` that it was judged by, or null, and keeps it for good. Setting or changing
  a limit makes that function's undecided groups `stale`, even if it's changed back, so upload the
  run again.
- An answer that never changes never comes up for review. So once you've set a limit, look at the
  function's `over_limit` list, which goes by today's limit and references, and ignores waivers.

## Routes

Log in for a token, and send it as `Authorization: Bearer TOKEN`. Each member has one role: `reader`,
`rig`, `developer`, `specialist` or `admin`. GROUP stands for `/runs/:run/groups/:function/:kind`.

| Route | Who | Body, or what it shows |
|-|-|-|
| `POST /tests` | specialist | `{tests: [{id, function, input, reference}]}` adds tests, or refines or corrects references |
| `GET /tests`, `GET /tests/:id` | members | the references and the baseline |
| `GET /functions` | members | each `function` that has tests, by name, and its `limit` or null |
| `PUT /functions/:function/limit` | specialist | `{digits, ulps, absolute}` |
| `GET /functions/:function/over_limit` | members | its `tests` whose accepted answer is over the limit, by id, with `ulps_off` |
| `POST /runs` | rig, developer | `{firmware, results: [{test, answer}]}` |
| `GET /runs` | members | the runs, newest first, with counts of `changed`, `unchanged` and `untested` |
| `GET /runs/:run` | members | its groups, each `unexplained`, `explained`, `stale`, `approved` or `rejected` |
| `GET GROUP` | members | its limit, `worst` answer, explanation and decision |
| `GET GROUP/changes` | members | its answers and their exact differences |
| `PUT GROUP/explanation` | developer | `{text}` |
| `POST GROUP/approve` | specialist | `{explanation_version}`, and a `comment`, which only a waiver needs |
| `POST GROUP/reject` | specialist | `{comment}` |
| `DELETE /runs/:run` | admin | only if none of its groups has been decided |
| `POST /members`, `GET /members` | admin | `{name, password, role}` |
| `POST /members/:id/disable` | admin | |
| `PUT /me/password` | members | `{password, new_password}` |
| `POST /logout` | members | |
| `POST /login` | anyone | `{name, password}` gives a `token`, and the member's `id`, `name` and `role` |
| `GET /healthz` | anyone | |

- A batch of tests or results has up to 20,000, in up to 32 MiB of JSON. Send a larger suite as
  several.
- Tests, functions, runs and changes come in pages. Pass `limit` (up to 200), and a page's `next` as
  `from`, until `next` is null.
- Names can look alike, so go by ids. An explanation and a decision have `by_id` beside `by`, and a
  run has `uploaded_by_id` beside `uploaded_by`. Each is the member's `id` in `GET /members`.
- Send an `idempotency-key` header to make an upload safe to retry.
- A refusal is `{error, message}`, with `field` if one is at fault. An approval gets 409 with
  `baseline_changed`, `not_explained`, `explanation_changed` or `already_decided`. A waiver that
  lacks only its comment gets 422 with `comment_required`. If only refinements make a group stale,
  the message of `baseline_changed` says so, and names one test whose answer they show to be worse.

## Memory, disk and time

All of the data is kept in memory, and `STET_MEMORY` is the limit (by default, the machine's). Give
it at least 512 MB. Uploads stop first: when memory runs short, a new run or a batch that adds tests
is refused whole, with 507 and the error `memory`. Members can then still log in, read, explain,
approve, reject and set limits, and an admin can delete a full run.

| `STET_MEMORY` | Full runs that fit | Room for reviews once uploads stop |
|-|-|-|
| 512M | about 65 | about 140 MB |
| 1G | about 195 | about 165 MB |
| 2G | about 460 | about 215 MB |

A full run here is 20,000 changed answers of 22 digits, with references of 36. The longest ids and
answers take about six times as much. Each group also holds a copy of its limit, which only matters
in a run of thousands of functions.

An explanation, a comment or a test's first accepted answer takes a little more than its text. So at
512 MB there's room for some 14,000 explanations of the longest kind, or far more of a usual length.
As that room is used, these stop in turn:
1. Refining or correcting references, after about 30 MB.
2. Approving or deleting very large groups and runs. At 512 MB, those with the longest answers may
   be refused after 40 MB, and a full run as above can be deleted until about 110 MB.
3. All other reviews, with 507. Nothing that was saved is lost.

**When uploads get 507,** have an admin delete runs that have no decision. Uploads work again with
no restart, once about ten full runs have gone. Decided runs are kept for good, so when none is left
to delete, restart with a larger `STET_MEMORY`. Add at least 256 MB. Do that too if a deletion is
refused.

Dozens of large uploads at once can still use up the memory while they're being sent. Some requests
may then get 500 or 503, so send an `idempotency-key`, and retry.

**Allow about six times `STET_MEMORY` for the data folder,** so 3 GB at 512M. A full run takes only
4 MB there, and a server that had filled its 512M had 270 MB on disk. But the room that deleted runs
took is given back only now and then. When servers were filled and emptied four to eight times over,
the folder peaked at 2.0 GB for 512M, and at 4.3 GB for 1G.

A full batch takes about half a second to upload or approve. If every difference in it has the
20,000 digits that the limits allow, the upload takes 7 to 20 s. Once a full group's references have
been refined, its answers are judged again whenever its status is shown, which takes 0.1 to 0.3 s,
and approving it takes up to 1.3 s. A page of `over_limit` may have to judge all of a function's
tests, which takes about 0.2 s for 20,000.

## Data from earlier versions

**Back up before you upgrade,** by stopping the server and copying its data folder. This version
opens the data of every earlier one, but an earlier one may refuse what this one has saved.

- A run keeps the figures and the order that it was saved with. Earlier versions counted
  `moved_at_digit` from the larger of a move's two numbers.
- A group that was saved before groups had a `worst` shows null there.
- Groups keep their statuses, except that an undecided waiver is stale if a refinement has put one
  of its answers over twice as far off.
- A reference that was lengthened before there were refinements counts as corrected.
- Data from before accuracy limits takes 20 to 30 bytes more memory for each test, for an index.
- If the data filled the memory before uploads had a limit, even deleting a run may be refused until
  you raise `STET_MEMORY`.
- The proofs take the kinds and the counts that an earlier version saved on trust.

## What's proved, and what's only tested

The three promises in SPEC.md are proved, for every input:

1. **Differences are exact.** A number is read as its exact value, and `moved`, `was_off_by`,
   `is_off_by` and `ulps_off` are worked out and printed with every digit.
2. **An answer that moved farther from its reference never passes in a group of improvements.** When
   only improvements are signed, each new accepted answer is strictly closer to the newest reference
   than the one before, or is the reference's own error. A number that's farther enters the baseline
   only as `farther` or `farther_over_limit` is signed. This relies on the saved kinds, which are
   proved right if this version saved all of the data.
3. **Approval is refused if the baseline has changed.** A group is approved whole, and only if its
   tests have had no newly accepted answer and no correction since the run was compared, and its
   function no new limit. This is also checked again on every save.

These are proved too:
- Each change gets the kind that the table gives it. A new one's `moved_at_digit`, whether it's over a limit
  and whether a reference is a refinement all follow the rules above.
- No route changes an accepted answer, except as a specialist signs an explained group that holds it.
  None signs a group that a refinement shows to be worse, in the four ways above.
- No route accepts a new value that's over its limit without a waiver, which relies on the saved
  kinds too. A later limit or reference can still put an accepted answer over, or farther off.
- No route lets the wrong role change tests, limits, runs or reviews. None alters a run's changes or
  a group's limit, alters or deletes a decided group, or removes a limit.
- An upload saves just the answers that differed from the baseline as it was compared, with true
  counts, and a run's list leaves out none of its groups. No answer in a group ranks before its `worst`.
- An approval signs only the group and the version of the explanation that were named, and is refused
  only for a reason that's given above. Explaining or rejecting edits no other group, deleting removes
  no other run, and references and limits are saved with the values that were sent.

The last two items are about the step in today's routes that reads or changes the data. All of the
proofs rely on Stet's store, sign-in and big integers, and say nothing of a request that panics or
runs out of time or memory.

One rule is checked on every save, but isn't proved: a new run's changes and groups match their own
tests and limits, as those are or were. The three promises don't rely on it.

The rest is only tested:
- That a request reaches the proved step, and the JSON that's read and sent. That includes statuses,
  `stale`, `trend`, names, times, and which refusal a request gets.
- Paging, that pages leave nothing out, the order of groups and changes, and the rank of a distance.
  A script checks the built server's changes and lists against Python's exact fractions.
- Who may manage members.
- The limits on sizes, and that uploads stop with room left for reviews at 512 MB. The figures for
  larger servers, for disk and for time were measured by hand.
- Requests at the same time, crashes, disk faults, and opening data from earlier versions.
