# Calculator Answer Change Review

An HTTP service that sorts changed calculator test answers by how far they moved, so that reviewers
can approve whole groups without hiding a regression.

The rig uploads a *run* of answers as decimal text. Each is compared with its test's accepted answer
and reference, and those that changed are grouped by function and kind. A developer explains a
group, a specialist signs it, and its answers become the baseline.

## Running it

    stet build
    ADMIN_NAME=root ADMIN_PASSWORD='a long password' tmp/main

It listens on `HOST` and `PORT` (127.0.0.1:8080), and saves in the folder `DATA` (data/). The two
`ADMIN_` settings add the first admin. Here is one review, from another shell:

```sh
api=http://127.0.0.1:8080
field() { python3 -c "import json, sys; print(json.load(sys.stdin)['$1'])"; }
token() { curl -s $api/login --json '{"name": "'$1'", "password": "a long password"}' | field token; }
as() { curl -s -w '\n' -H "Authorization: Bearer $(token $1)" "$api$2" "${@:3}"; }

for role in rig developer specialist; do
  as root /members --json '{"name": "'$role'", "password": "a long password", "role": "'$role'"}'
done

as specialist /tests --json '{"tests": [
  {"id": "sqrt-2", "function": "sqrt", "input": "2", "reference": "1.41421356237309504880"}]}'

# A test's first answer is reviewed like any other change.
run=$(as rig /runs --json '{"firmware": "2.0", "results": [{"test": "sqrt-2", "answer": "1.414213562"}]}' | field id)
group=/runs/$run/groups/sqrt/first_answer
as developer $group/explanation -X PUT --json '{"text": "The released firmware."}'
as specialist $group/approve --json '{"explanation_version": 1}'

run=$(as rig /runs --json '{"firmware": "2.1", "results": [{"test": "sqrt-2", "answer": "1.414213563"}]}' | field id)
as developer /runs/$run/groups/sqrt/farther/changes
```

The last reply lists this change:

```json
{"test":"sqrt-2","input":"2","accepted":"1.414213562","answer":"1.414213563",
 "reference":"1.41421356237309504880","moved":"1e-9","moved_at_digit":10,
 "was_off_by":"3.730950488e-10","is_off_by":"6.269049512e-10","ulps_off":null,"stale":false}
```

**A run is compared only once,** as it's uploaded. An answer that was `unchanged` then may be worse
than one that has been accepted since. So if other runs have been approved in the meantime, upload
yours again before you ship it.

## Answers and kinds

An answer or a reference is a JSON string of up to 200 bytes: a number such as `-0.50` or `6.02E+23`,
with an exponent from -9999 to 9999, or else `error` or `error:NAME`.

| Kind | Trend | The new answer is |
|-|-|-|
| `newly_error` | regression | an error that the reference doesn't have, where there was none |
| `missing_error` | regression | a new number, where the reference is an error |
| `different_error` | regression | another error than before, and not the reference's |
| `farther_over_limit` | regression | over its function's limit, and otherwise `farther` |
| `over_limit` | regression | over it, and otherwise `closer`, `equally_far`, `first_answer` or `no_longer_error` |
| `farther` | regression | farther from the reference |
| `no_longer_error` | neutral | a number, where there was an error |
| `first_answer` | neutral | a number, for a test with no accepted answer |
| `equally_far` | neutral | as far from the reference, on its other side |
| `display_only` | neutral | the same value in another text |
| `expected_error` | improvement | the reference's own error |
| `closer` | improvement | closer to the reference |

A run lists its groups in that order, and those of one kind by their largest moves. A group lists its
largest moves first. Moves are ranked by `moved_at_digit`, where a smaller one is a larger move, and
then by the difference's first 16 digits.

`moved_at_digit` counts from the *reference's* first significant digit, as a limit's unit does. It's
1 if the difference begins in that place, 2 in the next one down, and 0 or less above it. So against
the reference `1`, a move of 0.03 has the digit 3, and one of 999 has -1. Where the reference is an
error, it counts from the accepted answer. A zero counts as if it were 1. A run keeps the figures and
the order that it was saved with, and earlier versions counted from the larger of a move's two numbers.

**A reference is exact as it's written,** and none is marked as rounded. A short one can so pass a
regression as an improvement: against the reference `0.333` for 1/3, going from `0.3333333333` to
`0.333` is `closer`. Give references well more digits than the calculator shows, such as twice as
many.

## Lengthening a reference

A new reference *refines* the one that it replaces if both are numbers, its last written digit is in
a smaller place, and the two differ by less than 1 in the old one's last place. Trailing zeros and
the exponent count: that place is 0.01 for `1.50` and for `141e-2`. Any other new text is a
*correction*, which makes the test's undecided groups `stale` for good.

- Either is sent by `POST /tests`, is counted as `updated`, and raises the test's `revision`.
  `GET /tests`, the `over_limit` lists and later runs use the new reference.
- Refinements don't change the baseline. Undecided groups keep their explanations, and can be signed
  with no new upload. Their changes still show the reference and distances that they were compared
  with.
- **But a group is `stale` while the new digits show an answer to be worse than the group says.** From
  `1.42` to `1.41` is `closer` to `1.41`, but farther from `1.4199`. The changes at fault show
  `stale`, approval gets 409 with `baseline_changed`, and the cure is to upload the run again. That
  happens if, by the newest reference, an answer is:
  - no longer strictly closer, in a `closer` group;
  - farther, in a group other than `farther` and `farther_over_limit`;
  - a new value that's over the limit, in a group other than `over_limit` and `farther_over_limit`; or
  - more than twice as far off as the `is_off_by` that its change shows, in one of those two.

## Accuracy limits

A specialist can hold a function to a limit, such as `{"digits": 10, "ulps": "1", "absolute": "1e-15"}`.
`digits` is from 1 to 100. The others are numbers that are written as answers are, and aren't below
zero. `absolute` is `"0"` if it's left out.

A test's *unit* is 1 in its reference's significant digit number `digits`. With 10 digits, that's
1e-9 for 1.5, and 1e-10 for 0.99. A number is *over the limit* if its distance from the reference is
more than `ulps` units, and also more than `absolute`. A reference of zero has no unit, so only
`absolute` counts there. Nothing is over the limit where the answer or the reference is an error.

- Each change shows `ulps_off`, its exact distance in units. It's null where there's no limit, no
  unit or an error.
- Approving `farther_over_limit` or `over_limit` waives the limit for just those answers, and needs a
  `comment` that says why. `display_only` needs none, since its value is already accepted.
- Those two kinds are listed by their moves too, so the answer that's farthest off may be on the last
  page. The group's own reply shows it as `worst`: the change that's farthest from the reference that
  it was compared with, just as the list shows it. Distances are ranked as moves are, with ties by
  test id. `worst` is null in other kinds, and in groups that an earlier version saved.
- A limit shows its values as they were sent, a `version`, and `by`, `by_id` and `at`. It can be
  replaced, but not removed. Sending the values that it has, however they're written, changes nothing.
- A group shows the `limit` that it was judged by, or null, and keeps it for good. Setting or changing
  a limit makes that function's undecided groups `stale`, even if it's changed back, so upload the
  run again.
- An answer that never changes never comes up for review. So once you've set a limit, look at the
  function's `over_limit` list, which goes by today's limit and references, and ignores waivers.

## Routes

Log in for a token, and send it as `Authorization: Bearer TOKEN`. Each member has one role: `reader`,
`rig`, `developer`, `specialist` or `admin`. GROUP stands for `/runs/:run/groups/:function/:kind`.

| Route | Who | Body, or what it shows |
|-|-|-|
| `POST /tests` | specialist | `{tests: [{id, function, input, reference}]}` adds tests, or refines or corrects references |
| `GET /tests`, `GET /tests/:id` | members | the references and the baseline |
| `GET /functions` | members | each `function` that has tests, by name, and its `limit` or null |
| `PUT /functions/:function/limit` | specialist | `{digits, ulps, absolute}` |
| `GET /functions/:function/over_limit` | members | its `tests` whose accepted answer is over the limit, by id, with `ulps_off` |
| `POST /runs` | rig, developer | `{firmware, results: [{test, answer}]}` |
| `GET /runs` | members | the runs, newest first, with counts of `changed`, `unchanged` and `untested` |
| `GET /runs/:run` | members | its groups, each `unexplained`, `explained`, `stale`, `approved` or `rejected` |
| `GET GROUP` | members | its limit, `worst` answer, explanation and decision |
| `GET GROUP/changes` | members | its answers and their exact differences |
| `PUT GROUP/explanation` | developer | `{text}` |
| `POST GROUP/approve` | specialist | `{explanation_version}`, and a `comment`, which only a waiver needs |
| `POST GROUP/reject` | specialist | `{comment}` |
| `DELETE /runs/:run` | admin | only if none of its groups has been decided |
| `POST /members`, `GET /members` | admin | `{name, password, role}` |
| `POST /members/:id/disable` | admin | |
| `PUT /me/password` | members | `{password, new_password}` |
| `POST /logout` | members | |
| `POST /login` | anyone | `{name, password}` gives a `token`, and the member's `id`, `name` and `role` |
| `GET /healthz` | anyone | |

- A batch of tests or results has up to 20,000, in up to 32 MiB of JSON. Send a larger suite as
  several.
- Tests, functions, runs and changes come in pages. Pass `limit` (up to 200), and a page's `next` as
  `from`, until `next` is null.
- Names can look alike, so go by ids. An explanation and a decision have `by_id` beside `by`, and a
  run has `uploaded_by_id` beside `uploaded_by`. Each is the member's `id` in `GET /members`.
- Send an `idempotency-key` header to make an upload safe to retry.
- A refusal is `{error, message}`, with `field` if one is at fault. An approval gets 409 with
  `baseline_changed`, `not_explained`, `explanation_changed` or `already_decided`. A waiver that
  lacks only its comment gets 422 with `comment_required`. If only refinements make a group stale,
  the message of `baseline_changed` says so, and names one test whose answer they show to be worse.

## Memory

All of the data is kept in memory, and `STET_MEMORY` is the limit (by default, the machine's). Give
it at least 512 MB. Uploads stop first: when memory runs short, a new run or a batch that adds tests
is refused whole, with 507 and the error `memory`. Members can then still log in, read, explain,
approve, reject and set limits, and an admin can delete a full run.

| `STET_MEMORY` | Full runs that fit | Room for reviews once uploads stop |
|-|-|-|
| 512M | about 65 | about 140 MB |
| 1G | about 195 | about 165 MB |
| 2G | about 460 | about 215 MB |

A full run here is 20,000 changed answers of 22 digits, with references of 36. The longest ids and
answers take about six times as much. Each group also holds a copy of its limit, which only matters
in a run of thousands of functions.

An explanation, a comment or a test's first accepted answer takes a little more than its text. So at
512 MB there's room for some 14,000 explanations of the longest kind, or far more of a usual length.
As that room is used, these stop in turn:
1. Refining or correcting references, after about 30 MB.
2. Approving or deleting very large groups and runs. At 512 MB, those with the longest answers may
   be refused after 40 MB, and a full run as above can be deleted until about 110 MB.
3. All other reviews, with 507. Nothing that was saved is lost.

**When uploads get 507,** have an admin delete runs that have no decision. Uploads work again with
no restart, once about ten full runs have gone. Decided runs are kept for good, so when none is left
to delete, restart with a larger `STET_MEMORY`. Add at least 256 MB. Do that too if a deletion is
refused, as it may be on data that filled the memory before uploads had this limit. Data from
before accuracy limits takes 20 to 30 bytes more for each test than it did, for an index.

Dozens of large uploads at once can still use up the memory while they're being sent. Some requests
may then get 500 or 503, so send an `idempotency-key`, and retry.

## What's proved, and what's tested

Proved about numbers and kinds, starting from the text:
- A number is read as its exact value. Every number that's written within the limits is read, and no
  other text is taken for one. src/notation.stet says what a text means.
- Differences are exact, and `moved`, `was_off_by` and `is_off_by` are printed with every digit.
- A new change's `moved_at_digit` is worked out by the rule above.
- Whether a number is over a limit is judged exactly, by the rule above, and a change's `ulps_off` is
  printed with every digit.
- Each change gets the one kind that the table above gives it, errors and limits included. So with no
  limit, it never gets one of the two kinds for being over.
- A new reference counts as a refinement if it meets the rule above, and never otherwise.

Proved for every route, and checked again on every save:
- An accepted answer changes only as a specialist approves an explained group, and it becomes the
  answer that the group holds.
- A group is approved whole, and only if its function's limit and its tests' accepted answers haven't
  changed since the run was compared, and none of its references has been corrected.
- A group isn't approved while a refined reference shows one of its answers to be worse, in one of
  the four ways under "Lengthening a reference". Only the newest reference counts. So no waiver is
  signed while one of its answers is more than twice as far off as its change shows. In other kinds
  of group it may be, and so may any answer whose reference is refined after the signing.
- A correction or a newly accepted answer begins a new baseline, and no refinement brings back an
  earlier one.
- A group of either kind for being over a limit is approved only with a comment.
- Only a developer explains, only a specialist decides or sets a reference or a limit, only a rig or
  a developer uploads, and only an admin deletes a run.
- A limit is never removed, and each change to it raises its version.
- A run, its changes, its groups' limits and which of their answers is `worst` are never altered, and
  a decided group is never altered or deleted.

Proved for every route, if this version of the program saved all of the data (src/promises.stet).
Nothing checks these as the server runs, so they take data from an earlier version on trust:
- When only improvements are signed, each answer that enters the baseline is strictly closer to its
  test's newest reference than the one that it replaces, or is the reference's own error.
- A number that's farther from its reference than the accepted one enters the baseline only as a
  group that's named `farther` or `farther_over_limit` is signed. A new reference can still move an
  accepted answer away.
- A new value that's over its function's limit, as that stands at the signing, enters the baseline
  only as `over_limit` or `farther_over_limit` is signed with a comment. A new limit or reference can
  still put an accepted answer over.
- A group's `size` and a run's `changed` are the numbers of changes that they hold.

Proved of one route each, so a new route would need claims of its own. For a route that writes, these
are about the step that changes the data. That a request gets as far as that step is only tested:
- An upload saves a change for each answer that was sent and differs from the baseline, and no
  others. Each is judged by its function's limit, which its group holds. `unchanged` and `untested`
  are true counts. All of that is as the baseline and the limits stood when the run was compared,
  just before it was saved, so an `unchanged` answer may be worse than one that's accepted later.
- An upload gives each group that needs a waiver a `worst`, and gives none to the others. It's one of
  the group's own tests, none ranks before it, and it's the test that the group's reply shows. Working
  out each distance's rank is only tested.
- Setting a limit saves the values that were sent, at the next version, unless the limit already has
  them. It changes nothing else, and is refused only for the wrong role or a function that isn't
  found. Finding the function is only tested.
- A batch of tests that's saved gives each test the reference that was sent, and touches no others.
  A test with a new reference gets the next revision. A refinement keeps its baseline, and a
  correction begins a new one. No accepted answer, explanation or signature is altered.
- An approval signs only the group in its path, and only if its explanation is at the version that
  was named. It isn't refused if the caller is a specialist, the version is right, the group is
  undecided and not stale, and a waiver has its comment.
- Explaining or rejecting saves the words that were sent on the group in the path, and edits no
  other. It's refused only for the wrong role, or a group that's missing or decided.
- Deleting removes the run in the path, and no other. It's refused only for the wrong role, or a run
  that's missing or has a decision.
- A run's list leaves out none of its groups, and gives each its own kind, size and limit. A group
  shows its size, its limit, its explanation's text with that text's version, and the ids that were
  saved with its explanation and its decision.
- A run is saved only after the check for room has passed.

Checked on every save, but not proved:
- A new change is filed under its own test's function, and was compared with that test as it is or
  at an earlier revision. A new group holds its function's limit, or one with an earlier version, or
  none. The proofs about the baseline don't rely on these.
- A group's `worst` is one of its own changes.

The proofs rely on Stet's store, sign-in and big integers. They say nothing of a request that panics
or reaches a limit, and they stop at the record that a reply is made from. These are only tested:
- The order of groups and changes, a group's `moved_at_digit`, paging, statuses and `stale`, the
  names, times and comments that are shown beside signatures and limits, and the JSON that's read
  and sent. A script checks the built server's changes, their order, each group's `worst` and the
  `over_limit` lists against Python's exact fractions.
- That every kind of regression is shown with the `trend` `regression`.
- What `GET /tests` shows of a test, and the counts in the reply to `POST /tests`.
- That a group's pages list all of its changes, and no others, and work out `ulps_off` by that
  group's limit.
- That every function is listed, and that an `over_limit` list goes through all of its function's
  tests, with today's limit. The judging of each one is proved.
- Which refusal a request gets, when it has several faults, and the reason that its message gives.
- That data from earlier versions opens with its figures, its order and its statuses as they were,
  except that an undecided waiver is stale if a refinement has put it over twice as far off.
- The values of the limits on sizes, and that requests as large as they allow go through.
- That a route which writes reports its outcome, and that a fair request of any kind goes through
  from start to finish.
- Who may manage members.
- That uploads stop with room left to review and delete, and how much room. Scripts fill a 512 MB
  server to try it. The figures for larger ones were measured by hand.
- Requests at the same time, crashes and disk faults.

A full batch takes about half a second to upload or approve. If every difference in it has the
20,000 digits that the limits allow, the upload takes 7 to 20 s. Once a full group's references have
been refined, its answers are judged again whenever its status is shown, which takes 0.1 to 0.3 s,
and approving it takes up to 1.3 s. A page of `over_limit` may have to judge all of a function's
tests, which takes about 0.2 s for 20,000.
