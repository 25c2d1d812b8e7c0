# Calculator Answer Change Review

An HTTP service that sorts changed calculator test answers by how far they moved, so that reviewers
can approve whole groups without hiding a regression.

The rig uploads a *run* of answers as decimal text. Each is compared with its test's accepted answer
and reference, and those that changed are grouped by function and kind. A developer explains a
group, a specialist signs it, and its answers become the baseline.

## Running it

    stet build
    ADMIN_NAME=root ADMIN_PASSWORD='a long password' tmp/main

It listens on `HOST` and `PORT` (127.0.0.1:8080), and saves in the folder `DATA` (data/). The two
`ADMIN_` settings add the first admin. Here is one review, from another shell:

```sh
api=http://127.0.0.1:8080
field() { python3 -c "import json, sys; print(json.load(sys.stdin)['$1'])"; }
token() { curl -s $api/login --json '{"name": "'$1'", "password": "a long password"}' | field token; }
as() { curl -s -w '\n' -H "Authorization: Bearer $(token $1)" "$api$2" "${@:3}"; }

for role in rig developer specialist; do
  as root /members --json '{"name": "'$role'", "password": "a long password", "role": "'$role'"}'
done

as specialist /tests --json '{"tests": [
  {"id": "sqrt-2", "function": "sqrt", "input": "2", "reference": "1.41421356237309504880"}]}'

# A test's first answer is reviewed like any other change.
run=$(as rig /runs --json '{"firmware": "2.0", "results": [{"test": "sqrt-2", "answer": "1.414213562"}]}' | field id)
group=/runs/$run/groups/sqrt/first_answer
as developer $group/explanation -X PUT --json '{"text": "The released firmware."}'
as specialist $group/approve --json '{"explanation_version": 1}'

run=$(as rig /runs --json '{"firmware": "2.1", "results": [{"test": "sqrt-2", "answer": "1.414213563"}]}' | field id)
as developer /runs/$run/groups/sqrt/farther/changes
```

The last reply lists this change:

```json
{"test":"sqrt-2","input":"2","accepted":"1.414213562","answer":"1.414213563",
 "reference":"1.41421356237309504880","moved":"1e-9","moved_at_digit":10,
 "was_off_by":"3.730950488e-10","is_off_by":"6.269049512e-10","stale":false}
```

## Answers and kinds

An answer or a reference is a JSON string of up to 200 bytes: a number such as `-0.50` or `6.02E+23`,
with an exponent from -9999 to 9999, or else `error` or `error:NAME`.

| Kind | Trend | The new answer is |
|-|-|-|
| `newly_error` | regression | an error that the reference doesn't have, where there was none |
| `missing_error` | regression | a new number, where the reference is an error |
| `different_error` | regression | another error than before, and not the reference's |
| `farther` | regression | farther from the reference |
| `no_longer_error` | neutral | a number, where there was an error |
| `first_answer` | neutral | a number, for a test with no accepted answer |
| `equally_far` | neutral | as far from the reference, on its other side |
| `display_only` | neutral | the same value in another text |
| `expected_error` | improvement | the reference's own error |
| `closer` | improvement | closer to the reference |

A run lists its groups in that order, and a group lists its largest moves first. `moved_at_digit` is
the significant digit at which the difference begins, so a smaller one is a larger move.

## Routes

Log in for a token, and send it as `Authorization: Bearer TOKEN`. Each member has one role: `reader`,
`rig`, `developer`, `specialist` or `admin`. GROUP stands for `/runs/:run/groups/:function/:kind`.

| Route | Who | Body, or what it shows |
|-|-|-|
| `POST /tests` | specialist | `{tests: [{id, function, input, reference}]}` adds tests or corrects references |
| `GET /tests`, `GET /tests/:id` | members | the references and the baseline |
| `POST /runs` | rig, developer | `{firmware, results: [{test, answer}]}` |
| `GET /runs` | members | the runs, newest first, with counts of `changed`, `unchanged` and `untested` |
| `GET /runs/:run` | members | its groups, each `unexplained`, `explained`, `stale`, `approved` or `rejected` |
| `GET GROUP` | members | its explanation and decision |
| `GET GROUP/changes` | members | its answers and their exact differences |
| `PUT GROUP/explanation` | developer | `{text}` |
| `POST GROUP/approve` | specialist | `{explanation_version}`, and a `comment` if you like |
| `POST GROUP/reject` | specialist | `{comment}` |
| `DELETE /runs/:run` | admin | only if none of its groups has been decided |
| `POST /members`, `GET /members` | admin | `{name, password, role}` |
| `POST /members/:id/disable` | admin | |
| `PUT /me/password` | members | `{password, new_password}` |
| `POST /logout` | members | |
| `POST /login` | anyone | `{name, password}` |
| `GET /healthz` | anyone | |

- A batch of tests or results has up to 20,000. Send a larger suite as several.
- Tests, runs and changes come in pages. Pass `limit` (up to 200), and a page's `next` as `from`,
  until `next` is null.
- Send an `idempotency-key` header to make an upload safe to retry.
- A refusal is `{error, message}`, with `field` if one is at fault. An approval gets 409 with
  `baseline_changed`, `not_explained`, `explanation_changed` or `already_decided`.

## What's proved, and what's tested

Proved, once the texts have been read as numbers and errors:
- Differences and comparisons of numbers are exact.
- When both answers and the reference are numbers, the change is `closer`, `farther`, `equally_far`
  or `display_only` just as their exact values say.
- An answer is an improvement only if it's strictly closer, or is the reference's own error. Any
  other new error is a regression.
- Comparing a run leaves out no changed answer, and each is saved in the group of its own kind.

Proved for every route, and checked again on every save:
- An accepted answer changes only as a specialist approves an explained group, and it becomes the
  answer that the group holds.
- A group is approved whole, and only if none of its tests has been edited since the comparison.
- Only a developer explains, and only a specialist decides or sets a reference.
- A run's changes are never altered, and a decided group is never altered or deleted.

The proofs rely on Stet's store and sign-in. These are only tested:
- Reading and printing decimal text, the order of moves, the counts, and what the replies show. A
  script checks them in the built server against Python's exact fractions.
- Which kind a change to or from an error gets, beyond what's said above.
- That a fair approval goes through, and that a signature names the latest explanation.
- Who may upload, delete runs and manage members.
- Requests at the same time, crashes and disk faults.

A full batch takes about half a second to upload or approve. If every difference in it has the
20,000 digits that the limits allow, the upload takes about 10 s. All of the data is kept in memory.
