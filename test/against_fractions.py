#!/usr/bin/env python3
"""Reviews random runs, and checks every reply against a model that uses Python's exact fractions."""
import random
import sys
from collections import Counter
from decimal import Decimal
from fractions import Fraction
from itertools import groupby

sys.dont_write_bytecode = True
from support.service import Service

rng = random.Random(2027)
ERRORS = ["error", "error:domain", "error:overflow"]
NO_SIZE = (float("inf"), 0)

# The random runs have to bring up every one of these.
KINDS = {
    "newly_error", "missing_error", "different_error", "farther_over_limit", "over_limit", "farther",
    "no_longer_error", "first_answer", "equally_far", "display_only", "expected_error", "closer",
}
OUTCOMES = {"approved", "approved once refined", "refused for an edit", "refused for a refinement"}
EDGES = {"right on a limit", "same limit", "over twice as far"}


def value(text):
    return None if text is None or text in ERRORS else Fraction(Decimal(text))


def gap(a, b):
    return None if value(a) is None or value(b) is None else abs(value(a) - value(b))


def place(number):
    """The power of ten of a positive number's first digit."""
    guess = len(str(number.numerator)) - len(str(number.denominator))
    return guess if Fraction(10) ** guess <= number else guess - 1


def kind_of(accepted, answer, reference):
    if answer in ERRORS:
        if answer == reference:
            return "expected_error"
        return "different_error" if accepted in ERRORS else "newly_error"
    if gap(accepted, answer) == 0:
        return "display_only"
    if reference in ERRORS:
        return "missing_error"
    if value(accepted) is None:
        return "no_longer_error" if accepted else "first_answer"
    was, now = gap(accepted, reference), gap(answer, reference)
    return "closer" if now < was else "farther" if now > was else "equally_far"


def unit_of(limit, reference):
    if limit is None or not value(reference):
        return None
    return Fraction(10) ** (place(abs(value(reference))) - limit["digits"] + 1)


def ulps_off(limit, answer, reference):
    distance, unit = gap(answer, reference), unit_of(limit, reference)
    return None if distance is None or unit is None else distance / unit


def is_over(limit, answer, reference):
    distance, units = gap(answer, reference), ulps_off(limit, answer, reference)
    if limit is None or distance is None:
        return False
    if distance and (units == value(limit["ulps"]) or distance == value(limit["absolute"])):
        seen["right on a limit"] += 1
    return distance > value(limit["absolute"]) and (units is None or units > value(limit["ulps"]))


def kind_under(limit, accepted, answer, reference):
    kind = kind_of(accepted, answer, reference)
    if is_over(limit, answer, reference):
        if kind == "farther":
            return "farther_over_limit"
        if kind in ["closer", "equally_far", "first_answer", "no_longer_error"]:
            return "over_limit"
    return kind


def last_place(text):
    return Decimal(text).as_tuple().exponent


def refines(now, was):
    if gap(was, now) is None:
        return False
    return last_place(now) < last_place(was) and gap(was, now) < Fraction(10) ** last_place(was)


def would_harm(kind, test, answer, reference_then):
    """Whether signing this answer as this kind would break a promise, by today's reference."""
    was, now = gap(accepted[test], references[test]), gap(answer, references[test])
    if was is not None and now is not None:
        if now > was and not kind.startswith("farther") or now == was and kind == "closer":
            return True
    if kind.endswith("over_limit") and now is not None and now > 2 * gap(answer, reference_then):
        seen["over twice as far"] += 1
        return True
    is_waived = kind.endswith("over_limit") or gap(accepted[test], answer) == 0
    return not is_waived and is_over(limits.get(function_of(test)), answer, references[test])


def function_of(test):
    return test.split("-")[0]


def spell(units, exponent):
    """Writes units * 10^exponent in one of its many ways."""
    zeros = rng.choice([0, 0, 2])
    digits, exponent = str(abs(units)) + "0" * zeros, exponent - zeros
    point = rng.randint(0, len(digits))
    sign = "-" if units < 0 else rng.choice(["", "", "+"])
    written = exponent + len(digits) - point
    suffix = f"{rng.choice('eE')}{written:+03}" if written else ""
    return f"{sign}{digits[:point]}.{digits[point:]}{suffix}"


def random_answer(units, exponent):
    roll = rng.random()
    if roll < 0.1:
        return rng.choice(ERRORS)
    if roll < 0.2:
        return spell(rng.randint(-999, 999), rng.randint(-400, 400))
    if roll < 0.3:  # It's so near a short reference that refining that may multiply its distance.
        return spell(units * 10 + rng.randint(-5, 5), exponent - 1)
    return spell(units + rng.randint(-2, 2), exponent)


def random_reference(units, exponent):
    if rng.random() < 0.1:
        return rng.choice(ERRORS)
    if rng.random() < 0.3:  # It's so short that refining it may change an answer's kind.
        return f"{units}e{exponent}"
    return spell(units * 10**40 + rng.choice([0, 0, 1, -1, rng.randrange(10**40)]), exponent - 40)


def longer_reference(reference):
    """Has more places, and may be just too far away to be a refinement."""
    more = rng.randint(1, 3)
    place, step = last_place(reference) - more, 10**more
    off_by = rng.choice([0, 1, step - 1, step, rng.randrange(step)]) * rng.choice([1, -1])
    return f"{value(reference) / Fraction(10) ** place + off_by}e{place}"


def size_of(difference, scale):
    """The digit of `scale` at which a difference begins, and the difference's first 16 digits."""
    digit = place(abs(scale) or Fraction(1)) - place(difference) + 1
    return digit, -(difference // Fraction(10) ** (place(difference) - 15))


def check_changes(listed, answers):
    """Returns the rank of the largest move."""
    order = []
    for change in listed:
        test = change["test"]
        was, now, reference = accepted[test], answers[test], references[test]
        assert (change["accepted"], change["answer"], change["reference"]) == (was, now, reference), change
        assert value(change["moved"]) == gap(was, now), change
        assert value(change["was_off_by"]) == gap(was, reference), change
        assert value(change["is_off_by"]) == gap(now, reference), change
        assert value(change["ulps_off"]) == ulps_off(limits.get(function_of(test)), now, reference), change

        origin = reference if value(was) is None else was
        if move := gap(origin, now):
            rank = size_of(move, value(was if reference in ERRORS else reference))
            assert change["moved_at_digit"] == rank[0], change
        else:
            rank = NO_SIZE
            assert change["moved_at_digit"] is None, change
        order.append((rank, test))
    assert order == sorted(order)
    return order[0][0]


def check_worst(group, listed):
    def distance(change):
        return size_of(gap(change["answer"], change["reference"]), value(change["reference"])), change["test"]

    assert service.get(group)["worst"] == (min(listed, key=distance) if group.endswith("over_limit") else None)


def upload_run():
    """Checks a new run's groups, and returns each one's path, answers and the edits it has seen."""
    answers = {}
    for test in rng.sample(list(centers), rng.choice([10, 100, len(centers)])):
        is_same = accepted[test] and rng.random() < 0.2
        answers[test] = accepted[test] if is_same else random_answer(*centers[test])

    expected = {}
    for test, answer in answers.items():
        if answer != accepted[test]:
            kind = kind_under(limits.get(function_of(test)), accepted[test], answer, references[test])
            expected.setdefault((function_of(test), kind), {})[test] = answer

    run = service.upload(answers)
    shown = service.get(run)
    sizes = {(group["function"], group["kind"]): group["size"] for group in shown["groups"]}
    assert sizes == {key: len(members) for key, members in expected.items()}
    assert (shown["changed"], shown["untested"]) == (sum(sizes.values()), len(centers) - len(answers))
    assert all(group["limit"] == limits.get(group["function"]) for group in shown["groups"])
    assert shown["unchanged"] == len(answers) - shown["changed"]

    largest = {}
    for (function, kind), members in expected.items():
        seen[kind] += 1
        group = f"{run}/groups/{function}/{kind}"
        listed = service.get_all(f"{group}/changes", "changes")
        assert sorted(change["test"] for change in listed) == sorted(members)
        largest[function, kind] = check_changes(listed, members)
        check_worst(group, listed)
        edits_then = {edited: edits[edited] for edited in [function, *members]}
        yield group, members, edits_then, {test: references[test] for test in members}

    for kind, groups in groupby(shown["groups"], lambda group: group["kind"]):
        functions = [(group["function"], group["moved_at_digit"]) for group in groups]
        ranks = [(largest[function, kind], function) for function, _ in functions]
        assert ranks == sorted(ranks)
        assert functions == [(function, None if rank == NO_SIZE else rank[0]) for rank, function in ranks]


def sign(group, answers, edits_then, references_then):
    if rng.random() < 0.3:  # Short references are the likeliest to belie a group when they're refined.
        set_references(sorted(answers, key=lambda test: len(references[test]))[:3], lengthens=True)

    listed = service.get_all(f"{group}/changes", "changes")
    assert {change["test"]: change["reference"] for change in listed} == references_then
    check_worst(group, listed)

    edited = {name for name, count in edits_then.items() if edits[name] != count}
    stale = {
        test
        for test, answer in answers.items()
        if edited & {test, function_of(test)} or would_harm(group.split("/")[-1], test, answer, references_then[test])
    }
    assert {change["test"] for change in listed if change["stale"]} == stale

    if stale:
        seen["refused for an edit" if edited else "refused for a refinement"] += 1
        assert service.get(group)["status"] == "stale"
        refusal = service.explain_and_approve(group, status=409)
        assert refusal["error"] == "baseline_changed"

        # The reason is a true one, and a refinement is blamed only if nothing else is wrong.
        message = refusal["message"]
        named = set(message.split()) & set(centers)
        assert ("the baseline or the limit has changed" in message) == bool(edited), message
        assert ("refined reference" in message) == (not edited), message
        assert named <= stale and len(named) == (0 if edited else 1), message
    else:
        is_refined = any(references[test] != then for test, then in references_then.items())
        seen["approved once refined" if is_refined else "approved"] += 1
        if group.endswith("over_limit"):
            assert service.explain_and_approve(group, status=422)["error"] == "comment_required"
            service.explain_and_approve(group, comment="It's a known flaw.")
        else:
            service.explain_and_approve(group)
        accepted.update(answers)
        edits.update(answers.keys())


def set_references(tests, lengthens=False):
    definitions = []
    for test in tests:
        was = references.get(test)
        reference = longer_reference(was) if lengthens and was not in ERRORS else random_reference(*centers[test])
        edits[test] += was != reference and not refines(reference, was)
        references[test] = reference
        definitions.append({"id": test, "function": function_of(test), "input": test, "reference": reference})
    service.define(definitions)


def set_limit(function):
    """Sets new values, or sometimes the same ones in another spelling."""
    was = limits.get(function)
    if was is None or rng.random() < 0.7:
        drawn[function] = rng.choice([12, 13, 13, 34, rng.randint(1, 100)]), rng.choice([0, 5, 10, 20]), rng.randint(0, 1)
    digits, tenths, absolute = drawn[function]
    sent = {"digits": digits, "ulps": spell(tenths, -1), "absolute": spell(absolute, -12)}
    shown = service.set_limit(function, **sent)

    if was and was["digits"] == digits and all(gap(was[name], sent[name]) == 0 for name in ["ulps", "absolute"]):
        seen["same limit"] += 1
        assert shown == was
    else:
        edits[function] += 1
        assert shown == {**shown, **sent, "version": edits[function]}
        limits[function] = shown


def check_over_limit(function):
    limit = limits.get(function)
    tests = sorted(test for test in centers if function_of(test) == function)
    listed = service.get_all(f"/functions/{function}/over_limit", "tests")
    assert [(test["id"], value(test["ulps_off"])) for test in listed] == [
        (test, ulps_off(limit, accepted[test], references[test]))
        for test in tests
        if is_over(limit, accepted[test], references[test])
    ]


# Only the last two ever get a limit.
FUNCTIONS = ["sin", "exp", "tan", "log"]

# Each test's answers cluster around units * 10^exponent, some of them at a power of ten or at zero.
centers = {
    f"{function}-{n}": (
        rng.choice([0, 10**12, rng.randint(-(10**12), 10**12), rng.randint(-(10**34), 10**34)]),
        rng.choice([-12, rng.randint(-400, 400)]),
    )
    for function in FUNCTIONS
    for n in range(200)
}
accepted, references = dict.fromkeys(centers), {}
limits, drawn = {}, {}
edits, seen, waiting = Counter(), Counter(), []

with Service() as service:
    set_references(centers)
    for _ in range(30):
        waiting += upload_run()
        rng.shuffle(waiting)
        for _ in range(rng.randint(0, 2)):
            set_references(rng.sample(list(centers), 40), lengthens=True)
        for _ in range(len(waiting) * 3 // 4):
            sign(*waiting.pop())
        set_references(rng.sample(list(centers), 6))
        if rng.random() < 0.6:
            set_limit(rng.choice(FUNCTIONS[2:]))
        for function in FUNCTIONS:
            check_over_limit(function)

    service.kill()
    service.start()
    assert {test["id"]: test["accepted"] for test in service.get_all("/tests", "tests")} == accepted
    listed = service.get_all("/functions", "functions")
    assert listed == [{"function": name, "limit": limits.get(name)} for name in sorted(FUNCTIONS)]

wanted = KINDS | OUTCOMES | EDGES
assert set(seen) == wanted, f"these never came up, or aren't listed: {set(seen) ^ wanted}"
print(dict(seen))
