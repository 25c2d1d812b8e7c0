#!/usr/bin/env python3
"""Reviews random runs, and checks every reply against a model that uses Python's exact fractions."""
import random
import sys
from collections import Counter
from decimal import Decimal
from fractions import Fraction

sys.dont_write_bytecode = True
from support.service import Service

rng = random.Random(2027)
ERRORS = ["error", "error:domain", "error:overflow"]


def value(text):
    return None if text is None or text in ERRORS else Fraction(Decimal(text))


def gap(a, b):
    return None if value(a) is None or value(b) is None else abs(value(a) - value(b))


def place(number):
    """The power of ten of a positive number's first digit."""
    guess = len(str(number.numerator)) - len(str(number.denominator))
    return guess if Fraction(10) ** guess <= number else guess - 1


def kind_of(accepted, answer, reference):
    if answer in ERRORS:
        if answer == reference:
            return "expected_error"
        return "different_error" if accepted in ERRORS else "newly_error"
    if gap(accepted, answer) == 0:
        return "display_only"
    if reference in ERRORS:
        return "missing_error"
    if value(accepted) is None:
        return "no_longer_error" if accepted else "first_answer"
    was, now = gap(accepted, reference), gap(answer, reference)
    return "closer" if now < was else "farther" if now > was else "equally_far"


def spell(units, exponent):
    """Writes units * 10^exponent in one of its many ways."""
    zeros = rng.choice([0, 0, 2])
    digits, exponent = str(abs(units)) + "0" * zeros, exponent - zeros
    point = rng.randint(0, len(digits))
    sign = "-" if units < 0 else rng.choice(["", "", "+"])
    written = exponent + len(digits) - point
    suffix = f"{rng.choice('eE')}{written:+03}" if written else ""
    return f"{sign}{digits[:point]}.{digits[point:]}{suffix}"


def random_answer(units, exponent):
    roll = rng.random()
    if roll < 0.1:
        return rng.choice(ERRORS)
    if roll < 0.2:
        return spell(rng.randint(-999, 999), rng.randint(-400, 400))
    return spell(units + rng.randint(-2, 2), exponent)


def random_reference(units, exponent):
    if rng.random() < 0.1:
        return rng.choice(ERRORS)
    return spell(units * 10**40 + rng.choice([0, 0, 1, -1, rng.randrange(10**40)]), exponent - 40)


def check_changes(listed, answers):
    order = []
    for change in listed:
        test = change["test"]
        was, now, reference = accepted[test], answers[test], references[test]
        assert (change["accepted"], change["answer"], change["reference"]) == (was, now, reference), change
        assert value(change["moved"]) == gap(was, now), change
        assert value(change["was_off_by"]) == gap(was, reference), change
        assert value(change["is_off_by"]) == gap(now, reference), change

        origin = reference if value(was) is None else was
        if move := gap(origin, now):
            scale = Fraction(10) ** place(max(abs(value(origin)), abs(value(now))))
            assert change["moved_at_digit"] == 1 - place(move / scale), change
            step = Fraction(10) ** (place(move / scale) - 15)  # Sorting goes by 16 digits.
            order.append((-(move / scale // step * step), test))
        else:
            assert change["moved_at_digit"] is None, change
            order.append((0, test))
    assert order == sorted(order)


def upload_run():
    """Checks a new run's groups, and returns each one's path, answers and the edits it has seen."""
    answers = {}
    for test in rng.sample(list(centers), rng.choice([10, 100, 400])):
        is_same = accepted[test] and rng.random() < 0.2
        answers[test] = accepted[test] if is_same else random_answer(*centers[test])

    expected = {}
    for test, answer in answers.items():
        if answer != accepted[test]:
            kind = kind_of(accepted[test], answer, references[test])
            expected.setdefault((test.split("-")[0], kind), {})[test] = answer

    run = service.upload(answers)
    shown = service.get(run)
    sizes = {(group["function"], group["kind"]): group["size"] for group in shown["groups"]}
    assert sizes == {key: len(members) for key, members in expected.items()}
    assert (shown["changed"], shown["untested"]) == (sum(sizes.values()), len(centers) - len(answers))
    assert shown["unchanged"] == len(answers) - shown["changed"]

    for (function, kind), members in expected.items():
        seen[kind] += 1
        group = f"{run}/groups/{function}/{kind}"
        listed = service.get_all(f"{group}/changes", "changes")
        assert sorted(change["test"] for change in listed) == sorted(members)
        check_changes(listed, members)
        yield group, members, {test: edits[test] for test in members}


def sign(group, answers, edits_then):
    if any(edits[test] != count for test, count in edits_then.items()):
        seen["refused"] += 1
        assert service.get(group)["status"] == "stale"
        assert service.explain_and_approve(group, status=409)["error"] == "baseline_changed"
    else:
        seen["approved"] += 1
        service.explain_and_approve(group)
        accepted.update(answers)
        edits.update(answers.keys())


def set_references(tests):
    definitions = []
    for test in tests:
        reference = random_reference(*centers[test])
        edits[test] += references.get(test) != reference
        references[test] = reference
        definitions.append({"id": test, "function": test.split("-")[0], "input": test, "reference": reference})
    service.define(definitions)


# Each test's answers cluster around units * 10^exponent, some of them at a power of ten or at zero.
centers = {
    f"{function}-{n}": (
        rng.choice([0, 10**12, rng.randint(-(10**12), 10**12), rng.randint(-(10**34), 10**34)]),
        rng.choice([-12, rng.randint(-400, 400)]),
    )
    for function in ["sin", "exp"]
    for n in range(200)
}
accepted, references = dict.fromkeys(centers), {}
edits, seen, waiting = Counter(), Counter(), []

with Service() as service:
    set_references(centers)
    for _ in range(30):
        waiting += upload_run()
        rng.shuffle(waiting)
        for _ in range(len(waiting) * 3 // 4):
            sign(*waiting.pop())
        set_references(rng.sample(list(centers), 3))

    service.kill()
    service.start()
    assert {test["id"]: test["accepted"] for test in service.get_all("/tests", "tests")} == accepted

assert len(seen) == 12, f"some kind or outcome never came up: {seen}"
print(dict(seen))
