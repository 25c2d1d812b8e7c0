#!/usr/bin/env python3
"""Fills the smallest server with random uploads of every kind, and then asks for the largest reviews.

Whatever was uploaded, and by however many senders, the reviews have to work. An upload has to be
saved whole, or else refused with 507 and not saved at all. Only one that's sent along with others
may get 500 or 503, and its sender then repeats it under its key.
"""
import itertools
import random
import sys
from concurrent.futures import ThreadPoolExecutor

sys.dont_write_bytecode = True
from support.batches import BATCH, LONGEST_PROSE, longest_name, longest_names, longest_number, run_of, tests_of
from support.service import Service, fill

REFERENCE, ANSWER = longest_number("3"), longest_number("1")
FUNCTION = longest_name("f")

# The tests in ONE are all in FUNCTION, and those in MANY have a function each.
ONE, MANY = longest_names("one"), longest_names("many")
serial = itertools.count()


class Uploads:
    """Makes each kind of upload, and remembers what became of those that it sent."""

    def __init__(self, senders=1):
        self.is_crowd = senders > 1
        self.runs, self.references, self.short_suites = set(), {}, []

    def define_suite(self):
        assert self.send("/tests", {"tests": tests_of(ONE, REFERENCE, FUNCTION)})
        assert self.send("/tests", {"tests": tests_of(MANY, REFERENCE)})

    def short_run(self, size):
        return "/runs", run_of(dict.fromkeys(ONE[:size], "2"))

    def long_run(self, size):
        return "/runs", run_of(dict.fromkeys(ONE[:size], ANSWER))

    def many_groups(self, size):
        return "/runs", run_of(dict.fromkeys(MANY[:size], ANSWER))

    def short_tests(self, size):
        ids = longest_names(f"new{next(serial)}", size)
        return "/tests", {"tests": tests_of(ids, "1", FUNCTION, "9" * 200)}

    def escaped_tests(self, size):
        """A full batch of these is just under 32 MiB."""
        ids = longest_names(f"new{next(serial)}", size)
        return "/tests", {"tests": tests_of(ids, REFERENCE, FUNCTION, "×" * 190 + "9" * 120)}

    def corrections(self, size):
        """Makes short references long, which takes room but adds no test."""
        ids, input = (self.short_suites.pop(), "9" * 200) if self.short_suites else (ONE[:size], "")
        return "/tests", {"tests": tests_of(ids, REFERENCE, FUNCTION, input)}

    def send(self, path, body, key=None):
        """Returns the reply, or None if it wasn't saved."""
        reply = service.offer(path, body, key, self.is_crowd)
        if path == "/runs" and reply:
            self.runs.add(reply["id"])
        elif path == "/tests":
            for test in [body["tests"][0], body["tests"][-1]]:
                self.references.setdefault(test["id"], None)
                if reply:
                    self.references[test["id"]] = test["reference"]
            if reply and test["reference"] == "1":
                self.short_suites.append([each["id"] for each in body["tests"]])
        return reply

    def fill(self, kinds, rng):
        """Sends smaller and smaller uploads, until even small ones are refused."""

        def offer(most):
            return self.send(
                *rng.choice(kinds)(self, rng.choice([most, rng.randint(most // 2, most)])),
                key=f"key-{next(serial)}" if self.is_crowd or rng.random() < 0.5 else None,
            )

        fill([BATCH, 2_000, 200], offer)

    def check_saved(self):
        assert {run["id"] for run in service.get_all("/runs", "runs")} == self.runs
        for id, reference in self.references.items():
            status, test = service.send("rig", "GET", f"/tests/{id}")
            assert (status, test.get("reference")) == (200 if reference else 404, reference), id


def review(largest, widespread):
    """Takes a run with one group of a full batch, and one with a group for each of its tests."""
    for member in ["developer", "specialist", "admin"]:
        service.log_in(member)
    assert len(service.get(widespread)["groups"]) == BATCH
    [group] = service.get(largest)["groups"]
    assert group["size"] == BATCH
    path = f"{largest}/groups/{group['function']}/{group['kind']}"
    assert len(service.get(f"{path}/changes")["changes"]) == 50
    service.call("developer", "PUT", f"{path}/explanation", {"text": LONGEST_PROSE})
    service.call("admin", "DELETE", widespread, status=204)
    uploads.runs.remove(widespread.split("/")[-1])
    return path


def upload(ids, answer):
    run = service.upload(dict.fromkeys(ids, answer))
    uploads.runs.add(run.split("/")[-1])
    return run


RUNS = [Uploads.short_run, Uploads.long_run, Uploads.many_groups]
TESTS = [Uploads.short_tests, Uploads.escaped_tests]

# How many send at once, and the kinds that they draw from in each round.
MIXES = [
    (1, [RUNS + TESTS + [Uploads.corrections]]),
    (1, [[Uploads.short_tests], [Uploads.corrections]]),
    (16, [[Uploads.short_run]]),
]

for number, (senders, rounds) in enumerate(MIXES):
    with Service(STET_MEMORY="512M", DATA=f"data{number}") as service:
        uploads = Uploads(senders)
        uploads.define_suite()
        largest = [upload(ONE, ANSWER) for _ in range(2)]
        widespread = [upload(MANY, ANSWER) for _ in range(2)]

        for kinds in rounds:
            with ThreadPoolExecutor(senders) as pool:
                list(pool.map(lambda seed: uploads.fill(kinds, random.Random(seed)), range(senders)))
        uploads.check_saved()

        group = review(largest[0], widespread[0])
        signed = service.call("specialist", "POST", f"{group}/approve", {"explanation_version": 1})

        service.kill()
        service.start()
        uploads.fill(rounds[-1], random.Random(2027))
        uploads.check_saved()
        assert service.get(group) == signed
        assert service.get(f"/tests/{ONE[7]}")["accepted"] == ANSWER
        service.call("specialist", "POST", f"{review(largest[1], widespread[1])}/reject", {"comment": "Stale."})
        print(f"mix {number}: {len(uploads.runs)} runs", flush=True)

# Reviews may use up the rest of the memory. Uploads are refused in the same way all the while.
with Service(STET_MEMORY="512M") as service:
    uploads = Uploads()
    uploads.define_suite()
    widespread = upload(MANY, "2")
    repeated = uploads.short_run(100)
    assert uploads.send(*repeated, key="first")
    uploads.fill([Uploads.long_run], random.Random(0))

    def explain(n):
        path = f"{widespread}/groups/{MANY[n]}/first_answer/explanation"
        return service.send("developer", "PUT", path, {"text": LONGEST_PROSE})[0]

    for first in range(0, BATCH, 4_000):
        with ThreadPoolExecutor(4) as pool:
            statuses = list(pool.map(explain, range(first, first + 4_000)))
        assert set(statuses) <= {200, 507} and (first >= 12_000 or set(statuses) == {200}), first
        for kind, key in itertools.product(RUNS + TESTS, [None, "unused"]):
            assert not uploads.send(*kind(uploads, BATCH), key=key)
        assert uploads.send(*repeated, key="first")

    assert 507 in statuses, "the memory never filled"
    uploads.check_saved()
