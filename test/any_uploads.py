#!/usr/bin/env python3
"""Fills the smallest server with random uploads of every kind, and then asks for the largest reviews.

Whatever was uploaded, and by however many senders, the reviews have to work. An upload has to be
saved whole, or else refused with 507 and not saved at all. Only one that's sent along with others
may get 500 or 503, and its sender then repeats it under its key.
"""
import itertools
import random
import sys
from concurrent.futures import ThreadPoolExecutor

sys.dont_write_bytecode = True
from support.service import Service

BATCH = 20_000
LONG = "1." + "7" * 197
serial = itertools.count()


def name(text):
    return text.ljust(64, "x")


def tests_of(prefix, size, reference, input="", function=lambda _: "f"):
    tests = [
        {"id": name(f"{prefix}-{n}-"), "function": name(function(n)), "input": input, "reference": reference}
        for n in range(size)
    ]
    return "specialist", "/tests", {"tests": tests}


def run_of(prefix, size, answer):
    results = [{"test": name(f"{prefix}-{n}-"), "answer": answer} for n in range(size)]
    return "rig", "/runs", {"firmware": "2.1", "results": results}


class Uploads:
    """Makes each kind of upload, and remembers what became of those that it sent."""

    def __init__(self, senders=1):
        self.is_crowd = senders > 1
        self.runs, self.references, self.short_suites = set(), {}, []

    def short_run(self, size):
        return run_of("one", size, "2")

    def long_run(self, size):
        return run_of("one", size, LONG + "1")

    def many_groups(self, size):
        return run_of("many", size, LONG + "1")

    def short_tests(self, size):
        return tests_of(f"new{next(serial)}", size, "1", "9" * 200)

    def escaped_tests(self, size):
        """A full batch of these is just under 32 MiB."""
        return tests_of(f"new{next(serial)}", size, LONG, "×" * 190 + "9" * 120)

    def corrections(self, size):
        """Makes short references long, which takes room but adds no test."""
        prefix, added = self.short_suites.pop() if self.short_suites else ("one", 0)
        return tests_of(prefix, added, LONG, "9" * 200) if added else tests_of(prefix, size, LONG + "3")

    def send(self, member, path, body, key=None):
        """Returns whether it was saved."""
        status, reply = service.send(member, "POST", path, body, key)
        while self.is_crowd and status in (500, 503):
            status, reply = service.send(member, "POST", path, body, key)
        is_saved = status == (201 if path == "/runs" else 200)
        assert is_saved or (status, reply["error"]) == (507, "memory"), (path, status, reply)

        if path == "/runs" and is_saved:
            self.runs.add(reply["id"])
        elif path == "/tests":
            for test in [body["tests"][0], body["tests"][-1]]:
                self.references.setdefault(test["id"], None)
                if is_saved:
                    self.references[test["id"]] = test["reference"]
            if is_saved and test["reference"] == "1":
                self.short_suites.append((test["id"].split("-")[0], len(body["tests"])))
        return is_saved

    def fill(self, kinds, rng):
        """Sends smaller and smaller uploads, until even small ones are refused."""
        for most in [BATCH, 2_000, 200]:
            while self.send(
                *rng.choice(kinds)(self, rng.choice([most, rng.randint(most // 2, most)])),
                key=f"key-{next(serial)}" if self.is_crowd or rng.random() < 0.5 else None,
            ):
                pass

    def check_saved(self):
        assert {run["id"] for run in service.get_all("/runs", "runs")} == self.runs
        for id, reference in self.references.items():
            status, test = service.send("rig", "GET", f"/tests/{id}")
            assert (status, test.get("reference")) == (200 if reference else 404, reference), id


def review(largest, widespread):
    """Takes a run with one group of a full batch, and one with a group for each of its tests."""
    for member in ["developer", "specialist", "admin"]:
        service.log_in(member)
    assert len(service.get(widespread)["groups"]) == BATCH
    [group] = service.get(largest)["groups"]
    assert group["size"] == BATCH
    path = f"{largest}/groups/{group['function']}/{group['kind']}"
    assert len(service.get(f"{path}/changes")["changes"]) == 50
    service.call("developer", "PUT", f"{path}/explanation", {"text": "x" * 10_000})
    service.call("admin", "DELETE", widespread, status=204)
    uploads.runs.remove(widespread.split("/")[-1])
    return path


def upload(prefix, answer):
    run = service.call("rig", "POST", "/runs", run_of(prefix, BATCH, answer)[2], 201)["id"]
    uploads.runs.add(run)
    return f"/runs/{run}"


RUNS = [Uploads.short_run, Uploads.long_run, Uploads.many_groups]
TESTS = [Uploads.short_tests, Uploads.escaped_tests]

# How many send at once, and the kinds that they draw from in each round.
MIXES = [
    (1, [RUNS + TESTS + [Uploads.corrections]]),
    (1, [[Uploads.short_tests], [Uploads.corrections]]),
    (16, [[Uploads.short_run]]),
]

for number, (senders, rounds) in enumerate(MIXES):
    with Service(STET_MEMORY="512M", DATA=f"data{number}") as service:
        uploads = Uploads(senders)
        assert uploads.send(*tests_of("one", BATCH, LONG + "3"))
        assert uploads.send(*tests_of("many", BATCH, LONG + "3", function=lambda n: f"f{n}-"))
        largest = [upload("one", LONG + "1") for _ in range(2)]
        widespread = [upload("many", LONG + "1") for _ in range(2)]

        for kinds in rounds:
            with ThreadPoolExecutor(senders) as pool:
                list(pool.map(lambda seed: uploads.fill(kinds, random.Random(seed)), range(senders)))
        uploads.check_saved()

        group = review(largest[0], widespread[0])
        signed = service.call("specialist", "POST", f"{group}/approve", {"explanation_version": 1})

        service.kill()
        service.start()
        uploads.fill(rounds[-1], random.Random(2027))
        uploads.check_saved()
        assert service.get(group) == signed
        assert service.get(f"/tests/{name('one-7-')}")["accepted"] == LONG + "1"
        service.call("specialist", "POST", f"{review(largest[1], widespread[1])}/reject", {"comment": "Stale."})
        print(f"mix {number}: {len(uploads.runs)} runs", flush=True)

# Reviews may use up the rest of the memory. Uploads are refused in the same way all the while.
with Service(STET_MEMORY="512M") as service:
    uploads = Uploads()
    assert uploads.send(*tests_of("one", BATCH, LONG + "3"))
    assert uploads.send(*tests_of("many", BATCH, LONG + "3", function=lambda n: f"f{n}-"))
    widespread = upload("many", "2")
    repeated = uploads.short_run(100)
    assert uploads.send(*repeated, key="first")
    uploads.fill([Uploads.long_run], random.Random(0))

    def explain(n):
        path = f"{widespread}/groups/{name(f'f{n}-')}/first_answer/explanation"
        return service.send("developer", "PUT", path, {"text": "x" * 10_000})[0]

    for first in range(0, BATCH, 4_000):
        with ThreadPoolExecutor(4) as pool:
            statuses = list(pool.map(explain, range(first, first + 4_000)))
        assert set(statuses) <= {200, 507} and (first >= 12_000 or set(statuses) == {200}), first
        for kind, key in itertools.product(RUNS + TESTS, [None, "unused"]):
            assert not uploads.send(*kind(uploads, BATCH), key=key)
        assert uploads.send(*repeated, key="first")

    assert 507 in statuses, "the memory never filled"
    uploads.check_saved()
