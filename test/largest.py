#!/usr/bin/env python3
"""Sends the largest requests that the limits allow through each route."""
import sys
import time
from contextlib import contextmanager

sys.dont_write_bytecode = True
from support.service import Service

BATCH = 20_000


@contextmanager
def timed(what):
    began = time.monotonic()
    yield
    print(f"{what}: {time.monotonic() - began:.2f} s", flush=True)


def first_changes(group, count):
    """A page of very long differences ends early, so this may take several."""
    listed, cursor = [], ""
    while cursor is not None and len(listed) < count:
        page = service.get(f"{group}/changes?limit={count - len(listed)}&from={cursor}")
        listed += page["changes"]
        cursor = page["next"]
    return listed


def review(name, function_of, reference, first, second):
    """Takes a full batch through a first answer and then a closer one. Every text is at its longest."""
    ids = [f"{name}-{n:05}".ljust(64, "x") for n in range(BATCH)]
    functions = [function_of(n).ljust(64, "x") for n in range(BATCH)]
    tests = [
        {"id": id, "function": function, "input": "9" * 500, "reference": reference}
        for id, function in zip(ids, functions)
    ]
    with timed(f"{name}: define"):
        assert service.define(tests)["added"] == BATCH

    for answer, kind in [(first, "first_answer"), (second, "closer")]:
        with timed(f"{name}: upload"):
            run = service.upload(dict.fromkeys(ids, answer))
        with timed(f"{name}: show the run"):
            groups = service.get(run)["groups"]
        assert sum(group["size"] for group in groups) == BATCH

        group = f"{run}/groups/{functions[0]}/{kind}"
        with timed(f"{name}: list 200 changes"):
            listed = first_changes(group, 200)
        assert [change["test"] for change in listed] == ids[: min(200, functions.count(functions[0]))]
        with timed(f"{name}: approve"):
            service.explain_and_approve(group)
        assert service.get(f"/tests/{ids[0]}")["accepted"] == answer

    spare = service.upload(dict.fromkeys(ids, first))
    with timed(f"{name}: delete a run"):
        service.call("admin", "DELETE", spare, status=204)


with Service() as service:
    digits = "1." + "7" * 197
    review("one-group", lambda _: "sin", digits + "3", digits + "1", digits + "2")
    review("many-groups", lambda n: f"f{n}-", digits + "3", digits + "1", digits + "2")

    # Each of these differences has about 20,000 digits.
    digits = "7" * 194
    review("widest", lambda _: "exp", "1e0", digits + "7e9999", digits + "e-9999")

    too_many = [{"test": f"t{n}", "answer": "1"} for n in range(BATCH + 1)]
    service.call("rig", "POST", "/runs", {"firmware": "2.1", "results": too_many}, status=400)

    service.kill()
    with timed("restart"):
        service.start()
    assert len(service.get("/runs")["runs"]) == 6
