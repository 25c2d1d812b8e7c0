"""Takes a full batch through a review, and prints each step's time. Every name and input is at its longest."""
import time
from contextlib import contextmanager

from support.batches import BATCH, LONGEST_INPUT, LONGEST_PROSE, longest_name, longest_names, tests_of


@contextmanager
def timed(what):
    began = time.monotonic()
    yield
    print(f"{what}: {time.monotonic() - began:.2f} s", flush=True)


def first_changes(service, group, count):
    """A page of very long differences ends early, so this may take several."""
    listed, cursor = [], ""
    while cursor is not None and len(listed) < count:
        page = service.get(f"{group}/changes?limit={count - len(listed)}&from={cursor}")
        listed += page["changes"]
        cursor = page["next"]
    return listed


def review(service, name, reference, first, closer, in_one_group=True):
    """Approves a first answer and then a closer one, and deletes a third run."""
    ids = longest_names(name)
    tests = tests_of(ids, reference, longest_name(name) if in_one_group else None, LONGEST_INPUT)
    with timed(f"{name}: define"):
        assert service.define(tests)["added"] == BATCH

    for answer, kind in [(first, "first_answer"), (closer, "closer")]:
        with timed(f"{name}: upload"):
            run = service.upload(dict.fromkeys(ids, answer))
        with timed(f"{name}: show the run"):
            groups = service.get(run)["groups"]
        assert sum(group["size"] for group in groups) == BATCH

        group = f"{run}/groups/{tests[0]['function']}/{kind}"
        with timed(f"{name}: list 200 changes"):
            listed = first_changes(service, group, 200)
        assert [change["test"] for change in listed] == ids[: 200 if in_one_group else 1]
        with timed(f"{name}: approve"):
            service.explain_and_approve(group)
        assert service.get(f"/tests/{ids[0]}")["accepted"] == answer

    spare = service.upload(dict.fromkeys(ids, first))
    with timed(f"{name}: delete a run"):
        service.call("admin", "DELETE", spare, status=204)


def review_refined(service, name, reference, refined, accepted, answer, limit, kind="closer", belying=None):
    """Refines every reference under a group, which then has all of its answers to judge again.

    It's approved, unless its last test is then given the reference `belying`.
    """
    ids, function = longest_names(name), longest_name(name)
    with timed(f"{name}: define"):
        service.define(tests_of(ids, reference, function, LONGEST_INPUT))
    service.explain_and_approve(f"{service.upload(dict.fromkeys(ids, accepted))}/groups/{function}/first_answer")
    service.set_limit(function, **limit)
    with timed(f"{name}: upload"):
        run = service.upload(dict.fromkeys(ids, answer))
    with timed(f"{name}: refine"):
        assert service.define(tests_of(ids, refined, function, LONGEST_INPUT))["updated"] == BATCH

    with timed(f"{name}: show the run"):
        [shown] = service.get(run)["groups"]
    assert (shown["kind"], shown["size"], shown["status"]) == (kind, BATCH, "unexplained")

    group = f"{run}/groups/{function}/{kind}"
    with timed(f"{name}: list changes"):
        changes = service.get(f"{group}/changes?limit=200")["changes"]
    assert {(change["reference"], change["stale"]) for change in changes} == {(reference, False)}

    with timed(f"{name}: explain"):
        service.call("developer", "PUT", f"{group}/explanation", {"text": LONGEST_PROSE})
    approval = {"explanation_version": 1, "comment": "It's a known flaw." if kind == "over_limit" else None}
    if belying:
        service.define(tests_of(ids[-1:], belying, function, LONGEST_INPUT))
        with timed(f"{name}: refuse"):
            refusal = service.call("specialist", "POST", f"{group}/approve", approval, 409)
        assert ids[-1] in refusal["message"].split()
        return

    with timed(f"{name}: approve"):
        service.call("specialist", "POST", f"{group}/approve", approval)
    test = service.get(f"/tests/{ids[-1]}")
    assert (test["accepted"], test["reference"]) == (answer, refined)


def check_restart(service, run_count):
    service.kill()
    with timed("restart"):
        service.start()
    assert len(service.get("/runs")["runs"]) == run_count
