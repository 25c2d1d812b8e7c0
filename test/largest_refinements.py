#!/usr/bin/env python3
"""Refines a full batch of references under a group, which then has every answer to judge again."""
import sys
import time

sys.dont_write_bytecode = True
from support.service import Service

BATCH = 20_000


def review(name, reference, refined, accepted, answer, kind="closer", belying=None, **limit):
    def timed(what, call):
        began = time.monotonic()
        result = call()
        print(f"{name}: {what}: {time.monotonic() - began:.2f} s", flush=True)
        return result

    ids = [f"{name}-{n:05}".ljust(64, "x") for n in range(BATCH)]

    def define(reference):
        return service.define([{"id": id, "function": name, "input": "9" * 500, "reference": reference} for id in ids])

    timed("define", lambda: define(reference))
    service.explain_and_approve(f"{service.upload(dict.fromkeys(ids, accepted))}/groups/{name}/first_answer")
    service.set_limit(name, **limit)
    run = timed("upload", lambda: service.upload(dict.fromkeys(ids, answer)))
    assert timed("refine", lambda: define(refined))["updated"] == BATCH

    [shown] = timed("show the run", lambda: service.get(run))["groups"]
    assert (shown["kind"], shown["size"], shown["status"]) == (kind, BATCH, "unexplained")

    group = f"{run}/groups/{name}/{kind}"
    changes = timed("list changes", lambda: service.get(f"{group}/changes?limit=200"))["changes"]
    assert {(change["reference"], change["stale"]) for change in changes} == {(reference, False)}

    timed("explain", lambda: service.call("developer", "PUT", f"{group}/explanation", {"text": "x" * 10_000}))
    approval = {"explanation_version": 1, "comment": "It's a known flaw." if kind == "over_limit" else None}
    if belying:
        service.define([{"id": ids[-1], "function": name, "input": "9" * 500, "reference": belying}])
        refusal = timed("refuse", lambda: service.call("specialist", "POST", f"{group}/approve", approval, 409))
        assert ids[-1] in refusal["message"].split()
        return

    timed("approve", lambda: service.call("specialist", "POST", f"{group}/approve", approval))
    test = service.get(f"/tests/{ids[-1]}")
    assert (test["accepted"], test["reference"]) == (answer, refined)


with Service() as service:
    root = "1.4142135623730950488016887242096980785697"
    review("usual", root[:22], root, "1.414213561", "1.414213562", digits=10, ulps="1")

    digits = "1." + "7" * 196
    review("longest", digits + "3", digits + "34", digits + "10", digits + "20", digits=100, ulps="0", absolute=digits)

    # Written out, each of these differences would have about 20,000 digits.
    least, most = "7" * 194 + "e-9999", "7" * 195 + "e9999"
    review("widest", "1e9999", least, "-" + most[1:], "9" * 190 + "e9999", digits=100, ulps=least, absolute=most)

    # A waiver's answers are also measured against the reference that they were compared with.
    waived = {"kind": "over_limit", "digits": 100, "ulps": "0"}
    review("longest-waiver", digits + "3", digits + "34", "2" + digits[1:] + "10", "2" + digits[1:] + "00", **waived)
    review("widest-waiver", "0", least, "-" + most[1:], "9" * 190 + "e9999", **waived)

    # Only the group's last test is at fault, so every answer is judged before that one is named.
    review("refused", digits, digits + "4", digits + "9", digits + "0", belying=digits + "45", digits=1, ulps="1")
