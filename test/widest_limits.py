#!/usr/bin/env python3
"""Judges a full batch of the widest differences by the limits that take the most work."""
import sys
import time

sys.dont_write_bytecode = True
from support.service import Service

IDS = [f"t{n:05}" for n in range(20_000)]
LEAST = "7" * 194 + "e-9999"
MOST = "7" * 195 + "e9999"


def timed(what, call):
    began = time.monotonic()
    result = call()
    print(f"{what}: {time.monotonic() - began:.2f} s", flush=True)
    return result


with Service() as service:
    service.define([{"id": id, "function": "exp", "input": "", "reference": LEAST} for id in IDS])
    service.set_limit("exp", digits=100, ulps=LEAST, absolute=LEAST)
    run = timed("upload", lambda: service.upload(dict.fromkeys(IDS, MOST)))

    group = f"{run}/groups/exp/over_limit"
    changes = timed("list changes", lambda: service.get(f"{group}/changes?limit=200"))["changes"]
    digits, exponent = changes[0]["is_off_by"].split("e")
    ulps_off = f"{digits}e{int(exponent) + 9999 - 193 + 99}"
    assert len(digits) > 20_000 and {change["ulps_off"] for change in changes} == {ulps_off}
    signed = timed("approve", lambda: service.explain_and_approve(group, comment="It's a known flaw."))
    assert signed["worst"] == changes[0]

    path = "/functions/exp/over_limit?limit=200"
    page = timed("list, with all over", lambda: service.get(path))
    assert page["next"] and {test["ulps_off"] for test in page["tests"]} == {ulps_off}

    # These moves are short, but each distance is of the widest. The worst answer moves least.
    answers = dict.fromkeys(IDS, "1e9999") | {IDS[-1]: "6" + MOST[1:]}
    run = timed("upload again", lambda: service.upload(answers))
    group = f"{run}/groups/exp/over_limit"
    assert service.get(f"{group}/changes")["changes"][0]["test"] == IDS[0]
    worst = timed("show the group", lambda: service.get(group))["worst"]
    assert worst["test"] == IDS[-1] and len(worst["is_off_by"]) > 20_000
    rejected = timed("reject", lambda: service.call("specialist", "POST", f"{group}/reject", {"comment": "Far off."}))
    assert rejected["worst"] == worst

    # One page now has to go through every test.
    service.set_limit("exp", digits=100, ulps=MOST, absolute=MOST)
    assert timed("list, with none over", lambda: service.get(path)) == {"tests": [], "next": None}
