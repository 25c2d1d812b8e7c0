#!/usr/bin/env python3
"""Fills the smallest server with runs whose every group holds the longest limit, and then reviews."""
import sys
from concurrent.futures import ThreadPoolExecutor

sys.dont_write_bytecode = True
from support.service import Service

BATCH = 20_000
LONG = "1." + "7" * 197
TINY = "." + "0" * 198
MANY = [f"f{n:05}".ljust(64, "x") for n in range(BATCH)]
ONE = [f"t{n:05}".ljust(64, "x") for n in range(BATCH)]
FUNCTION = "g" * 64


def set_limit(function, digits=100):
    return service.set_limit(function, digits=digits, ulps=TINY + "0", absolute=TINY + "1")


def fill(size):
    run = {"firmware": "2.1", "results": [{"test": test, "answer": LONG + "1"} for test in MANY[:size]]}
    while (sent := service.send("rig", "POST", "/runs", run))[0] == 201:
        pass
    assert (sent[0], sent[1]["error"]) == (507, "memory"), sent


with Service(STET_MEMORY="512M") as service:
    service.define([{"id": name, "function": name, "input": "", "reference": LONG + "3"} for name in MANY])
    service.define([{"id": id, "function": FUNCTION, "input": "", "reference": LONG + "3"} for id in ONE])
    with ThreadPoolExecutor(8) as pool:
        limits = dict(zip(MANY + [FUNCTION], pool.map(set_limit, MANY + [FUNCTION])))

    largest = service.upload(dict.fromkeys(ONE, LONG + "1"))
    widespread = service.upload(dict.fromkeys(MANY, LONG + "1"))
    for size in [BATCH, 2_000, 200]:
        fill(size)

    listed = service.get_all("/functions", "functions")
    assert [(each["function"], each["limit"]) for each in listed] == list(limits.items())
    shown = [(group["function"], group["kind"], group["limit"]) for group in service.get(widespread)["groups"]]
    assert shown == [(function, "over_limit", limits[function]) for function in MANY]

    service.explain_and_approve(f"{largest}/groups/{FUNCTION}/over_limit", comment="x" * 10_000)
    assert [test["id"] for test in service.get_all(f"/functions/{FUNCTION}/over_limit", "tests")] == ONE
    assert set_limit(MANY[0], digits=99)["version"] == 2
    service.call("admin", "DELETE", widespread, status=204)
