#!/usr/bin/env python3
"""Fills the smallest server with runs whose every group holds the longest limit, and then reviews."""
import sys
from concurrent.futures import ThreadPoolExecutor

sys.dont_write_bytecode = True
from support.batches import BATCH, LONGEST_PROSE, longest_name, longest_names, longest_number, run_of, tests_of
from support.service import Service, fill

REFERENCE, ANSWER = longest_number("3"), longest_number("1")
TINY = "." + "0" * 198
MANY, ONE = longest_names("f"), longest_names("t")
FUNCTION = longest_name("g")


def set_limit(function, digits=100):
    return service.set_limit(function, digits=digits, ulps=TINY + "0", absolute=TINY + "1")


with Service(STET_MEMORY="512M") as service:
    service.define(tests_of(MANY, REFERENCE))
    service.define(tests_of(ONE, REFERENCE, FUNCTION))
    with ThreadPoolExecutor(8) as pool:
        limits = dict(zip(MANY + [FUNCTION], pool.map(set_limit, MANY + [FUNCTION])))

    largest = service.upload(dict.fromkeys(ONE, ANSWER))
    widespread = service.upload(dict.fromkeys(MANY, ANSWER))
    fill([BATCH, 2_000, 200], lambda size: service.offer("/runs", run_of(dict.fromkeys(MANY[:size], ANSWER))))

    listed = service.get_all("/functions", "functions")
    assert [(each["function"], each["limit"]) for each in listed] == list(limits.items())
    shown = [(group["function"], group["kind"], group["limit"]) for group in service.get(widespread)["groups"]]
    assert shown == [(function, "over_limit", limits[function]) for function in MANY]

    service.explain_and_approve(f"{largest}/groups/{FUNCTION}/over_limit", comment=LONGEST_PROSE)
    assert [test["id"] for test in service.get_all(f"/functions/{FUNCTION}/over_limit", "tests")] == ONE
    assert set_limit(MANY[0], digits=99)["version"] == 2
    service.call("admin", "DELETE", widespread, status=204)
