#!/usr/bin/env python3
"""A rig fills the smallest server with ordinary runs, and the reviews go on."""
import sys

sys.dont_write_bytecode = True
from support.batches import BATCH, run_of
from support.service import Service, fill

FUNCTIONS = [f"f{n}" for n in range(12)]


def digits(n, threes):
    return f"1.{n:05}" + "3" * threes


def suite(prefix):
    return [
        {"id": f"{prefix}{n}", "function": FUNCTIONS[n % 12], "input": str(n), "reference": digits(n, 30)}
        for n in range(BATCH)
    ]


def usual_run(size, threes=16):
    return run_of({f"t{n}": digits(n, threes) for n in range(size)})


def listed_runs():
    return [f"/runs/{run['id']}" for run in reversed(service.get_all("/runs", "runs"))]


with Service(STET_MEMORY="512M") as service:
    service.define(suite("t"))
    first = service.send("rig", "POST", "/runs", usual_run(BATCH), key="first")
    later = fill([BATCH, 2_000, 200, 20], lambda size: service.offer("/runs", usual_run(size)))
    runs = [f"/runs/{run['id']}" for run in [first[1], *later]]
    print(f"{sum(run['changed'] == BATCH for run in later) + 1} full runs fit", flush=True)
    assert service.send("rig", "POST", "/runs", usual_run(BATCH), key="first") == first
    assert listed_runs() == runs
    assert service.call("specialist", "POST", "/tests", {"tests": suite("new")}, 507)["error"] == "memory"
    assert {test["id"] for test in service.get_all("/tests", "tests")} == {f"t{n}" for n in range(BATCH)}

    # One new test is enough to refuse a batch, and one that adds none is still taken.
    corrected = [dict(test, reference=test["reference"] + "3") for test in suite("t")]
    mixed = {"tests": corrected[1:] + suite("new")[:1]}
    assert service.call("specialist", "POST", "/tests", mixed, 507)["error"] == "memory"
    assert service.get("/tests/t7")["reference"] == digits(7, 30)
    assert service.define(suite("t"))["unchanged"] == BATCH

    service.log_in("developer")
    service.log_in("specialist")
    groups = [f"{runs[0]}/groups/{function}/first_answer" for function in FUNCTIONS]
    signed = [service.explain_and_approve(group) for group in groups]
    service.call("specialist", "POST", f"{runs[1]}/groups/f0/first_answer/reject", {"comment": "A copy."})
    assert service.get("/tests/t7")["accepted"] == digits(7, 16)

    assert service.define([corrected[7]])["updated"] == 1

    assert service.set_limit("f0", digits=30, ulps="1")["version"] == 1
    assert len(service.get_all("/functions/f0/over_limit", "tests")) == len(range(0, BATCH, 12))
    assert service.set_limit("f0", digits=20, ulps="1")["version"] == 2

    service.call("admin", "DELETE", runs[2], status=204)
    service.call("admin", "GET", runs[2], status=404)
    assert service.call("admin", "DELETE", runs[0], status=409)["error"] == "already_decided"

    service.kill()
    service.start()
    for run in runs[3:]:
        service.call("admin", "DELETE", run, status=204)
    assert listed_runs() == runs[:2]

    closer = service.call("rig", "POST", "/runs", usual_run(BATCH, threes=17), 201)
    shown = service.get(f"/runs/{closer['id']}")["groups"]
    assert closer["changed"] == BATCH == sum(group["size"] for group in shown if group["kind"] == "closer")
    assert [service.get(group) for group in groups] == signed
