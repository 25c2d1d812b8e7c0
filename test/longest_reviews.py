#!/usr/bin/env python3
"""Reads and deletes runs that have the most groups, each with the longest explanation and comment."""
import sys
from concurrent.futures import ThreadPoolExecutor

sys.dont_write_bytecode = True
from support.batches import LONGEST_PROSE, longest_names, tests_of
from support.service import Service

FUNCTIONS = longest_names("f")


def send_to_each_group(run, member, method, action, body):
    def send(function):
        service.call(member, method, f"{run}/groups/{function}/first_answer/{action}", body)

    with ThreadPoolExecutor(8) as pool:
        list(pool.map(send, FUNCTIONS))


def explained_run():
    run = service.upload(dict.fromkeys(FUNCTIONS, "2"))
    send_to_each_group(run, "developer", "PUT", "explanation", {"text": LONGEST_PROSE})
    return run


with Service() as service:
    service.define(tests_of(FUNCTIONS, reference="1"))

    spare = explained_run()
    service.call("admin", "DELETE", spare, status=204)

    decided = explained_run()
    send_to_each_group(decided, "specialist", "POST", "reject", {"comment": LONGEST_PROSE})
    shown = [(group["function"], group["status"]) for group in service.get(decided)["groups"]]
    assert shown == [(function, "rejected") for function in FUNCTIONS]
    assert service.call("admin", "DELETE", decided, status=409)["error"] == "already_decided"
