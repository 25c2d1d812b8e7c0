#!/usr/bin/env python3
"""Reviews full batches whose every difference has about 20,000 digits."""
import sys

sys.dont_write_bytecode = True
from support.batches import LEAST, MOST, longest_names, tests_of
from support.full_reviews import check_restart, review, review_refined, timed
from support.service import Service


def review_waivers(service):
    """Judges the answers by the limits that take the most work."""
    ids = longest_names("exp")
    service.define(tests_of(ids, LEAST, "exp"))
    service.set_limit("exp", digits=100, ulps=LEAST, absolute=LEAST)
    with timed("waiver: upload"):
        run = service.upload(dict.fromkeys(ids, MOST))

    group = f"{run}/groups/exp/over_limit"
    with timed("waiver: list changes"):
        changes = service.get(f"{group}/changes?limit=200")["changes"]
    digits, exponent = changes[0]["is_off_by"].split("e")
    ulps_off = f"{digits}e{int(exponent) + 9999 - 193 + 99}"
    assert len(digits) > 20_000 and {change["ulps_off"] for change in changes} == {ulps_off}
    with timed("waiver: approve"):
        signed = service.explain_and_approve(group, comment="It's a known flaw.")
    assert signed["worst"] == changes[0]

    path = "/functions/exp/over_limit?limit=200"
    with timed("waiver: list, with all over"):
        page = service.get(path)
    assert page["next"] and {test["ulps_off"] for test in page["tests"]} == {ulps_off}

    # These moves are short, but each distance is of the widest. The worst answer moves least.
    with timed("waiver: upload again"):
        run = service.upload(dict.fromkeys(ids, "1e9999") | {ids[-1]: "6" + MOST[1:]})
    group = f"{run}/groups/exp/over_limit"
    assert service.get(f"{group}/changes")["changes"][0]["test"] == ids[0]
    with timed("waiver: show the group"):
        worst = service.get(group)["worst"]
    assert worst["test"] == ids[-1] and len(worst["is_off_by"]) > 20_000
    with timed("waiver: reject"):
        rejected = service.call("specialist", "POST", f"{group}/reject", {"comment": "Far off."})
    assert rejected["worst"] == worst

    # One page now has to go through every test.
    service.set_limit("exp", digits=100, ulps=MOST, absolute=MOST)
    with timed("waiver: list, with none over"):
        assert service.get(path) == {"tests": [], "next": None}


with Service() as service:
    review(service, "one-group", reference="1e0", first=MOST, closer=LEAST)
    review_waivers(service)

    numbers = {"refined": LEAST, "accepted": "-" + MOST[1:], "answer": "9" * 190 + "e9999"}
    review_refined(
        service, "refined", reference="1e9999", **numbers, limit={"digits": 100, "ulps": LEAST, "absolute": MOST}
    )
    review_refined(
        service, "refined-waiver", reference="0", **numbers, limit={"digits": 100, "ulps": "0"}, kind="over_limit"
    )

    check_restart(service, run_count=8)
