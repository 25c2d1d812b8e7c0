#!/usr/bin/env python3
"""Reviews full batches whose every text is at its longest. Their differences are short."""
import sys

sys.dont_write_bytecode = True
from support.batches import BATCH, longest_names, longest_number, run_of
from support.full_reviews import check_restart, review, review_refined
from support.service import Service

with Service() as service:
    numbers = {"reference": longest_number("3"), "first": longest_number("1"), "closer": longest_number("2")}
    review(service, "one-group", **numbers)
    review(service, "many-groups", **numbers, in_one_group=False)

    # These numbers are of a usual length, to set the other times beside.
    root = "1.4142135623730950488016887242096980785697"
    review_refined(
        service, "usual-refined", reference=root[:22], refined=root,
        accepted="1.414213561", answer="1.414213562", limit={"digits": 10, "ulps": "1"},
    )

    digits = longest_number("")[:-2]
    review_refined(
        service, "refined", reference=digits + "3", refined=digits + "34",
        accepted=digits + "10", answer=digits + "20", limit={"digits": 100, "ulps": "0", "absolute": digits},
    )

    # A waiver's answers are also measured against the reference that they were compared with.
    far = "2" + digits[1:]
    review_refined(
        service, "refined-waiver", reference=digits + "3", refined=digits + "34",
        accepted=far + "10", answer=far + "00", limit={"digits": 100, "ulps": "0"}, kind="over_limit",
    )

    # Only the group's last test is at fault, so every answer is judged before that one is named.
    review_refined(
        service, "refused", reference=digits, refined=digits + "4",
        accepted=digits + "9", answer=digits + "0", limit={"digits": 1, "ulps": "1"}, belying=digits + "45",
    )

    too_many = run_of(dict.fromkeys(longest_names("t", BATCH + 1), "1"))
    service.call("rig", "POST", "/runs", too_many, status=400)

    check_restart(service, run_count=12)
