#!/usr/bin/env python3
"""Opens data that earlier versions saved. Its passwords are Service's."""
import sys
from pathlib import Path
from zipfile import ZipFile

sys.dont_write_bytecode = True
from support.service import Service

# This is the first review in README.md, from before replies had members' ids.
ZipFile(Path(__file__).parent / "support/first_version_data.zip").extractall()

with Service(has_members=True) as service:
    ids = {member["name"]: member["id"] for member in service.call("admin", "GET", "/members")["members"]}
    [run] = service.get("/runs")["runs"]
    assert (run["uploaded_by"], run["uploaded_by_id"]) == ("rig", ids["rig"])

    group = service.get(f"/runs/{run['id']}/groups/sqrt/first_answer")
    for part, name in [("explanation", "developer"), ("decision", "specialist")]:
        assert (group[part]["by"], group[part]["by_id"]) == (name, ids[name])
    assert group["status"] == "approved"
    assert service.get("/tests/sqrt-2")["accepted"] == "1.414213562"

# This is from before there were limits. Its last run has five explained groups of each function.
ZipFile(Path(__file__).parent / "support/before_limits_data.zip").extractall("before_limits")
KINDS = ["newly_error", "farther", "first_answer", "display_only", "closer"]

with Service(has_members=True, DATA="before_limits/data") as service:
    assert service.get("/functions")["functions"] == [{"function": name, "limit": None} for name in ["exp", "sqrt"]]
    run = f"/runs/{service.get('/runs')['runs'][0]['id']}"
    shown = [(group["kind"], group["function"], group["status"], group["limit"]) for group in service.get(run)["groups"]]
    assert shown == [(kind, function, "explained", None) for kind in KINDS for function in ["exp", "sqrt"]]

    service.set_limit("exp", digits=10, ulps="1")
    assert [test["id"] for test in service.get("/functions/exp/over_limit")["tests"]] == [f"exp-{n}" for n in range(1, 5)]

    for kind, function, _, _ in shown:
        path = f"{run}/groups/{function}/{kind}"
        group, [change] = service.get(path), service.get(f"{path}/changes")["changes"]
        assert (group["limit"], change["ulps_off"]) == (None, None)

        status, reply = service.send("specialist", "POST", f"{path}/approve", {"explanation_version": 1})
        if function == "exp":
            assert (group["status"], status, reply["error"]) == ("stale", 409, "baseline_changed")
        else:
            assert (group["status"], status, reply["status"]) == ("explained", 200, "approved")

# This is from before refinements. Both tests' groups were explained against 1.41, and then the first
# one's reference became 1.414.
ZipFile(Path(__file__).parent / "support/before_refinements_data.zip").extractall("before_refinements")

with Service(has_members=True, DATA="before_refinements/data") as service:
    run = f"/runs/{service.get('/runs')['runs'][0]['id']}"
    first, second = groups = [f"{run}/groups/{name}/first_answer" for name in ["first", "second"]]
    assert [service.get(group)["status"] for group in groups] == ["stale", "explained"]

    refined = [{"id": name, "function": name, "input": "2", "reference": "1.4142"} for name in ["first", "second"]]
    assert service.define(refined)["updated"] == 2
    approval = {"explanation_version": 1}
    assert service.call("specialist", "POST", f"{first}/approve", approval, 409)["error"] == "baseline_changed"
    assert service.call("specialist", "POST", f"{second}/approve", approval)["status"] == "approved"

# This is from before digits counted from the reference. From 1, its last run answered 2 and 1000.
ZipFile(Path(__file__).parent / "support/before_worst_data.zip").extractall("before_worst")

with Service(has_members=True, DATA="before_worst/data") as service:

    def moves_in(run):
        changes = service.get(f"{run}/groups/moves/farther/changes")["changes"]
        return [(change["answer"], change["moved_at_digit"]) for change in changes]

    run = f"/runs/{service.get('/runs')['runs'][0]['id']}"
    assert moves_in(run) == [("2", 1), ("1000", 2)]
    assert service.get(run)["groups"][-1]["moved_at_digit"] == 1
    assert moves_in(service.upload({"a": "2", "b": "1000"})) == [("1000", -1), ("2", 1)]
    assert service.explain_and_approve(f"{run}/groups/moves/farther")["status"] == "approved"

    # Two waivers show 2 ulps, against a reference that has since been refined to put them millions
    # off. The old program let one be signed.
    signed, explained = groups = [f"{run}/groups/{name}/over_limit" for name in ["signed", "explained"]]
    assert [service.get(group)["status"] for group in groups] == ["approved", "stale"]
    assert [service.get(f"{group}/changes")["changes"][0]["stale"] for group in groups] == [False, True]
    waiver = {"explanation_version": 1, "comment": "It's a known flaw."}
    assert service.call("specialist", "POST", f"{explained}/approve", waiver, 409)["error"] == "baseline_changed"
    assert [service.get(group)["worst"] for group in groups] == [None, None]
