#!/usr/bin/env python3
"""Opens data that was saved before replies had members' ids, and reads its signature.

The first version saved it, by the first review in README.md. Its passwords are Service's.
"""
import sys
from pathlib import Path
from zipfile import ZipFile

sys.dont_write_bytecode = True
from support.service import Service

ZipFile(Path(__file__).parent / "support/first_version_data.zip").extractall()

with Service(has_members=True) as service:
    ids = {member["name"]: member["id"] for member in service.call("admin", "GET", "/members")["members"]}
    [run] = service.get("/runs")["runs"]
    assert (run["uploaded_by"], run["uploaded_by_id"]) == ("rig", ids["rig"])

    group = service.get(f"/runs/{run['id']}/groups/sqrt/first_answer")
    for part, name in [("explanation", "developer"), ("decision", "specialist")]:
        assert (group[part]["by"], group[part]["by_id"]) == (name, ids[name])
    assert group["status"] == "approved"
    assert service.get("/tests/sqrt-2")["accepted"] == "1.414213562"
