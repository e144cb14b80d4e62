#!/usr/bin/env python3
"""Opens a register that an earlier version of the program wrote, with the built server.

The server of commit ce55342 wrote data/old-register.tar.gz, and gave Rita the replies in
data/old-answers.json. Ann owns `yard`, and Cora has three pending applications that couldn't be made today:

1. a transfer that has 12 revisions, and sells half to b12
2. a release of charge 99
3. a completion that makes a charge, and releases charge 3
"""
import json
import sys
import tarfile
from fractions import Fraction
from pathlib import Path

sys.dont_write_bytecode = True
from harness import Server, call, owners, send

DATA = Path(__file__).parent / "data"
PENDING = "/parcels/yard/applications"


def refusal(name, path, body):
    status, reply = send(name, path, body)
    return status, reply.get("error")


with tarfile.open(DATA / "old-register.tar.gz") as archive:
    archive.extractall()
with Server():
    for path, answer in json.loads((DATA / "old-answers.json").read_text()).items():
        assert call("rita", path) == answer, path

    same = {"dealing": call("cora", f"{PENDING}/1")["dealing"]}
    assert refusal("cora", f"{PENDING}/1/revise", same) == (409, "too_many_revisions")
    assert len(call("rita", f"{PENDING}/1/record", {"revisions": 12})["revisions"]) == 12
    assert owners("yard") == {"ann": Fraction(1, 2), "b12": Fraction(1, 2)}

    assert refusal("rita", f"{PENDING}/2/record", {}) == (409, "no_such_charge")
    assert send("cora", f"{PENDING}/2/withdraw", {})[0] == 200

    assert call("rita", f"{PENDING}/3/record", {})["decisions"][0]["entry"] == 3
    assert call("sam", "/parcels/yard")["charges"] == []
