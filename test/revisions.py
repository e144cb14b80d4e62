#!/usr/bin/env python3
"""Revises as much as the built server allows, and measures what that stores.

Each revision has a new idempotency key, so the server also keeps its reply.
"""
import json
import sys
import uuid
from collections import Counter
from concurrent.futures import ThreadPoolExecutor
from fractions import Fraction
from pathlib import Path

sys.dont_write_bytecode = True
from harness import Server, call, charge, complete, completion, lodge, owners, path_of, register, send, transfer

SHARE = Fraction(3**622, 7**354)


def stored():
    """The size of the store's log. While that's being rewritten, part of a copy lies beside it."""
    return max(file.stat().st_size for file in Path("data").iterdir())


def revise(name, path, dealing):
    return send(name, f"{path}/revise", {"dealing": dealing}, key=str(uuid.uuid4()))


def many_small():
    """4,000 revisions take a few KB each, however they're spread over applications."""
    register("loop", {"ann": Fraction(1)})
    complete("loop", charge("ann", "1"))
    release, before, done = {"type": "release", "charge": 2}, stored(), 0
    while done < 4000:
        path = lodge("loop", release, name="carl")
        while done < 4000 and (answer := revise("carl", path, release))[0] == 200:
            done += 1
        assert answer[0] == 200 or answer[1]["error"] == "too_many_revisions", answer
    assert stored() - before < 20_000_000, f"they stored {stored() - before} bytes"


def largest(n):
    """A completion that nearly fills a body, and sells the long share to buyer n 80 times over."""
    step = transfer(*[("a" * 64, f"{n:064}", SHARE)] * 4)
    return json.loads(json.dumps(completion([step] * 20), default=str))


def fill_the_day():
    """Returns the dealings that were accepted, by their application's number and their revision's."""
    register("slips", {"a" * 64: Fraction(1)})
    size = len(json.dumps(largest(0), separators=(",", ":")))
    before, used, accepted = stored(), Counter(), {}
    with ThreadPoolExecutor(8) as pool:
        while True:
            status, lodged = send("cora", "/parcels/slips/applications", {"dealing": largest(0)})
            if status != 201:
                break
            used[lodged["lodged_at"][:10]] += size
            kept = accepted[lodged["number"]] = {0: largest(0)}
            path = path_of(lodged)
            dealings = [largest(n) for n in range(1, 17)]
            replies, refusals = pool.map(lambda dealing: revise("cora", path, dealing), dealings), set()
            for dealing, (status, reply) in zip(dealings, replies):
                if status == 200:
                    kept[len(reply["revisions"])] = dealing
                    used[reply["revisions"][-1]["at"][:10]] += size
                else:
                    refusals.add((status, reply["error"]))
            assert refusals == {(409, "too_many_revisions" if max(kept) == 10 else "too_many_bytes")}
            assert max(used.values()) <= 5_000_000
    assert (status, lodged["error"]) == (409, "too_many_bytes") and max(used.values()) > 5_000_000 - size
    assert stored() - before < 10 * sum(used.values()), f"they stored {stored() - before} bytes"
    return accepted


def queue():
    items, cursor = [], ""
    while cursor is not None:
        page = call("rita", f"/applications?limit=200&from={cursor}")
        items, cursor = items + page["items"], page["next"]
    return items


with Server() as server:
    many_small()
    accepted = fill_the_day()
    server.crash_and_restart()

    shown = [item for item in queue() if item["parcel"] == "slips"]
    assert accepted == {
        item["number"]: dict(enumerate([it["was"] for it in item["revisions"]] + [item["dealing"]])) for item in shown
    }
    call("rita", "/parcels/slips/applications/1/record", {"revisions": 10})
    assert owners("slips")[shown[0]["dealing"]["steps"][0]["moves"][0]["to"]] == 80 * SHARE
