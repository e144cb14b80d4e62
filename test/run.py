#!/usr/bin/env python3
"""Runs the built server, for what a simulation can't show: real sockets, files and sizes.

Python's own fractions check the server's arithmetic.
"""
import json
import sys
import time
from collections import Counter
from concurrent.futures import ThreadPoolExecutor
from fractions import Fraction

sys.dont_write_bytecode = True
from harness import (
    ROLES, Server, call, charge, complete, lodge, owners, record, register, send, strike, striking, transfer,
    write_tokens,
)
from largest_titles import most_charges, most_owners


def approvals_together():
    register("race", {"ann": Fraction(1)})
    paths = [lodge("race", transfer(("ann", f"b{n}", Fraction(1, 97)))) for n in range(200)]
    with ThreadPoolExecutor(32) as pool:
        statuses = list(pool.map(lambda path: record(path)[0], paths * 2))
    assert (statuses.count(200), statuses.count(409)) == (97, 303)
    assert set(owners("race").values()) == {Fraction(1, 97)}


def long_history():
    register("old", {"ann": Fraction(2, 3), "bo": Fraction(1, 3)})
    complete("old", charge("ann", Fraction(2, 3)))
    for n in range(2000):
        seller, buyer = ("ann", "cy") if n % 2 == 0 else ("cy", "ann")
        complete("old", transfer((seller, buyer, Fraction(1, 7))))
    strike("old", 2)
    assert owners("old") == {"ann": Fraction(2, 3), "bo": Fraction(1, 3)}
    assert len(call("sam", "/parcels/old/history?limit=200")["items"]) == 200
    assert len(call("sam", "/owners/ann/holdings")["items"]) == 2
    assert call("rita", "/applications?status=recorded&limit=200")["next"]


def daily_quota():
    """Lodgings that arrive together stop at exactly 10,000. At midnight the count starts again."""
    register("busy", {"ann": Fraction(1)})
    body = {"dealing": transfer(("ann", "bo", Fraction(1, 2)))}
    lodged, refusals = Counter(), set()
    with ThreadPoolExecutor(32) as pool:
        while not refusals:
            for status, reply in pool.map(lambda _: send("carl", "/parcels/busy/applications", body), range(600)):
                if status == 201:
                    lodged[reply["lodged_at"][:10]] += 1
                else:
                    refusals.add((status, reply["error"]))
            assert max(lodged.values()) <= 10_000
    assert refusals == {(409, "too_many_applications")} and max(lodged.values()) == 10_000
    call("cora", "/parcels/busy/applications", body)


def daily_bytes():
    """The largest dealings, arriving together on two parcels, stop at 5,000,000 bytes in a day."""
    for parcel in ["bulk0", "bulk1"]:
        register(parcel, {"ann": Fraction(1)})
    dealing = transfer(*[("a" * 64, "b" * 64, Fraction(3**627 + 7 * n, 7**354)) for n in range(50)])
    size = len(json.dumps(dealing, separators=(",", ":"), default=str))
    lodged, refusals = Counter(), set()
    with ThreadPoolExecutor(32) as pool:
        while not refusals:
            paths = [f"/parcels/bulk{n % 2}/applications" for n in range(64)]
            for status, reply in pool.map(lambda path: send("cleo", path, {"dealing": dealing}), paths):
                if status == 201:
                    lodged[reply["lodged_at"][:10]] += size
                else:
                    refusals.add((status, reply["error"]))
            assert max(lodged.values()) <= 5_000_000
    assert refusals == {(409, "too_many_bytes")} and max(lodged.values()) > 5_000_000 - size


def revoke(name):
    write_tokens(other for other in ROLES if other != name)
    deadline = time.monotonic() + 30
    while send(name, "/parcels/race")[0] != 401:
        assert time.monotonic() < deadline, "a revoked token still works"
        time.sleep(0.1)


def revocation_during_correction():
    """Replaying these sales takes about as long as recording them did, whatever the machine."""
    deadline = time.monotonic() + 10
    while time.monotonic() < deadline:
        complete("deep", transfer(*[(f"b{n % 18}", "ann", Fraction(1, 11**139)) for n in range(50)]))

    before = call("sam", "/parcels/deep")
    with ThreadPoolExecutor(1) as pool:
        correction = pool.submit(send, "ron", "/parcels/deep/corrections", striking(3))
        time.sleep(0.5)
        assert not correction.done(), "the correction ended before its token was revoked"
        revoke("ron")
        status, reply = correction.result()
    assert call("sam", "/parcels/deep") == before, "a revoked registrar's correction was entered"
    assert (status, reply["error"]) == (504, "unsure")


with Server() as server:
    for scene in [approvals_together, most_owners, most_charges, long_history, daily_quota, daily_bytes]:
        scene()

    parcels = ["race", "wide", "deep", "old"]
    before = [call("sam", f"/parcels/{parcel}") for parcel in parcels]
    server.crash_and_restart()
    assert [call("sam", f"/parcels/{parcel}") for parcel in parcels] == before

    revocation_during_correction()
    revoke("sam")
    assert server.stop() == 0
