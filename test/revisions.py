#!/usr/bin/env python3
"""Spends a whole day's bytes on revising one application, with the built server and run.py's helpers."""
import json
import sys
from collections import Counter
from concurrent.futures import ThreadPoolExecutor
from fractions import Fraction

sys.dont_write_bytecode = True
import run
from run import call, send, transfer

SHARE = Fraction(3**622, 7**354)


def largest(n):
    """A completion that nearly fills a body, and sells the long share to buyer n 80 times over."""
    step = transfer(*[("a" * 64, f"{n:064}", SHARE)] * 4)
    return json.loads(json.dumps({"type": "completion", "steps": [step] * 20}, default=str))


def fill_the_day(path):
    """Returns the dealings that were accepted, by their revision's number."""
    size = len(json.dumps(largest(0), separators=(",", ":")))
    used = Counter({call("cora", path)["lodged_at"][:10]: size})
    accepted, refusals = {0: largest(0)}, set()
    with ThreadPoolExecutor(8) as pool:
        while not refusals:
            dealings = [largest(len(accepted) + n) for n in range(8)]
            replies = pool.map(lambda dealing: send("cora", f"{path}/revise", {"dealing": dealing}), dealings)
            for dealing, (status, reply) in zip(dealings, replies):
                if status == 200:
                    accepted[len(reply["revisions"])] = dealing
                    used[reply["revisions"][-1]["at"][:10]] += size
                else:
                    refusals.add((status, reply["error"]))
            assert max(used.values()) <= 5_000_000
    assert refusals == {(409, "too_many_bytes")} and max(used.values()) > 5_000_000 - size
    return accepted


run.write_tokens(run.ROLES)
server = run.start()
try:
    run.register("slips", {"a" * 64: Fraction(1)})
    path = run.lodge("slips", largest(0)).removesuffix("/record")
    accepted = fill_the_day(path)
    server.kill()
    server.wait()
    server = run.start()

    [shown] = call("rita", "/applications")["items"]
    assert dict(enumerate([it["was"] for it in shown["revisions"]] + [shown["dealing"]])) == accepted
    call("rita", f"{path}/record", {"revisions": len(shown["revisions"])})
    assert run.owners("slips")[shown["dealing"]["steps"][0]["moves"][0]["to"]] == 80 * SHARE
finally:
    server.kill()
    for label, seconds in run.slowest.items():
        print(f"{seconds:7.3f} s  {label}")
