#!/usr/bin/env python3
"""Records the longest completions on the largest titles, with the built server and run.py's helpers.

Each takes longer to work out than a change to the store is allowed.
"""
import sys
from concurrent.futures import ThreadPoolExecutor
from fractions import Fraction

sys.dont_write_bytecode = True
import run
from run import call, charge, complete, lodge, send, transfer


def completion(steps):
    return {"type": "completion", "steps": steps}


def there_and_back(pairs, share):
    """Two transfers, of which the second undoes the first."""
    return [transfer(*[(a, b, share) for a, b in pairs]), transfer(*[(b, a, share) for a, b in pairs])]


def on_most_owners():
    run.most_owners()
    before = call("sam", "/parcels/wide")
    steps = there_and_back([(f"o{n}", f"n{n}") for n in range(50, 100)], Fraction(1, 12250))
    complete("wide", completion(steps * 10))
    assert call("sam", "/parcels/wide") == {**before, "entry": before["entry"] + 20}


def on_most_charges():
    run.most_charges()
    before = call("sam", "/parcels/deep")
    steps = there_and_back([("ann", f"b{n % 18}") for n in range(50)], Fraction(1, 1331))
    complete("deep", completion(steps * 10))

    # These arrive together, so one has to be worked out again on the title that the other left.
    paths = [lodge("deep", completion(steps * 3)) for _ in range(2)]
    with ThreadPoolExecutor(2) as pool:
        list(pool.map(lambda path: call("rita", path, {}), paths))

    status, reply = send("rita", lodge("deep", completion(steps + [charge("zed", "1")])), {})
    assert (status, reply["error"], reply["field"]) == (409, "share_not_held", "dealing.steps[2]")
    assert call("sam", "/parcels/deep") == {**before, "entry": before["entry"] + 32}

    first = before["entry"] + 1
    strikes = [{"type": "strike", "entry": first + n} for n in range(20)]
    call("rita", "/parcels/deep/corrections", {"reason": "A slip", "amendments": strikes})
    assert call("sam", "/parcels/deep") == {**before, "entry": before["entry"] + 33}


run.write_tokens(run.ROLES)
server = run.start()
try:
    on_most_owners()
    on_most_charges()
finally:
    server.kill()
    for label, seconds in run.slowest.items():
        print(f"{seconds:7.3f} s  {label}")
