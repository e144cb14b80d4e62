#!/usr/bin/env python3
"""Records the longest completions on the largest titles, with the built server.

Each takes longer to work out than a change to the store is allowed.
"""
import sys
from concurrent.futures import ThreadPoolExecutor
from fractions import Fraction

sys.dont_write_bytecode = True
from harness import Server, call, charge, complete, completion, lodge, record, strike, transfer
from largest_titles import most_charges, most_owners


def there_and_back(pairs, share):
    """Two transfers, of which the second undoes the first."""
    return [transfer(*[(a, b, share) for a, b in pairs]), transfer(*[(b, a, share) for a, b in pairs])]


def on_most_owners():
    most_owners()
    before = call("sam", "/parcels/wide")
    steps = there_and_back([(f"o{n}", f"n{n}") for n in range(50, 100)], Fraction(1, 12250))
    complete("wide", completion(steps * 10))
    assert call("sam", "/parcels/wide") == {**before, "entry": before["entry"] + 20}


def on_most_charges():
    most_charges()
    before = call("sam", "/parcels/deep")
    steps = there_and_back([("ann", f"b{n % 18}") for n in range(50)], Fraction(1, 1331))
    complete("deep", completion(steps * 10))

    # These arrive together, so one has to be worked out again on the title that the other left.
    paths = [lodge("deep", completion(steps * 3)) for _ in range(2)]
    with ThreadPoolExecutor(2) as pool:
        list(pool.map(lambda path: call("rita", f"{path}/record", {}), paths))

    status, reply = record(lodge("deep", completion(steps + [charge("zed", "1")])))
    assert (status, reply["error"], reply["field"]) == (409, "share_not_held", "dealing.steps[2]")
    assert call("sam", "/parcels/deep") == {**before, "entry": before["entry"] + 32}

    first = before["entry"] + 1
    strike("deep", *range(first, first + 20))
    assert call("sam", "/parcels/deep") == {**before, "entry": before["entry"] + 33}


with Server():
    on_most_owners()
    on_most_charges()
