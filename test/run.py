#!/usr/bin/env python3
"""Runs the built server, for what a simulation can't show: real sockets, files and sizes.

It starts in an empty folder, with the program's path in PROGRAM and a free port in PORT. Python's
own fractions check the server's arithmetic.
"""
import http.client
import json
import os
import subprocess
import time
from collections import Counter
from concurrent.futures import ThreadPoolExecutor
from fractions import Fraction

ROLES = {"sam": 1, "cora": 2, "carl": 2, "cleo": 2, "rita": 3, "ron": 3}
slowest = {}


def write_tokens(names):
    with open("tokens.new", "w") as file:
        file.writelines(f"{name} {ROLES[name]} [REDACTED]{name}\n" for name in names)
    os.rename("tokens.new", "tokens.txt")


def start():
    with open("server.log", "a") as log:
        started = subprocess.Popen([os.environ["PROGRAM"]], stdout=subprocess.PIPE, stderr=log)
    assert started.stdout.readline(), "the server didn't start"
    return started


def send(name, path, body=None, key=None):
    """Sends a GET, or a POST if there's a body, and returns the status and the reply."""
    connection = http.client.HTTPConnection("127.0.0.1", int(os.environ["PORT"]), timeout=120)
    headers = {"authorization": f"Bearer [REDACTED]{name}", "content-type": "application/json"}
    if key:
        headers["idempotency-key"] = key
    text = None if body is None else json.dumps(body, separators=(",", ":"), default=str)
    began = time.monotonic()
    connection.request("GET" if body is None else "POST", path, text, headers)
    response = connection.getresponse()
    reply = json.load(response)
    connection.close()
    label = "/".join(part for part in path.split("?")[0].split("/") if not part.isdigit())
    slowest[label] = max(slowest.get(label, 0), time.monotonic() - began)
    return response.status, reply


def call(name, path, body=None):
    status, reply = send(name, path, body)
    assert status in (200, 201), (path, status, reply)
    return reply


def register(parcel, shares):
    owners = [{"owner": owner, "share": share} for owner, share in shares.items()]
    call("rita", "/parcels", {"id": parcel, "description": "x" * 2000, "owners": owners})


def transfer(*moves):
    return {"type": "transfer", "moves": [{"from": a, "to": b, "share": share} for a, b, share in moves]}


def charge(owner, share):
    return {"type": "charge", "owner": owner, "share": share, "lender": "bank", "amount": 10**15 - 1}


def lodge(parcel, dealing):
    number = call("cora", f"/parcels/{parcel}/applications", {"dealing": dealing})["number"]
    return f"/parcels/{parcel}/applications/{number}/record"


def complete(parcel, dealing):
    call("rita", lodge(parcel, dealing), {})


def striking(entry):
    return {"reason": "A slip", "amendments": [{"type": "strike", "entry": entry}]}


def strike(parcel, entry):
    call("rita", f"/parcels/{parcel}/corrections", striking(entry))


def owners(parcel, query=""):
    """Returns a parcel's owners, having checked that its title adds up."""
    title = call("sam", f"/parcels/{parcel}{query}")
    shares = {holding["owner"]: Fraction(holding["share"]) for holding in title["owners"]}
    assert sum(shares.values()) == 1
    for debt in title["charges"]:
        burdens = {part["owner"]: Fraction(part["share"]) for part in debt["burdens"]}
        assert sum(burdens.values()) == Fraction(debt["share"])
        assert all(share <= shares[owner] for owner, share in burdens.items())
    return shares


def approvals_together():
    register("race", {"ann": Fraction(1)})
    paths = [lodge("race", transfer(("ann", f"b{n}", Fraction(1, 97)))) for n in range(200)]
    with ThreadPoolExecutor(32) as pool:
        statuses = list(pool.map(lambda path: send("rita", path, {})[0], paths * 2))
    assert (statuses.count(200), statuses.count(409)) == (97, 303)
    assert set(owners("race").values()) == {Fraction(1, 97)}


def most_owners():
    """2,000 owners, over a denominator of nearly 300 digits."""
    register("wide", {f"o{n}": Fraction(1, 1750) for n in range(1750)})
    for batch in range(5):
        moves = [(f"o{n}", f"n{n}", Fraction(3**600 + n, 7**349)) for n in range(50 * batch, 50 * batch + 50)]
        complete("wide", transfer(*moves))
    assert len(owners("wide")) == 2000
    status, reply = send("rita", lodge("wide", transfer(("o0", "late", Fraction(1, 3500)))), {})
    assert (status, reply["error"]) == (409, "title_too_large")
    strike("wide", 2)
    assert len(owners("wide")) == 1950


def most_charges():
    """100 charges with long fractions, and the most moves, each of which divides every charge."""
    register("deep", {"ann": Fraction(1)})
    for n in range(100):
        complete("deep", charge("ann", Fraction(3**300 + n, 7**170)))
    complete("deep", transfer(*[("ann", f"b{n % 18}", Fraction(2**470 + n, 11**139)) for n in range(50)]))
    assert len(owners("deep")) == 19
    strike("deep", 2)
    assert len(owners("deep")) == 19


def long_history():
    register("old", {"ann": Fraction(2, 3), "bo": Fraction(1, 3)})
    complete("old", charge("ann", Fraction(2, 3)))
    for n in range(2000):
        seller, buyer = ("ann", "cy") if n % 2 == 0 else ("cy", "ann")
        complete("old", transfer((seller, buyer, Fraction(1, 7))))
    strike("old", 2)
    assert owners("old") == {"ann": Fraction(2, 3), "bo": Fraction(1, 3)}
    assert len(call("sam", "/parcels/old/history?limit=200")["items"]) == 200
    assert len(call("sam", "/owners/ann/holdings")["items"]) == 2
    assert call("rita", "/applications?status=recorded&limit=200")["next"]


def daily_quota():
    """Lodgings that arrive together stop at exactly 10,000. At midnight the count starts again."""
    register("busy", {"ann": Fraction(1)})
    body = {"dealing": transfer(("ann", "bo", Fraction(1, 2)))}
    lodged, refusals = Counter(), set()
    with ThreadPoolExecutor(32) as pool:
        while not refusals:
            for status, reply in pool.map(lambda _: send("carl", "/parcels/busy/applications", body), range(600)):
                if status == 201:
                    lodged[reply["lodged_at"][:10]] += 1
                else:
                    refusals.add((status, reply["error"]))
            assert max(lodged.values()) <= 10_000
    assert refusals == {(409, "too_many_applications")} and max(lodged.values()) == 10_000
    call("cora", "/parcels/busy/applications", body)


def daily_bytes():
    """The largest dealings, arriving together on two parcels, stop at 5,000,000 bytes in a day."""
    for parcel in ["bulk0", "bulk1"]:
        register(parcel, {"ann": Fraction(1)})
    dealing = transfer(*[("a" * 64, "b" * 64, Fraction(3**627 + 7 * n, 7**354)) for n in range(50)])
    size = len(json.dumps(dealing, separators=(",", ":"), default=str))
    lodged, refusals = Counter(), set()
    with ThreadPoolExecutor(32) as pool:
        while not refusals:
            paths = [f"/parcels/bulk{n % 2}/applications" for n in range(64)]
            for status, reply in pool.map(lambda path: send("cleo", path, {"dealing": dealing}), paths):
                if status == 201:
                    lodged[reply["lodged_at"][:10]] += size
                else:
                    refusals.add((status, reply["error"]))
            assert max(lodged.values()) <= 5_000_000
    assert refusals == {(409, "too_many_bytes")} and max(lodged.values()) > 5_000_000 - size


def revoke(name):
    write_tokens(other for other in ROLES if other != name)
    deadline = time.monotonic() + 30
    while send(name, "/parcels/race")[0] != 401:
        assert time.monotonic() < deadline, "a revoked token still works"
        time.sleep(0.1)


def revocation_during_correction():
    """Replaying these sales takes about as long as recording them did, whatever the machine."""
    deadline = time.monotonic() + 10
    while time.monotonic() < deadline:
        complete("deep", transfer(*[(f"b{n % 18}", "ann", Fraction(1, 11**139)) for n in range(50)]))

    before = call("sam", "/parcels/deep")
    with ThreadPoolExecutor(1) as pool:
        correction = pool.submit(send, "ron", "/parcels/deep/corrections", striking(3))
        time.sleep(0.5)
        assert not correction.done(), "the correction ended before its token was revoked"
        revoke("ron")
        status, reply = correction.result()
    assert call("sam", "/parcels/deep") == before, "a revoked registrar's correction was entered"
    assert (status, reply["error"]) == (504, "unsure")


if __name__ == "__main__":  # completions.py imports the helpers above.
    write_tokens(ROLES)
    server = start()
    try:
        for scene in [approvals_together, most_owners, most_charges, long_history, daily_quota, daily_bytes]:
            scene()

        parcels = ["race", "wide", "deep", "old"]
        before = [call("sam", f"/parcels/{parcel}") for parcel in parcels]
        server.kill()
        server.wait()
        server = start()
        assert [call("sam", f"/parcels/{parcel}") for parcel in parcels] == before

        revocation_during_correction()
        revoke("sam")
        server.terminate()
        assert server.wait(30) == 0
    finally:
        server.kill()
        for label, seconds in slowest.items():
            print(f"{seconds:7.3f} s  {label}")
