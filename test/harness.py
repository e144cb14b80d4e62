"""What the scripts here share: the built server, and requests to it. This isn't a script itself.

A script starts in an empty folder, with the program's path in PROGRAM and a free port in PORT.
"""
import http.client
import json
import os
import subprocess
import time
from fractions import Fraction

ROLES = {"sam": 1, "cora": 2, "carl": 2, "cleo": 2, "rita": 3, "ron": 3}
slowest = {}


def write_tokens(names):
    with open("tokens.new", "w") as file:
        file.writelines(f"{name} {ROLES[name]} [REDACTED]{name}\n" for name in names)
    os.rename("tokens.new", "tokens.txt")


class Server:
    """Runs the server for a `with` block, and then prints the longest that each path took."""

    def __enter__(self):
        write_tokens(ROLES)
        self._start()
        return self

    def __exit__(self, *_):
        self._kill()
        for label, seconds in slowest.items():
            print(f"{seconds:7.3f} s  {label}")

    def crash_and_restart(self):
        self._kill()
        self._start()

    def stop(self):
        """Asks it to stop, and returns its exit code."""
        self._process.terminate()
        return self._process.wait(30)

    def _start(self):
        with open("server.log", "a") as log:
            self._process = subprocess.Popen([os.environ["PROGRAM"]], stdout=subprocess.PIPE, stderr=log)
        assert self._process.stdout.readline(), "the server didn't start"

    def _kill(self):
        self._process.kill()
        self._process.wait()


def send(name, path, body=None, key=None):
    """Sends a GET, or a POST if there's a body, and returns the status and the reply."""
    connection = http.client.HTTPConnection("127.0.0.1", int(os.environ["PORT"]), timeout=120)
    headers = {"authorization": f"Bearer [REDACTED]{name}", "content-type": "application/json"}
    if key:
        headers["idempotency-key"] = key
    text = None if body is None else json.dumps(body, separators=(",", ":"), default=str)
    began = time.monotonic()
    connection.request("GET" if body is None else "POST", path, text, headers)
    response = connection.getresponse()
    reply = json.load(response)
    connection.close()
    label = "/".join(part for part in path.split("?")[0].split("/") if not part.isdigit())
    slowest[label] = max(slowest.get(label, 0), time.monotonic() - began)
    return response.status, reply


def call(name, path, body=None):
    status, reply = send(name, path, body)
    assert status in (200, 201), (path, status, reply)
    return reply


def register(parcel, shares):
    owners = [{"owner": owner, "share": share} for owner, share in shares.items()]
    call("rita", "/parcels", {"id": parcel, "description": "x" * 2000, "owners": owners})


def transfer(*moves):
    return {"type": "transfer", "moves": [{"from": a, "to": b, "share": share} for a, b, share in moves]}


def charge(owner, share):
    return {"type": "charge", "owner": owner, "share": share, "lender": "bank", "amount": 10**15 - 1}


def completion(steps):
    return {"type": "completion", "steps": steps}


def path_of(application):
    return f"/parcels/{application['parcel']}/applications/{application['number']}"


def lodge(parcel, dealing, name="cora"):
    """Returns the path of the new application."""
    return path_of(call(name, f"/parcels/{parcel}/applications", {"dealing": dealing}))


def record(path):
    """Has Rita try to record an application, and returns the status and the reply."""
    return send("rita", f"{path}/record", {})


def complete(parcel, dealing):
    call("rita", f"{lodge(parcel, dealing)}/record", {})


def striking(*entries):
    return {"reason": "A slip", "amendments": [{"type": "strike", "entry": entry} for entry in entries]}


def strike(parcel, *entries):
    call("rita", f"/parcels/{parcel}/corrections", striking(*entries))


def owners(parcel, query=""):
    """Returns a parcel's owners, having checked that its title adds up."""
    title = call("sam", f"/parcels/{parcel}{query}")
    shares = {holding["owner"]: Fraction(holding["share"]) for holding in title["owners"]}
    assert sum(shares.values()) == 1
    for debt in title["charges"]:
        burdens = {part["owner"]: Fraction(part["share"]) for part in debt["burdens"]}
        assert sum(burdens.values()) == Fraction(debt["share"])
        assert all(share <= shares[owner] for owner, share in burdens.items())
    return shares
