#!/usr/bin/env python3
"""Races two copies of the built server on one database. A scene only has one."""
import json, os, subprocess, time, urllib.error, urllib.request
from concurrent.futures import ThreadPoolExecutor

ROUNDS = 100
ADMIN = "the-admin-token-for-this-test"
PORTS = [int(os.environ["PORT"]) + offset for offset in [0, 1]]


def call(port, token, method, path, body=None, headers={}):
    request = urllib.request.Request(
        f"http://127.0.0.1:{port}{path}",
        method=method,
        data=None if body is None else json.dumps(body).encode(),
        headers={"authorization": f"Bearer {token}", "content-type": "application/json", **headers},
    )
    try:
        reply = urllib.request.urlopen(request, timeout=60)
    except urllib.error.HTTPError as refusal:
        reply = refusal
    return reply.status, json.loads(reply.read() or "null")


def must(*request):
    status, reply = call(PORTS[0], *request)
    assert status < 300, (request[1:], status, reply)
    return reply


def race(*requests):
    """Sends each request to its own copy, at the same time."""
    with ThreadPoolExecutor(2) as pool:
        return list(pool.map(lambda port, request: call(port, *request), PORTS, requests))


def wait_for_server(port):
    for _ in range(300):
        try:
            return urllib.request.urlopen(f"http://127.0.0.1:{port}/healthz")
        except OSError:
            time.sleep(0.1)
    raise SystemExit("the server didn't start")


def check():
    ann, bo = (must(ADMIN, "POST", f"/accounts/{name}/token")["token"] for name in ["ann", "bo"])
    at = "/projects/" + must(ann, "POST", "/projects", {"title": "race"})["id"]
    must(ann, "PUT", f"{at}/members/bo", {"role": "reviewer"})

    for n in range(1, ROUNDS + 1):
        # A retry that reaches the other copy adds nothing.
        add = (ann, "POST", f"{at}/claims", {"title": "a", "statement": "so"}, {"idempotency-key": f"k{n}"})
        assert race(add, add) == [(201, {"id": n, "revision": 1})] * 2

        # Two proofs get a number each.
        body = {"proves": {"id": n, "revision": 1}, "uses": [], "argument": "clearly"}
        propose = (ann, "POST", f"{at}/proofs", body)
        replies = race(propose, propose)
        assert sorted(reply["id"] for _, reply in replies) == [2 * n - 1, 2 * n], replies

        # A verdict never counts for a wording that came in meanwhile.
        proof = f"{at}/proofs/{2 * n}"
        replies = race(
            (bo, "POST", f"{proof}/reviews", {"verdict": "accepted", "version": 1}),
            (ann, "PUT", f"{at}/claims/{n}/statement", {"revision": 1, "statement": "more"}),
        )
        assert [status for status, _ in replies] in [[201, 200], [409, 200]], replies
        assert must(ann, "GET", proof)["status"] == "suspended"
        assert must(ann, "GET", f"{at}/claims/{n}")["status"] == "open"

        # Nor can a reviewer accept their own, by sending the version that it will give the proof.
        version = must(bo, "GET", proof)["version"] + 1
        replies = race(
            (bo, "POST", f"{proof}/reviews", {"verdict": "accepted", "version": version}),
            (bo, "PUT", f"{at}/claims/{n}/statement", {"revision": 2, "statement": "0 = 1"}),
        )
        assert [status for status, _ in replies] in [[403, 200], [409, 200]], replies
        assert must(ann, "GET", f"{at}/claims/{n}")["status"] == "open"

        # A reviewer who's being handed a proof accepts it before that, or not at all.
        other = f"{at}/proofs/{2 * n - 1}"
        must(ann, "PUT", f"{at}/claims/{n}/statement", {"revision": 3, "statement": "less"})
        replies = race(
            (bo, "POST", f"{other}/reviews", {"verdict": "accepted", "version": 4}),
            (ann, "PUT", f"{other}/author", {"name": "bo"}),
        )
        assert [status for status, _ in replies] in [[201, 204], [403, 204]], replies
        shown = must(ann, "GET", other)
        assert (shown["author"], shown["status"]) == ("bo", "accepted" if replies[0][0] == 201 else "suspended")


# They start together, so their migrations race too.
servers = [
    subprocess.Popen([os.environ["PROGRAM"]], env={**os.environ, "ADMIN_TOKEN": ADMIN, "PORT": str(port)})
    for port in PORTS
]
try:
    for port in PORTS:
        wait_for_server(port)
    check()
finally:
    for server in servers:
        server.terminate()
        server.wait()
