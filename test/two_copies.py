#!/usr/bin/env python3
"""Races two copies of the built server on one database. A scene only has one."""
from concurrent.futures import ThreadPoolExecutor
from support.server import PORT, add_accounts, call, cite, send, serving, start_project

ROUNDS = 100
PORTS = [PORT, PORT + 1]


def race(*requests):
    """Sends each request to its own copy, at the same time."""
    with ThreadPoolExecutor(2) as pool:
        return list(pool.map(lambda port, request: send(*request, port=port), PORTS, requests))


def check():
    ann, bo = add_accounts()
    at = "/projects/" + start_project(ann, "race")

    for n in range(1, ROUNDS + 1):
        # A retry that reaches the other copy adds nothing.
        add = (ann, "POST", f"{at}/claims", {"title": "a", "statement": "so"}, {"idempotency-key": f"k{n}"})
        assert race(add, add) == [(201, {"id": n, "revision": 1})] * 2

        # Two proofs get a number each.
        body = {"proves": cite(n), "uses": [], "argument": "clearly"}
        propose = (ann, "POST", f"{at}/proofs", body)
        replies = race(propose, propose)
        assert sorted(reply["id"] for _, reply in replies) == [2 * n - 1, 2 * n], replies

        # A verdict never counts for a wording that came in meanwhile.
        proof = f"{at}/proofs/{2 * n}"
        replies = race(
            (bo, "POST", f"{proof}/reviews", {"verdict": "accepted", "version": 1}),
            (ann, "PUT", f"{at}/claims/{n}/statement", {"revision": 1, "statement": "more"}),
        )
        assert [status for status, _ in replies] in [[201, 200], [409, 200]], replies
        assert call(ann, "GET", proof)["status"] == "suspended"
        assert call(ann, "GET", f"{at}/claims/{n}")["status"] == "open"

        # Nor can a reviewer accept their own, by sending the version that it will give the proof.
        version = call(bo, "GET", proof)["version"] + 1
        replies = race(
            (bo, "POST", f"{proof}/reviews", {"verdict": "accepted", "version": version}),
            (bo, "PUT", f"{at}/claims/{n}/statement", {"revision": 2, "statement": "0 = 1"}),
        )
        assert [status for status, _ in replies] in [[403, 200], [409, 200]], replies
        assert call(ann, "GET", f"{at}/claims/{n}")["status"] == "open"

        # A reviewer who's being handed a proof accepts it before that, or not at all.
        other = f"{at}/proofs/{2 * n - 1}"
        call(ann, "PUT", f"{at}/claims/{n}/statement", {"revision": 3, "statement": "less"})
        replies = race(
            (bo, "POST", f"{other}/reviews", {"verdict": "accepted", "version": 4}),
            (ann, "PUT", f"{other}/author", {"name": "bo"}),
        )
        assert [status for status, _ in replies] in [[201, 204], [403, 204]], replies
        shown = call(ann, "GET", other)
        assert (shown["author"], shown["status"]) == ("bo", "accepted" if replies[0][0] == 201 else "suspended")


# They start together, so their migrations race too.
with serving(*PORTS):
    check()
