#!/usr/bin/env python3
"""Runs the built server on a project that's at every quota, in the shape that's slowest to rank:
one ring of goals, so that each lemma unlocks all of them. It prints how long each request took."""
import shutil
from concurrent.futures import ThreadPoolExecutor
from support.rows import insert, insert_acceptances, insert_first_wordings, run_sql
from support.server import MAX_CLAIMS, MAX_PROOFS, PORT, add_accounts, call, cite, serving, start_project


def read_on_a_slower_machine(token, paths):
    """Valgrind takes a few times the CPU time, so a read that's near the server's limit passes it."""
    if not shutil.which("valgrind"):
        return print("There's no valgrind, so the reads weren't tried on a slower machine.")
    with serving(PORT + 1, runner=["valgrind", "-q", "--tool=none"]):
        for path in paths:
            call(token, "GET", path, port=PORT + 1)


def add_all_claims_but_one(project):
    run_sql(project, insert("claim", f"generate_series(1, {MAX_CLAIMS - 1}) n", id="n"), insert_first_wordings())


def add_all_proofs_but_one(project):
    """Each claim follows from the one before, and the other proofs use six claims each."""
    previous = f"(claim_id + {MAX_CLAIMS} - 2) % {MAX_CLAIMS} + 1"
    scattered = f"(id * 7919 + k * (id % 1499 + 1)) % {MAX_CLAIMS} + 1"
    run_sql(
        project,
        insert("proof", f"generate_series(1, {MAX_PROOFS - 1}) n", id="n", claim_id=f"(n - 1) % {MAX_CLAIMS} + 1",
               use_count=f"case when n <= {MAX_CLAIMS} then 1 else 6 end"),
        insert_acceptances(),
        insert("premise", "proof, generate_series(1, use_count) k where project = :'p'", proof_id="id",
               claim_id=f"case when use_count = 1 then {previous} else {scattered} end"),
    )


def check():
    ann, bo = add_accounts()
    project = start_project(ann, "ring")
    at = f"/projects/{project}"

    def accept(proof, status=201):
        version = call(bo, "GET", f"{at}/proofs/{proof}")["version"]
        return call(bo, "POST", f"{at}/proofs/{proof}/reviews", {"verdict": "accepted", "version": version}, status)

    def propose(uses, status):
        body = {"proves": cite(1), "uses": [cite(used) for used in uses], "argument": "𝔸" * 50_000}
        return call(ann, "POST", f"{at}/proofs", body, status)

    # The last claim, proof and use fit, and no more do.
    add_all_claims_but_one(project)
    longest = {"title": "𝔸" * 200, "statement": "𝔸" * 20_000}
    assert call(ann, "POST", f"{at}/claims", longest, 201)["id"] == MAX_CLAIMS
    assert call(ann, "POST", f"{at}/claims", longest, 409)["code"] == "over_quota"
    call(ann, "PUT", f"{at}/goals/{MAX_CLAIMS}", status=204)
    add_all_proofs_but_one(project)
    assert propose(range(2, 9), 409)["code"] == "over_quota"
    accept(propose(range(2, 8), 201)["id"])
    assert propose([], 409)["code"] == "over_quota"

    # The ring supports only itself. Two members rank it at once, and other reads go on meanwhile.
    with ThreadPoolExecutor(2) as pool:
        rankings = [pool.submit(call, who, "GET", f"{at}/ranking") for who in [ann, bo]]
        for _ in range(8):
            assert call(bo, "GET", f"{at}/claims/1")["status"] == "open"
        for ranking in rankings:
            assert [item["unlocks"] for item in ranking.result()["items"]] == [MAX_CLAIMS] * MAX_CLAIMS
    assert len(call(ann, "GET", f"{at}/claims/1/unlocks")["goals"]) == MAX_CLAIMS
    assert len(call(ann, "GET", f"{at}/claims/1/remaining")["open"]) == MAX_CLAIMS
    assert [len(goal["open"]) for goal in call(ann, "GET", f"{at}/goals")["items"]] == [MAX_CLAIMS] * 100
    assert {claim["status"] for claim in call(ann, "GET", f"{at}/claims")["items"]} == {"open"}
    assert len(call(ann, "GET", f"{at}/proofs?proves=1")["items"]) == 4
    assert call(ann, "GET", f"{at}/proofs?uses=1")["items"]
    reads = ["claims", "proofs", "claims/1/unlocks", "claims/1/remaining", "goals", "plan"]
    read_on_a_slower_machine(ann, [f"{at}/{read}" for read in reads])

    call(ann, "PUT", f"{at}/assumptions/1", {"revision": 1}, 204)
    assert call(ann, "GET", f"{at}/ranking")["items"] == []
    shown = set()
    for step in call(ann, "GET", f"{at}/claims/{MAX_CLAIMS}/tree")["steps"]:
        assert shown.issuperset(step["uses"]) and (step["proof"] is None) == (step["id"] == 1)
        shown.add(step["id"])
    assert MAX_CLAIMS in shown

    call(ann, "PUT", f"{at}/claims/1/statement", {"revision": 1, "statement": "it might hold"})
    assert call(ann, "GET", f"{at}/claims/{MAX_CLAIMS}")["status"] == "open"

    # Withdrawn proofs make room, here for one that uses every other claim.
    run_sql(project, "update proof set decision = 'withdrawn' where id > 23000")
    body = {"proves": cite(2), "uses": [cite(used) for used in range(3, MAX_CLAIMS + 1)], "argument": "all"}
    widest = call(ann, "POST", f"{at}/proofs", body, 201)["id"]
    accept(widest)

    # Its reviewer can't accept it again after rewording the last of those.
    call(bo, "PUT", f"{at}/claims/{MAX_CLAIMS}/statement", {"revision": 1, "statement": "0 = 1"})
    assert accept(widest, 403)["code"] == "own_wording"

    # It can be handed to that reviewer. Its proposer still can't accept it.
    assert call(ann, "PUT", f"{at}/proofs/{widest}/author", {"name": "z" * 1_000_000}, 400)["code"] == "not_a_member"
    call(ann, "PUT", f"{at}/proofs/{widest}/author", {"name": "bo"}, 204)
    handed = call(ann, "GET", f"{at}/proofs/{widest}")
    assert handed["author"] == "bo"
    review = {"verdict": "accepted", "version": handed["version"]}
    assert call(ann, "POST", f"{at}/proofs/{widest}/reviews", review, 403)["code"] == "own_proof"

    call(ann, "PUT", f"{at}/claims/1/title", {"title": longest["title"]}, 204)
    call(bo, "DELETE", f"{at}/members/bo", status=204)


with serving(PORT):
    check()
