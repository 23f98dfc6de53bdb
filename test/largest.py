#!/usr/bin/env python3
"""Runs the built server on a project that's at every quota, in the shape that's slowest to rank:
one ring of goals, so that each lemma unlocks all of them. It prints how long each request took."""
import contextlib, json, os, shutil, subprocess, time, urllib.error, urllib.request
from concurrent.futures import ThreadPoolExecutor

CLAIMS, PROOFS = 10_000, 25_000
ADMIN = "the-admin-token-for-this-test"
PORT = int(os.environ["PORT"])


def call(token, method, path, body=None, status=200, port=PORT):
    request = urllib.request.Request(
        f"http://127.0.0.1:{port}{path}",
        method=method,
        data=None if body is None else json.dumps(body).encode(),
        headers={"authorization": f"Bearer {token}", "content-type": "application/json"},
    )
    began = time.monotonic()
    try:
        reply = urllib.request.urlopen(request, timeout=120)
    except urllib.error.HTTPError as refusal:
        reply = refusal
    text = reply.read()
    print(f"{time.monotonic() - began:6.2f} s  {method} {path.split('/', 3)[-1]}", flush=True)
    assert reply.status == status, (method, path, reply.status, text[:300])
    return json.loads(text) if text else None


def wait_for_server(port):
    for _ in range(300):
        try:
            return urllib.request.urlopen(f"http://127.0.0.1:{port}/healthz")
        except OSError:
            time.sleep(0.1)
    raise SystemExit("the server didn't start")


@contextlib.contextmanager
def serving(port, runner=()):
    settings = {**os.environ, "ADMIN_TOKEN": ADMIN, "PORT": str(port)}
    server = subprocess.Popen([*runner, os.environ["PROGRAM"]], env=settings)
    try:
        wait_for_server(port)
        yield
    finally:
        server.terminate()
        server.wait()


def read_on_a_slower_machine(token, paths):
    """Valgrind takes a few times the CPU time, so a read that's near the server's limit passes it."""
    if not shutil.which("valgrind"):
        return print("There's no valgrind, so the reads weren't tried on a slower machine.")
    with serving(PORT + 1, ["valgrind", "-q", "--tool=none"]):
        for path in paths:
            call(token, "GET", path, port=PORT + 1)


def run_sql(project, script):
    command = ["psql", "-q1f-", "-v", "ON_ERROR_STOP=1", "-v", f"p={project}", os.environ["DATABASE_URL"]]
    subprocess.run(command, input=script.encode(), check=True)


def add_all_claims_but_one(project):
    run_sql(project, f"""
        insert into claim (project, id, title, revision, is_goal)
          select :'p', n, repeat('t', 200), 1, true from generate_series(1, {CLAIMS - 1}) n;
        insert into wording (project, claim_id, revision, statement, author)
          select :'p', n, 1, 'it holds', 'ann' from generate_series(1, {CLAIMS - 1}) n;
        """)


def add_all_proofs_but_one(project):
    """Each claim follows from the one before, and the other proofs use six claims each."""
    run_sql(project, f"""
        insert into proof (project, id, claim_id, revision, proposed_revision, use_count,
            argument, proposer, author, decision, review_count)
          select :'p', n, (n - 1) % {CLAIMS} + 1, 1, 1, case when n <= {CLAIMS} then 1 else 6 end,
            'clearly', 'ann', 'ann', 'accepted', 1
          from generate_series(1, {PROOFS - 1}) n;
        insert into review (project, proof_id, number, version, verdict, reviewer, comment)
          select project, id, 1, 1 + use_count, 'accepted', 'bo', '' from proof where project = :'p';
        insert into premise (project, proof_id, claim_id, revision, proposed_revision)
          select project, id,
            case when use_count = 1 then (claim_id + {CLAIMS} - 2) % {CLAIMS} + 1
              else (id * 7919 + k * (id % 1499 + 1)) % {CLAIMS} + 1 end, 1, 1
          from proof, generate_series(1, use_count) k where project = :'p';
        """)


def cite(claim):
    return {"id": claim, "revision": 1}


def check():
    ann, bo = (call(ADMIN, "POST", f"/accounts/{name}/token", status=201)["token"] for name in ["ann", "bo"])
    project = call(ann, "POST", "/projects", {"title": "ring"}, 201)["id"]
    at = f"/projects/{project}"
    call(ann, "PUT", f"{at}/members/bo", {"role": "reviewer"}, 204)

    def accept(proof, status=201):
        version = call(bo, "GET", f"{at}/proofs/{proof}")["version"]
        return call(bo, "POST", f"{at}/proofs/{proof}/reviews", {"verdict": "accepted", "version": version}, status)

    def propose(uses, status):
        body = {"proves": cite(1), "uses": [cite(used) for used in uses], "argument": "𝔸" * 50_000}
        return call(ann, "POST", f"{at}/proofs", body, status)

    # The last claim, proof and use fit, and no more do.
    add_all_claims_but_one(project)
    longest = {"title": "𝔸" * 200, "statement": "𝔸" * 20_000}
    assert call(ann, "POST", f"{at}/claims", longest, 201)["id"] == CLAIMS
    assert call(ann, "POST", f"{at}/claims", longest, 409)["code"] == "over_quota"
    call(ann, "PUT", f"{at}/goals/{CLAIMS}", status=204)
    add_all_proofs_but_one(project)
    assert propose(range(2, 9), 409)["code"] == "over_quota"
    accept(propose(range(2, 8), 201)["id"])
    assert propose([], 409)["code"] == "over_quota"

    # The ring supports only itself. Two members rank it at once, and other reads go on meanwhile.
    with ThreadPoolExecutor(2) as pool:
        rankings = [pool.submit(call, who, "GET", f"{at}/ranking") for who in [ann, bo]]
        for _ in range(8):
            assert call(bo, "GET", f"{at}/claims/1")["status"] == "open"
        for ranking in rankings:
            assert [item["unlocks"] for item in ranking.result()["items"]] == [CLAIMS] * CLAIMS
    assert len(call(ann, "GET", f"{at}/claims/1/unlocks")["goals"]) == CLAIMS
    assert len(call(ann, "GET", f"{at}/claims/1/remaining")["open"]) == CLAIMS
    assert [len(goal["open"]) for goal in call(ann, "GET", f"{at}/goals")["items"]] == [CLAIMS] * 100
    assert {claim["status"] for claim in call(ann, "GET", f"{at}/claims")["items"]} == {"open"}
    assert len(call(ann, "GET", f"{at}/proofs?proves=1")["items"]) == 4
    assert call(ann, "GET", f"{at}/proofs?uses=1")["items"]
    reads = ["claims", "proofs", "claims/1/unlocks", "claims/1/remaining", "goals", "plan"]
    read_on_a_slower_machine(ann, [f"{at}/{read}" for read in reads])

    call(ann, "PUT", f"{at}/assumptions/1", {"revision": 1}, 204)
    assert call(ann, "GET", f"{at}/ranking")["items"] == []
    shown = set()
    for step in call(ann, "GET", f"{at}/claims/{CLAIMS}/tree")["steps"]:
        assert shown.issuperset(step["uses"]) and (step["proof"] is None) == (step["id"] == 1)
        shown.add(step["id"])
    assert CLAIMS in shown

    call(ann, "PUT", f"{at}/claims/1/statement", {"revision": 1, "statement": "it might hold"})
    assert call(ann, "GET", f"{at}/claims/{CLAIMS}")["status"] == "open"

    # Withdrawn proofs make room, here for one that uses every other claim.
    run_sql(project, "update proof set decision = 'withdrawn' where id > 23000")
    body = {"proves": cite(2), "uses": [cite(used) for used in range(3, CLAIMS + 1)], "argument": "all"}
    widest = call(ann, "POST", f"{at}/proofs", body, 201)["id"]
    accept(widest)

    # Its reviewer can't accept it again after rewording the last of those.
    call(bo, "PUT", f"{at}/claims/{CLAIMS}/statement", {"revision": 1, "statement": "0 = 1"})
    assert accept(widest, 403)["code"] == "own_wording"

    # It can be handed to that reviewer. Its proposer still can't accept it.
    assert call(ann, "PUT", f"{at}/proofs/{widest}/author", {"name": "z" * 1_000_000}, 400)["code"] == "not_a_member"
    call(ann, "PUT", f"{at}/proofs/{widest}/author", {"name": "bo"}, 204)
    handed = call(ann, "GET", f"{at}/proofs/{widest}")
    assert handed["author"] == "bo"
    review = {"verdict": "accepted", "version": handed["version"]}
    assert call(ann, "POST", f"{at}/proofs/{widest}/reviews", review, 403)["code"] == "own_proof"

    call(ann, "PUT", f"{at}/claims/1/title", {"title": longest["title"]}, 204)
    call(bo, "DELETE", f"{at}/members/bo", status=204)


if __name__ == "__main__":
    with serving(PORT):
        check()
