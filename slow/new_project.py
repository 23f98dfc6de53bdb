#!/usr/bin/env python3
"""Builds a project by the API, beside six at the quotas, and asks which proofs use a lemma. Postgres's
statistics are from before it began. That takes some minutes, so the gate doesn't run this. After
`stet build`, run it on an empty database:

    DATA=$(mktemp -d) PORT=8090 PROGRAM=tmp/main kit/bin/with-database slow/new_project.py
"""
import contextlib, io, pathlib, random, sys, time

sys.path.insert(0, str(pathlib.Path(__file__).parent.parent / "test"))
from support.rows import run_sql
from support.server import PORT, QUOTAS, add_accounts, call, cite, serving, start_project
from support.shapes import Project

CLAIMS, PROOFS = 5_000, 14_000
TABLES = ["claim", "wording", "proof", "premise", "review"]


def build(ann, at):
    """Returns the claims that each proof uses. The last claim has no users."""
    rng, uses = random.Random(1), {}
    for _ in range(CLAIMS):
        call(ann, "POST", f"{at}/claims", {"title": "t", "statement": "it holds"}, 201)
    for _ in range(PROOFS):
        proves = rng.randint(5, CLAIMS)
        used = rng.sample(range(1, proves), 4)
        body = {"proves": cite(proves), "uses": [cite(claim) for claim in used], "argument": "clearly"}
        uses[call(ann, "POST", f"{at}/proofs", body, 201)["id"]] = used
    return uses


with serving(PORT):
    ann, _ = add_accounts()
    run_sql("", "".join(f"alter table {table} set (autovacuum_enabled = false);" for table in TABLES))
    largest = Project(*QUOTAS)
    largest.fill(1)
    for _ in range(6):
        largest.save(start_project(ann, "large"))
    run_sql("", f"analyze {', '.join(TABLES)}")

    at = "/projects/" + start_project(ann, "new")
    with contextlib.redirect_stdout(io.StringIO()):
        uses = build(ann, at)
    for lemma in [400, CLAIMS]:
        began = time.monotonic()
        page = call(ann, "GET", f"{at}/proofs?uses={lemma}")
        assert time.monotonic() - began < 1, lemma
        assert [item["id"] for item in page["items"]] == [id for id in sorted(uses) if lemma in uses[id]]
