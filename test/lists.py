#!/usr/bin/env python3
"""Times every paged list in a project at the quotas, while Postgres's statistics are wrong about it in
each of several ways. A page has to take under a second, and have the right items."""
import os, time
from support.rows import insert, run_sql
from support.server import MAX_CLAIMS, MAX_PROOFS, PORT, add_accounts, call, serving

TABLES = "project, st_seat, claim, wording, proof, premise, review"
MANY = 2_000  # Ann's projects, this one's members, claim 1's wordings and proof 1's reviews.
LATE = MAX_CLAIMS - 100  # The lists that are sorted by id are also read from after this one.


def loosen_tables():
    """Nothing is analyzed unless this script says so. The database's rules go too, since they'd take
    minutes to check these rows, and play no part in a read."""
    run_sql("", f"""
        select format('alter table %s set (autovacuum_enabled = false), disable trigger user', name)
          from unnest('{{{TABLES}}}'::regclass[]) name \\gexec
        select format('alter table %s drop constraint %I', conrelid::regclass, conname)
          from pg_constraint where contype = 'f' and conrelid = any('{{{TABLES}}}'::regclass[]) \\gexec
        """)


def tenant(number):
    """The SQL for a project's id, in the order of these numbers."""
    return f"'tenant:' || lpad(({number})::text, 32, '0')"


def add_projects(first, last, lead, claims, proofs):
    """Every claim is a goal and has been reworded, and every proof is accepted."""
    ids = f"(select {tenant('n')} from generate_series({first}, {last}) n) ids (p)"
    each_claim, each_proof = (f"{ids}, generate_series(1, {count}) n" for count in [claims, proofs])
    uses = "unnest(array[3 + n % 3, 10 + n % 2999, 3010 + n % 2999, 6010 + n % 2999]) used"
    run_sql(
        "",
        insert("project", ids, id="p"),
        insert("st_seat", ids, tenant="p", who=lead, role="'lead'"),
        insert("claim", each_claim, project="p", id="n", title="'t'", revision=4),
        insert("wording", f"{each_claim}, generate_series(1, 4) r", project="p", claim_id="n", revision="r",
               statement="'wording ' || r"),
        insert("proof", each_proof, project="p", id="n", use_count=4, revision=4, proposed_revision=4,
               claim_id=f"case when n % 2 = 0 then 2 else n % {MAX_CLAIMS} end"),
        insert("premise", f"{each_proof}, {uses}", project="p", proof_id="n", claim_id="used", revision=4,
               proposed_revision=4),
        insert("review", each_proof, project="p", proof_id="n", version=20),
    )


def proofs_with(proves=None, uses=None):
    """As saved above, claim 3 has thousands of users, claim 400 has a few, and the last has none."""
    return [n for n in range(1, MAX_PROOFS + 1)
            if proves in [None, 2 if n % 2 == 0 else n % MAX_CLAIMS]
            and uses in [None, 3 + n % 3, 10 + n % 2999, 3010 + n % 2999, 6010 + n % 2999]]


ANNS = [f"tenant:{number:032}" for number in range(1, MANY + 1)]
AT = f"/projects/{ANNS[0]}"


def add_anns_projects():
    add_projects(1, 1, "'ann'", MAX_CLAIMS, MAX_PROOFS)
    add_projects(2, MANY, "'ann'", 0, 0)
    run_sql(
        ANNS[0],
        insert("st_seat", f"generate_series(2, {MANY}) n", who="'m' || 10000 + n", role="'researcher'"),
        insert("wording", f"generate_series(5, {MANY}) r", claim_id=1, revision="r", statement="'wording ' || r"),
        f"update claim set revision = {MANY} where project = :'p' and id = 1",
        insert("review", f"generate_series(2, {MANY}) n", proof_id=1, number="n", version="19 + n"),
        f"update proof set review_count = {MANY} where project = :'p' and id = 1",
    )


def cursor_after_late(ann):
    """It only holds an id, so it suits any list that's sorted by one."""
    after = ""
    for _ in range(LATE // 100):
        after = call(ann, "GET", f"{AT}/proofs?after={after}")["next"]
    return after


def pages(late):
    """Yields a path, a field of its items, and that field of all that are from there on."""
    yield "/projects", "id", ANNS
    yield f"{AT}/members", "name", ["ann"] + [f"m{10_000 + n}" for n in range(2, MANY + 1)]
    yield f"{AT}/claims/1/wordings", "revision", range(1, MANY + 1)
    yield f"{AT}/proofs/1/reviews", "number", range(1, MANY + 1)
    by_id = {"claims?": range(1, MAX_CLAIMS + 1), "goals?": range(1, MAX_CLAIMS + 1)}
    for proves in [None, 2]:
        for uses in [None, 3, 400, MAX_CLAIMS]:
            query = "".join(f"{name}={id}&" for name, id in [("proves", proves), ("uses", uses)] if id)
            by_id[f"proofs?{query}"] = proofs_with(proves, uses)
    for path, ids in by_id.items():
        yield f"{AT}/{path}", "id", ids
        yield f"{AT}/{path}after={late}", "id", [id for id in ids if id > LATE]


def quick_page(ann, path, port):
    """The other scripts share the machine, so this has three tries. A bad plan is slow in all."""
    for _ in range(3):
        began = time.monotonic()
        page = call(ann, "GET", path, port=port)
        if time.monotonic() - began < 1:
            return page
    raise SystemExit(f"{path} took over a second")


def check_lists(ann, late):
    for port in [PORT, PORT + 1]:
        for path, field, expected in pages(late):
            page = quick_page(ann, path, port)
            assert [item[field] for item in page["items"]] == list(expected[:100]), path
            assert (page.get("next") is not None) == (len(expected) > 100), path


def check():
    ann, _ = add_accounts()
    loosen_tables()
    print("Nothing has been analyzed.")
    add_anns_projects()
    late = cursor_after_late(ann)
    check_lists(ann, late)

    for count, claims, proofs in [(5_000, 1, 1), (6, MAX_CLAIMS, MAX_PROOFS)]:
        print(f"It's new, beside {count} projects of {claims} claims.")
        run_sql("", f"truncate {TABLES}")
        add_projects(MANY + 1, MANY + count, "p", claims, proofs)
        run_sql("", f"analyze {TABLES}")
        add_anns_projects()
        check_lists(ann, late)

    print("It has been analyzed too.")
    run_sql("", f"analyze {TABLES}")
    check_lists(ann, late)


def planning(mode):
    url = os.environ["DATABASE_URL"]
    return ["env", f"DATABASE_URL={url}{'&' if '?' in url else '?'}options=-c%20plan_cache_mode%3D{mode}"]


# Postgres plans a statement for its values, or once for any values, as it sees fit.
with serving(PORT, runner=planning("force_custom_plan")), serving(PORT + 1, runner=planning("force_generic_plan")):
    check()
