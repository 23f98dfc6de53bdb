"""Large projects in the shapes that are slowest to plan, and the check of their plans."""
import random, time
from support.rows import insert, insert_acceptances, insert_first_wordings, run_sql, values
from support.server import call, start_project


class Project:
    """Claims are numbered from 1, and all are goals. A shape adds its own proofs, and `fill` adds the rest."""

    def __init__(self, claims, max_proofs, max_uses):
        self.claims, self.max_proofs, self.max_uses = claims, max_proofs, max_uses
        self.proofs, self.assumed = [], []

    def add(self, proves, uses, decision="accepted"):
        self.proofs.append((proves, list(uses), decision))

    def fill(self, first, decision="accepted"):
        """Makes the claims from `first` on a chain, with as many other proofs as there's room for.
        Those use earlier claims of the chain at random, so all of it follows from `first`."""
        rng = random.Random(1)
        for claim in range(first + 1, self.claims + 1):
            self.add(claim, [claim - 1], decision)
        uses = self.max_uses - sum(len(proof[1]) for proof in self.proofs)
        for left in range(self.max_proofs - len(self.proofs), 0, -1):
            count = uses // left
            claim = rng.randint(first + count, self.claims)
            self.add(claim, rng.sample(range(first, claim), count), decision)
            uses -= count

    def save(self, project):
        assumed, numbered = set(self.assumed), list(enumerate(self.proofs, 1))
        claims = [(id, id in assumed) for id in range(1, self.claims + 1)]
        proofs = [(id, proves, len(uses), decision) for id, (proves, uses, decision) in numbered]
        premises = [(id, used) for id, (_, uses, _) in numbered for used in uses]
        run_sql(
            project,
            insert("claim", values("id, is_assumed", claims), id="id", assumed_revision="case when is_assumed then 1 end"),
            insert_first_wordings(),
            insert("proof", values("id, proves, uses, decision", proofs), id="id", claim_id="proves",
                   use_count="uses", decision="decision", review_count="(decision = 'accepted')::int"),
            insert("premise", values("id, used", premises), proof_id="id", claim_id="used"),
            insert_acceptances(),
        )


# Each shape returns the `blocks` that it expects in `prove`, `review` and `assumes`, or None for a
# list that depends on which plan is chosen.

def one_circle(project):
    """Every claim is a circular gap, and any one is enough."""
    project.add(1, [project.claims])
    project.fill(1)
    return [0], [], []


def rivals(project):
    """Each lemma has several waiting proofs, of which one is needed. Finding that another is spare
    means working out most of the project, which follows from all of those lemmas."""
    lemmas = range(1, project.claims * 2 // 3 + 1)
    for claim in lemmas:
        for _ in range(max(project.max_proofs * 2 // 3 // len(lemmas), 2)):
            project.add(claim, [], "proposed")
    project.add(lemmas.stop, lemmas)
    project.fill(lemmas.stop)
    return [], [0] * len(lemmas), []


def all_waiting(project):
    """A chain of proofs, in which every one awaits review."""
    project.assumed = [1]
    project.fill(1, "proposed")
    return [], None, [project.claims]


def tangle(project):
    """Proofs use claims at random, so there are circles everywhere."""
    rng = random.Random(2)
    claims = range(1, project.claims + 1)
    for _ in range(project.max_proofs):
        project.add(rng.choice(claims), rng.sample(claims, 4), rng.choice(["accepted", "proposed"]))
    project.assumed = claims[::40]
    return None, None, None


def no_gap_enough(project):
    """Each gap unlocks most of the project, and has to be tried alone, since none is enough."""
    gaps = project.claims * 2 // 3
    for gap in range(1, gaps + 1):
        project.add(gaps + 1, [gap])
    project.fill(gaps + 1)
    return [1] * gaps, [], []


def all_but_one(project):
    """Most of the project follows from all but any one of the entries, and not from fewer. So no
    two trials can share that work. Two chains say that all those before, or after, one are done."""
    count = project.claims // 4
    entries = range(1, count + 1)
    for entry in entries:
        before = [count + entry - 1] if entry > 1 else []
        after = [2 * count + entry + 1] if entry < count else []
        project.add(count + entry, [entry] + before)
        project.add(2 * count + entry, [entry] + after)
        project.add(3 * count + 1, before + after)
    for entry in entries[1::3]:
        project.add(entry, [], "proposed")
    project.assumed = entries[2::3]
    project.fill(3 * count + 1)
    return tuple([count + 2] * len(entries[kind::3]) for kind in range(3))


SHAPES = [one_circle, rivals, all_waiting, tangle, no_gap_enough, all_but_one]


def check_plans(ann, shape, project, seconds):
    """Saves the project in this shape and times its plans. Returns its path and its plan for all goals."""
    print(f"{shape.__name__}, with {project.claims} claims and {project.max_proofs} proofs")
    id = start_project(ann, shape.__name__)
    at = f"/projects/{id}"
    expected = shape(project)
    project.save(id)

    def timed_plan(path):
        began = time.monotonic()
        plan = call(ann, "GET", f"{at}/{path}")
        assert time.monotonic() - began < seconds, path
        return plan

    plan = timed_plan("plan")
    for blocks, name in zip(expected, ["prove", "review", "assumes"]):
        assert blocks is None or [entry["blocks"] for entry in plan[name]] == blocks, name
    timed_plan(f"claims/{project.claims}/plan")
    return at, plan
