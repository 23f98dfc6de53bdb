"""Large projects in the shapes that are slowest to plan, and the check of their plans."""
import random, time
from support.rows import run_sql
from support.server import call, start_project


class Project:
    """Claims are numbered from 1. Each shape adds its own proofs, and then `fill` adds the rest."""

    def __init__(self, claims, max_proofs, max_uses):
        self.claims, self.max_proofs, self.max_uses = claims, max_proofs, max_uses
        self.proofs, self.assumed, self.goals = [], [], range(1, claims + 1)

    def add(self, proves, uses, decision="accepted"):
        self.proofs.append((proves, list(uses), decision))

    def fill(self, first, decision="accepted"):
        """Makes the claims from `first` on a chain, with as many other proofs as there's room for.
        Those use earlier claims of the chain at random, so all of it follows from `first`."""
        rng = random.Random(1)
        for claim in range(first + 1, self.claims + 1):
            self.add(claim, [claim - 1], decision)
        uses = self.max_uses - sum(len(proof[1]) for proof in self.proofs)
        for left in range(self.max_proofs - len(self.proofs), 0, -1):
            count = uses // left
            claim = rng.randint(first + count, self.claims)
            self.add(claim, rng.sample(range(first, claim), count), decision)
            uses -= count

    def save(self, project):
        def rows(values):
            return "".join("\t".join(map(str, row)) + "\n" for row in values) + "\\.\n"

        numbered = list(enumerate(self.proofs, 1))
        assumed, goals = set(self.assumed), set(self.goals)
        run_sql(project, "".join([
            "copy claim (project, id, title, revision, assumed_revision, is_goal) from stdin;\n",
            rows((project, id, "t" * 200, 1, 1 if id in assumed else r"\N", id in goals)
                 for id in range(1, self.claims + 1)),
            """insert into wording (project, claim_id, revision, statement, author)
              select project, id, 1, 'it holds', 'ann' from claim where project = :'p';
            copy proof (project, id, claim_id, revision, proposed_revision, use_count, argument,
              proposer, author, decision, review_count) from stdin;\n""",
            rows((project, id, proves, 1, 1, len(uses), "clearly", "ann", "ann", decision,
                  int(decision == "accepted"))
                 for id, (proves, uses, decision) in numbered),
            "copy premise (project, proof_id, claim_id, revision, proposed_revision) from stdin;\n",
            rows((project, id, used, 1, 1) for id, (_, uses, _) in numbered for used in uses),
            """insert into review (project, proof_id, number, version, verdict, reviewer, comment)
              select project, id, 1, 1 + use_count, 'accepted', 'bo', '' from proof
              where project = :'p' and decision = 'accepted';""",
        ]))


# Each shape returns the `blocks` that it expects in `prove`, `review` and `assumes`, or None for a
# list that depends on which plan is chosen.

def one_circle(project):
    """Every claim is a circular gap, and any one is enough."""
    project.add(1, [project.claims])
    project.fill(1)
    return [0], [], []


def rivals(project):
    """Each lemma has several waiting proofs, of which one is needed. Finding that another is spare
    means working out most of the project, which follows from all of those lemmas."""
    lemmas = range(1, project.claims * 2 // 3 + 1)
    for claim in lemmas:
        for _ in range(max(project.max_proofs * 2 // 3 // len(lemmas), 2)):
            project.add(claim, [], "proposed")
    project.add(lemmas.stop, lemmas)
    project.fill(lemmas.stop)
    return [], [0] * len(lemmas), []


def all_waiting(project):
    """A chain of proofs, in which every one awaits review."""
    project.assumed = [1]
    project.fill(1, "proposed")
    return [], None, [project.claims]


def tangle(project):
    """Proofs use claims at random, so there are circles everywhere."""
    rng = random.Random(2)
    claims = range(1, project.claims + 1)
    for _ in range(project.max_proofs):
        project.add(rng.choice(claims), rng.sample(claims, 4), rng.choice(["accepted", "proposed"]))
    project.assumed = claims[::40]
    return None, None, None


def no_gap_enough(project):
    """Each gap unlocks most of the project, and has to be tried alone, since none is enough."""
    gaps = project.claims * 2 // 3
    for gap in range(1, gaps + 1):
        project.add(gaps + 1, [gap])
    project.fill(gaps + 1)
    return [1] * gaps, [], []


def all_but_one(project):
    """Most of the project follows from all but any one of the entries, and not from fewer. So no
    two trials can share that work. Two chains say that all those before, or after, one are done."""
    count = project.claims // 4
    entries = range(1, count + 1)
    for entry in entries:
        before = [count + entry - 1] if entry > 1 else []
        after = [2 * count + entry + 1] if entry < count else []
        project.add(count + entry, [entry] + before)
        project.add(2 * count + entry, [entry] + after)
        project.add(3 * count + 1, before + after)
    for entry in entries[1::3]:
        project.add(entry, [], "proposed")
    project.assumed = entries[2::3]
    project.fill(3 * count + 1)
    return tuple([count + 2] * len(entries[kind::3]) for kind in range(3))


SHAPES = [one_circle, rivals, all_waiting, tangle, no_gap_enough, all_but_one]


def check_plans(ann, shape, project, seconds):
    """Saves the project in this shape and times its plans. Returns its path and its plan for all goals."""
    print(f"{shape.__name__}, with {project.claims} claims and {project.max_proofs} proofs")
    id = start_project(ann, shape.__name__)
    at = f"/projects/{id}"
    expected = shape(project)
    project.save(id)

    def timed_plan(path):
        began = time.monotonic()
        plan = call(ann, "GET", f"{at}/{path}")
        assert time.monotonic() - began < seconds, path
        return plan

    plan = timed_plan("plan")
    for blocks, name in zip(expected, ["prove", "review", "assumes"]):
        assert blocks is None or [entry["blocks"] for entry in plan[name]] == blocks, name
    timed_plan(f"claims/{project.claims}/plan")
    return at, plan
