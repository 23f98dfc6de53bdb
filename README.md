# What Remains to Prove

This is an HTTP service for a group that divides a large proof into lemmas. Its members record
competing proofs of each lemma, and review each other's. The service works out what is established,
gives a supporting tree for each result, and shows what each goal still assumes. It also ranks the
open lemmas by how many goals each would finish, and plans what to prove and review next. It keeps its
data in Postgres.

After the example, this page has [the API](#the-api), [the limits](#limits),
[warnings about upgrading](#upgrading), and [what's proved and what's tested](#whats-proved-and-whats-tested).
NOTES.md lists the rules that must always hold.

## How it works

- A **project** is one large proof. Its members have one of three roles. A **researcher** adds claims
  and proposes proofs. A **reviewer** may also accept or reject other people's proofs. A **lead** may
  also choose the members, the goals and the assumptions. The **admin** runs the service, and gives
  each person an account.
- A **claim** is a lemma or a theorem. A **goal** is a claim that the project wants to establish, and an
  **assumption** is one that the lead allows without a proof.
- A **proof** proves one claim, and lists the claims that it uses. A reviewer judges its argument,
  which the service only stores. The latest review decides, so a rejection needn't be final.
- A claim is **established** if it follows from the assumptions by accepted proofs, and is otherwise
  **open**. Claims that support only each other stay open.
- A **revision** is the number of one wording of a claim. Rewording a claim gives it a new revision,
  and **suspends** the proofs that prove or use it, which don't count until they're accepted again.
- A **version** is a proof's number that goes up whenever it's reviewed or one of its claims is
  reworded. A review gives the version that its reviewer read, so nobody approves what they haven't seen.

## Running it

These commands build the server, and start it on a development database, which is kept between runs.
Postgres 14 or later has to be installed. The last command waits until the server is up.

    stet build
    export ADMIN_TOKEN=$(openssl rand -hex 16)
    kit/bin/with-database tmp/main &
    curl -s --retry 10 --retry-connrefused 127.0.0.1:8080/healthz

To use a database of your own, set DATABASE_URL to `postgres://USER:PASSWORD@localhost/DATABASE`, and
run `tmp/main` by itself. The server creates its own tables. It listens on 127.0.0.1:8080, unless you
set HOST or PORT.

**Only give an account to someone you trust,** since nothing [limits](#limits) what one account does.
The rules that take a second person count accounts, so give each person only one.

## An example

Run these in the same shell. A line that begins with `#>` shows a reply. First the admin adds two
accounts. Ann starts a project, which makes her its lead, and adds Bo as a reviewer.

```sh
api() {
  curl -s -H "Authorization: Bearer $1" -H "Content-Type: application/json" \
    -X "$2" "127.0.0.1:8080$3" -d "$4" | awk 1
}
first_text() { cut -d'"' -f4; }

ann=$(api $ADMIN_TOKEN POST /accounts/ann/token | first_text)
bo=$(api $ADMIN_TOKEN POST /accounts/bo/token | first_text)
p=/projects/$(api $ann POST /projects '{"title": "Fermat"}' | first_text)
api $ann PUT $p/members/bo '{"role": "reviewer"}'
```

Ann adds a theorem and a lemma, makes the theorem a goal, and proposes a proof of it from the lemma.

```sh
api $ann POST $p/claims '{"title": "FLT", "statement": "x^n + y^n = z^n has no positive solution for n > 2"}'
#> {"id":1,"revision":1}
api $ann POST $p/claims '{"title": "Modularity", "statement": "Semistable elliptic curves over Q are modular"}'
#> {"id":2,"revision":1}
api $ann PUT $p/goals/1
api $ann POST $p/proofs '{"proves": {"id": 1, "revision": 1}, "uses": [{"id": 2, "revision": 1}], "argument": "Frey and Ribet"}'
#> {"id":1}
```

Bo reads the proof, and accepts the version that he read.

```sh
api $bo GET $p/proofs/1
#> {"id":1,"status":"proposed","version":2,"author":"ann","proposer":"ann","proves":{"id":1,"revision":1,"current_revision":1},"uses":[{"id":2,"revision":1,"current_revision":1}],"argument":"Frey and Ribet"}
api $bo POST $p/proofs/1/reviews '{"verdict": "accepted", "version": 2}'
#> {"number":1}
```

The goal is still open, because its lemma is. The ranking shows that proving either claim would finish
one goal, and the plan is to prove the lemma.

```sh
api $ann GET $p/goals
#> {"items":[{"id":1,"title":"FLT","status":"open","assumes":[],"open":[1,2]}]}
api $ann GET $p/ranking
#> {"items":[{"id":1,"title":"FLT","unlocks":1},{"id":2,"title":"Modularity","unlocks":1}]}
api $ann GET $p/plan
#> {"prove":[{"id":2,"title":"Modularity","circular":false,"blocks":1}],"review":[],"assumes":[]}
```

Ann allows the lemma as an assumption instead. That establishes the theorem, and its tree shows how.

```sh
api $ann PUT $p/assumptions/2 '{"revision": 1}'
api $ann GET $p/claims/1/tree
#> {"assumes":[2],"steps":[{"id":2,"title":"Modularity","revision":1,"proof":null,"uses":[]},{"id":1,"title":"FLT","revision":1,"proof":1,"uses":[2]}]}
```

Then she rewords the lemma. That ends its assumption and suspends the proof, so the goal is open again.

```sh
api $ann PUT $p/claims/2/statement '{"revision": 1, "statement": "All elliptic curves over Q are modular"}'
#> {"id":2,"revision":2}
api $ann GET $p/goals
#> {"items":[{"id":1,"title":"FLT","status":"open","assumes":[],"open":[1]}]}
```

## The API

| Route | Who | What it does |
|-|-|-|
| `POST /accounts/:name/token` | admin | Adds the account if it's new, and replaces its token. For `admin` it gets 409: change ADMIN_TOKEN and restart instead |
| `POST /projects` `{title}` | any account | Starts a project, with the caller as its lead |
| `GET /projects` | any account | The caller's projects |
| `GET /healthz` | anyone | Whether the server is up. It doesn't ask the database |

The rest are under `/projects/:project`, where anyone but a member gets 404. A member is a
`researcher`, a `reviewer` or a `lead`, and each role may do all that the ones before it may.

| Route | Who | What it does |
|-|-|-|
| `GET /members` | researcher | Each member and their role |
| `PUT /members/:name` `{role}` | lead | |
| `DELETE /members/:name` | that member, or lead | The last lead gets 409 |
| `POST /claims` `{title, statement}` | researcher | Adds a lemma or a theorem, at revision 1 |
| `GET /claims`, `/claims/:id` | researcher | Each claim shows its `status`, which is `open` or `established` |
| `PUT /claims/:id/title` `{title}` | lead | Suspends nothing |
| `PUT /claims/:id/statement` `{revision, statement}` | researcher | Rewords it, even if it's a goal or an assumption. That suspends every proof that proves or uses it, and ends its assumption |
| `GET /claims/:id/wordings` | researcher | Its history |
| `PUT /assumptions/:id` `{revision}`, `DELETE` | lead | Allows the claim as an assumption, or stops |
| `PUT /goals/:id`, `DELETE` | lead | Makes the claim a goal, or stops |
| `POST /proofs` `{proves, uses, argument}` | researcher | `proves`, and each of `uses`, is an `{id, revision}` |
| `GET /proofs`, `/proofs/:id` | researcher | Each proof shows its `status`, which is `proposed`, `accepted`, `suspended`, `rejected` or `withdrawn` |
| `DELETE /proofs/:id` | its author, or lead | Withdraws it for good, even if it's been accepted |
| `PUT /proofs/:id/author` `{name}` | its author, or lead | Hands it over to that member, and changes nothing else about it. A withdrawn proof gets 409 `withdrawn`, and a name that isn't a present member's gets 400 `not_a_member` |
| `POST /proofs/:id/reviews` `{verdict, version, comment?}` | reviewer, but not its author | `accepted` or `rejected`, for its claims as they're now worded. Accepting revives a suspended proof |
| `GET /proofs/:id/reviews` | researcher | Its reviews, oldest first |
| `GET /claims/:id/tree` | researcher | What it `assumes`, and its `steps`, or 409 if it's open. Each step comes after those it `uses`, and a shared lemma appears once |
| `GET /claims/:id/remaining` | researcher | The assumptions and open claims beneath it, with what each competing proof is `missing` |
| `GET /goals` | researcher | For each goal, the ids of those assumptions and open claims |
| `GET /ranking` | researcher | Every open claim, by how many goals it `unlocks` alone, and then by id |
| `GET /claims/:id/unlocks` | researcher | Which goals those are |
| `GET /claims/:id/plan` | researcher | What to `prove` and `review` to establish it, and what it then `assumes` (see Plans) |
| `GET /plan` | researcher | The same, for all of the goals at once |

- A `revision` or a `version` is the one that you read. If it has changed since, you get 409.
- A proof shows its `author`, who looks after it now, and its `proposer`, which never changes, even if
  they leave.
- You can't accept a proof that you proposed, even after it's been handed over. That gets 403 with the
  code `own_proof`, as any review by its present author does.
- You can't accept a proof if you wrote the present wording of a claim that it proves or uses, and did
  so after it was proposed. That gets 403 with the code `own_wording`, unless it's refused for another
  reason, and the error names the lowest such claim. Another reviewer may accept it, or someone else
  may propose it afresh.
- Lists other than the ranking and a plan's come in pages of up to 100. Pass a page's `next` as `?after=`.
- An error is `{"error", "code"?, "field"?}`. To retry a write in a project safely, send an
  `Idempotency-Key`.

### Query parameters
| `GET` of | Takes |
|-|-|
| `/proofs` | `after` and `limit`. `proves` and `uses` are each a claim's id, and keep just the proofs that prove or use it |
| `/projects`, `/members`, `/claims`, `/goals`, `/claims/:id/wordings` and `/proofs/:id/reviews` | `after` and `limit` |
| `/ranking` | `limit` |
| Anything else in a project | None |

Any other parameter gets 400 with the code `unknown_parameter`, and the error names the first one.
Nothing filters by `status`. An outsider still gets 404, and a caller who isn't signed in gets 401.

### Circles
A proof may use its own conclusion, but it shows nothing. It changes no status, no established claim's
tree or assumptions, and doesn't bring an assumption that's been proved back into a plan. Once it's
accepted, it's still listed as an attempt at an open claim.

**Such a proof can change a plan's `blocks`, by making a circular gap** (see Plans). Say that claim 1 is
proved from 2, and 2 from itself. The plan for 1 is to prove 2, which blocks 1 target. Accept a proof of
1 from itself, and both claims are gaps. Proving either would then do, so `blocks` is 0.

**A longer circle can change what a claim is shown to assume,** even if it shows nothing either. Say
that 1 and 2 are assumptions, 1 is proved from 2, and goal 3 from 1 and 2, so that it assumes only 2.
Accept a proof of 4 from 2, and one of 2 from 1 and 4, and it's shown to assume both. It still follows
from what's listed. Rejecting or withdrawing either proof restores the shorter list.

### Plans
A plan's targets are one claim, or all of the goals. Once its tasks are done, every target follows
from its `assumes` alone, and no task or assumption is spare. **It needn't be the shortest plan:**
another may have fewer tasks. An unchanged project gets the same one each time.

| List | Has | As |
|-|-|-|
| `prove` | Gaps, each to be proved by an accepted proof that uses nothing | `{id, title, circular, blocks}` |
| `review` | Waiting proofs to accept, which are those that are `proposed` or `suspended` | `{proof, proves, title, status, blocks}` |
| `assumes` | Assumptions that count today, other than those that have been proved | `{id, title, blocks}` |

- A gap is an open claim with no accepted or waiting proof. Claims that would stay open even with
  those gaps proved and every waiting proof accepted are stuck. One of them is a `circular` gap if the
  uses of accepted or waiting proofs lead from it back to itself, through stuck claims alone.
- A new proof is the last resort. If reviews and assumptions can stand in for a gap, it isn't listed,
  and if one gap would be enough, there's at most one.
- `blocks` is the number of targets that wouldn't follow without that entry, even given every other
  gap, waiting proof and assumption in the project. So 0 means that there's another way.
- The lists aren't paged. Each has the highest `blocks` first, and then the lowest `id` or `proof`.

## Limits

- A project can have 10,000 claims, and 25,000 proofs that aren't withdrawn, with 100,000 uses
  between them. A title can have 200 characters, a statement or a comment 20,000, and an argument
  50,000. At those quotas a read took about 0.3 s, and a ranking 13 s where every lemma unlocks all
  the others. The slowest plan that we could set up took 5 s, or 0.5 s with only 600 claims.
- A page of a list takes under a second at those quotas, even in a project that Postgres hasn't
  analyzed yet. Withdrawn proofs are outside the quotas, so a page of very wide ones can take longer.
- The admin vouches for every account, so there are no limits for each one. Nothing limits a caller's
  rate, or their projects, wordings, reviews or withdrawn proofs. So one account can slow the service
  for everyone, fill its database, or use up a project's claims for good.

## Upgrading

When you upgrade from a build that didn't save a proof's proposer apart from its author, stop its
copies first. The database refuses their proofs once it's migrated, and that build won't start again.
The upgrade took 3 s for a project at the quotas. It stops at `check_review_number` or
`check_unreviewed_proof` if another program has saved a review numbered below 1, or a verdict with no
review. Repair those rows first.

A still older build didn't save the revisions that a proof was proposed for. Its verdicts stand, even
where a reviewer accepted their own rewording, and its proofs are taken to have been proposed for the
revisions that they record at the upgrade. So a rewording that one had already been reviewed for, with
either verdict, doesn't stop its writer accepting it.

## What's proved, and what's tested

In short, the reasoning is proved, and the SQL and HTTP around it are only tested.

- **It's proved** that statuses, trees, what remains and unlock counts are right for the rows that were
  read. So is a plan, for the gaps that it was given. The checks of a member's role, of a review's
  version and against accepting one's own proof are proved too.
- **The database checks on every write** that each acceptance has a second person behind it and is for
  the present wordings, and that history isn't rewritten.
- **It's only tested** that the right rows are saved and loaded, and that replies show them properly.
  So are keeping outsiders out, making each route's role check, finding circular gaps, races, retries
  and speed.

The rest of this page gives the details of each.

### Proved
These rules hold for whatever rows are read from the database, in any call that returns. **The proofs
stop at the SQL and the JSON.** Which rows are loaded or saved is only tested, and so is turning a
result into a reply: which goals are on a page, the ranking's `limit`, and the titles and revisions
beside ids.

**What's established** (src/analysis.stet, src/standing.stet and src/logic.stet)
- A proof *counts* exactly when it's accepted, and every claim that it proves or uses is still at the
  revision that the proof records. An assumption counts only for the revision that was allowed.
- A new revision of one of its claims suspends a proposed or accepted proof, and nothing else does. A
  rejected or withdrawn one keeps its status. That a rewording saves a new revision is only tested.
- A claim is established exactly when it follows from the assumptions and proofs that count. Claims
  that support only each other never are, and the same ones follow without the proofs that use their
  own conclusions.

**Trees, and what remains** (src/analysis.stet, src/analysis/trees.stet and src/analysis/remaining.stet)
- Every established claim has a tree, and no open one does. The tree includes that claim. Each step is
  an assumption that counts, or a proof that counts and uses only earlier steps.
- No step is spare or repeated, and `assumes` has exactly the steps that have no proof.
- `/remaining` and `/goals` list exactly the assumptions and open claims beneath a claim. Beneath an
  established claim is its tree. An open claim's lists have itself, the claims used by its proofs that
  count, and whatever is beneath those.
- In `/remaining`, an open claim has an attempt for each proof of it that counts, and `missing` has
  exactly that proof's open uses.
- Those lists hide nothing. An established claim follows from its listed assumptions alone. An open
  one can't be helped by an unlisted assumption, or by proving an unlisted claim outright.
- A claim that follows with no assumptions is shown with none. An assumption that's been proved from
  other assumptions isn't listed, unless one of those has been proved with its help, by proofs that
  don't use their own conclusions. Even so, a list needn't be the shortest: another proof may assume
  less.

**Unlocks** (src/analysis/unlocks.stet)
- The ranking has each open claim once, highest count first, and then by id.
- A claim's count is exactly the number of open goals that would be established by accepting a proof
  of it that uses nothing. `/unlocks` lists exactly those goals.

**Plans** (src/planning.stet, src/gaps.stet and src/analysis/plans.stet)
- The waiting proofs are exactly the proposed and suspended ones, and none of them counts.
- Every gap is open. Apart from the circular ones, the gaps are exactly the open claims with no
  accepted or waiting proof.
- A plan lists only gaps, waiting proofs and assumptions that count. Like a tree, it leaves out an
  assumption that's been proved from others.
- Each entry is there once, with the highest `blocks` first, and every `blocks` is exact.
- Once its tasks are done, every target follows from its `assumes` alone. That doesn't mean that they
  can be done: a plan may list a proof that no present member may accept.
- Nothing is spare. Without any one task, some target stays open. Without any one assumption, some
  target doesn't follow from the other listed ones.
- No listed gap could be left out, even with every waiting proof and assumption. If one gap would be
  enough with those, at most one is listed.

The planner is proved for whatever targets, gaps and waiting proofs it's given. Passing it the right
ones, finding the circular gaps, and turning its answer into ids, `circular` and `status` are only
tested. That the gaps are enough to make a plan is checked on every call, which would otherwise get 500.

**Reviews** (src/reviews.stet and src/standing.stet)
- A proof's `version` changes exactly when it's reviewed, or one of its claims is reworded. That relies
  on the database's rules below: a proof keeps its claims, and no revision or count of reviews falls.
- A review is only saved if it gives the proof's present version, and the proof isn't withdrawn.
- Nobody accepts a proof that they proposed, or whose author they are at the time.
- Every acceptance is checked for a second person. That check refuses exactly when the reviewer wrote
  one of the wordings being accepted, and the proof wasn't proposed for that wording. That it's given
  the right wordings, and which claim its refusal names, are only tested.

**Who may do what** (src/access.stet)

The checks of a member's role are proved. That each route calls the right one, with the proof's real
author and proposer, is only tested, as is keeping outsiders out.
- Only a reviewer or a lead reviews a proof, and never its author. Its proposer may only reject it.
- Only a lead declares assumptions and goals, changes a title, adds a member or changes a role.
- A proof's author and any lead may withdraw it or hand it over, and nobody else may.
- A member may remove themselves, and only a lead may remove someone else.

### Checked by the database on every write
These are checked at run time, for any route's or other program's insert, update or delete
(src/database/rules.stet). A review from before versions were saved was given the one that its proof
recorded.
- A review is by someone who's then a reviewer or a lead, and its version is that of the wordings as
  they are when it commits.
- A reviewed proof has the verdict of its latest review, unless it's withdrawn, and the revisions that
  were current for that review. Any other has no verdict. An accepted proof's reviewer isn't its
  proposer, and no new acceptance is by its author.
- Each wording that a new acceptance is for is one that the proof was proposed for, or was written by
  someone other than the reviewer.
- A withdrawal is final. A proof keeps its argument, its proposer, all of its claims and the revisions
  that it was proposed for. The revisions that it records and its count of reviews never fall.
- A proof's author only changes to a present member, and never once it's withdrawn.
- No proof or assumption names a wording that doesn't exist yet, and the update that rewords a claim
  can't carry its assumption along.
- A claim is at its latest wording, so its revision never falls. Wordings and reviews are never
  edited, and they and proofs are never deleted.
- A project has a lead.
- No token is stored for the admin, so only ADMIN_TOKEN signs in as them.

### Only tested
- **Saving and loading rows, and the replies.** src/model.tests runs generated histories in two
  projects, on the server and on a plain model. It compares claims, proofs' statuses, versions,
  authors and proposers, who may accept them or hand them over, trees, `/remaining` and `/goals`, and
  accepts each ranked lemma to see that its count comes true. It checks plans too, and then does the
  last one's tasks to see that every goal is established.
- **Circular gaps.** src/gaps.tests and src/planning.tests compare thousands of small random projects
  with a slow model, which is src/sketch.tests.
- **That asking for a plan changes nothing, and gets the same one each time** (src/plans.tests).
- **That a handover changes no status, tree, unlock count or plan,** and the order of its refusals
  (src/handovers.tests).
- **That a proof changes no tree if it's missing something, or uses its own conclusion.**
  src/logic.tests tries generated ones, and src/planning.tests compares what established claims' plans
  assume, with and without the second kind. src/circles.tests has the examples under Circles.
- **Which query parameters each read takes.** src/inputs.tests finds every read of a project by itself,
  and tries each as a member, an outsider and a stranger.
- **Roles, and keeping projects apart.** src/access.tests tries every project's route as each role
  and as an outsider. It also runs a scene with and without a project's contents, and compares all
  that an outsider is sent. Nothing in the database says that only a lead declares things, retitles or
  chooses members, or who may hand a proof over.
- **Races and retries.** src/races.tests slides a review past a rewording (the reviewer's own too), a
  withdrawal, another review, a demotion and the reviewer's leaving, and an assumption past a
  rewording, at 101 offsets each. It slides a handover past another, a withdrawal, and the new
  author's acceptance or leaving. It also slides a rejection past a plan, which has to be of one
  moment. That's on one simulated server. test/two_copies.py races a retry, two proofs, and a review
  against a rewording (again the reviewer's own too) and a handover, across two real copies.
- **The quotas.** test/largest.py runs the built server at them, and needs `psql`. If there's
  `valgrind`, it repeats the reads under that, as a slower machine. test/largest_plans.py times plans
  in six hard shapes with 600 claims, and in the slowest at the quotas, while other requests go on.
  slow/plans.py tries all six at the quotas, and has to be run by hand.
- **That lists are quick without upkeep.** test/lists.py times each paged list at the quotas, while
  Postgres's statistics are missing, out of date or right. slow/new_project.py builds a project by the
  API beside six large ones, and lists a lemma's users. That has to be run by hand too.
- **The example on this page.** test/readme.py runs it, and compares the replies.
