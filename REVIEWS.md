# Reviews

## 2027-01-07, of f28c46a (where the review below didn't look)

**One bug found.** All of this was on the built server, over HTTP, with Postgres 15.

### Bug: `GET /proofs?uses=` can time out in a project that's new to a large database
**Input.** Postgres has its default autovacuum settings.
1. Start with six projects at the quotas. I loaded them by SQL, each as test/largest_plans.py's
   `Project(10_000, 25_000, 100_000)` after `fill(1)`. Wait until autovacuum has analyzed the tables.
2. By the API, start a seventh project, and add 5,000 claims.
3. By the API, propose 14,000 proofs, each of which uses four earlier claims at random.
4. Ask it for `GET /proofs?uses=400`.

**The right answer** is 200, with the 26 proofs that use claim 400, in well under a second. The project
is within every quota, and README.md gives about 0.3 s for a read at them.

**What it did.** It gave 504, "the request took too long", after 30 s. So did every retry, for any claim
that I tried, even an unused one, and after a restart of the server. On the way there, the same request
took 1.2 s at 2,000 proofs, 6 s at 6,000 and 16 s at 10,000.
- It was still so 15 minutes after the project was started. After `analyze proof` and
  `analyze premise` by hand, it took 0.01 s.
- The project's other reads took at most 0.15 s, and `?uses=` in an older project 0.03 s.
- While 16 of these requests ran, another project's `GET /members` waited 28 s.
- It depends on what else is in the database, so it may take a few tries to set up. Beside three
  projects at the quotas, it took 7 s at 6,000 proofs. Beside eight, or 40 smaller ones, it took 0.2 s
  at 15,000. But beside those eight, asking for a lemma that the next 4,500 proofs used took 7 to 11 s,
  and 0.02 s after `analyze`.

### Tried, and found right
- **Losing the database.** Eight callers ran 11,000 random steps, and retried each write under its
  `Idempotency-Key`. Meanwhile 6,800 connections were cut, 679 of them just as a commit was answered.
  The database also went silent for 20 s, ended its sessions, and crashed three times. No reply was a
  500, and each final one matched that of a twin project, on a copy whose connections weren't cut.
- **Upgrading from older builds:** 6b10095, 7b74123 and 045c114, each with 25 random histories. Claims,
  wordings, proofs, reviews, goals and rankings were unchanged, and more work could be done on them. A
  stored token for the admin stopped working, and each old build refused to start again.
- **A dump and restore** of 25 projects. The reports were the same, and a `delete` was still refused.
- **Growing a project beside others,** to 10,000 claims and over 9,000 proofs, some with 9,999 uses,
  beside 400 tiny projects or three at the quotas. Only `?uses=` took over a second.
- A claim with 2,000 rewordings and a proof with 2,000 reviews, read back by pages. A replaced token on
  two copies. One key sent by two people, to two projects, and with two bodies. The longest texts as
  JSON escapes, and a proof whose `uses` is missing, null or given twice.

### For the owner to decide
Each was seen. These are in addition to the ten below.

1. **A circular proof can add to what a goal assumes.** Claims 1 and 2 are assumptions, 1 is proved from
   2, and goal 3 from 1 and 2. `/goals` and its tree assume only 2. Then a proof of 2 from 1 and 2 is
   accepted, and they assume both, though the plan still assumes only 2. NOTES.md allows that if 2 has
   been "proved with its help", but also says that using a proof's own conclusion never helps.
2. **An upgrade keeps results that one person passed off,** as README.md warns. On 045c114, a reviewer
   reworded a proved claim to "0 = 1", and accepted its proof again. It was still established after the
   upgrade. Where they had rejected the proof instead, they could accept it alone afterward.
3. **A filter that doesn't exist is ignored.** `/proofs?status=accepted` gets 200 and lists a suspended
   proof, and a mistyped `?use=2` lists every proof. README.md's "With a `status` of" can be read as
   offering that filter.
4. **`/healthz` stays 200 while the database can't be reached,** as README.md says. So a load balancer
   would go on sending callers to a copy that's cut off.

## 2027-01-07, of 98781b9 (handovers)

**No bug found.** All of this was on the built server, over HTTP.

### Tried
- 300 random histories of 120 steps on two copies, against a model written for this review. They mixed
  proposals, reviews, rewordings, withdrawals, handovers, roles and leaving. Refusals, statuses,
  versions, authors, trees, rankings, unlocks, gaps, plans and `blocks` all agreed with it.
- Races across two copies, 60 of each: a handover against another, a withdrawal, and the new author's
  acceptance or leaving; one `Idempotency-Key` sent twice; and both leads leaving.
- `kill -9` of a copy under five retrying writers and five readers. No claim was lost or doubled.
- Strangers, the admin, retries after a change of role or a removal, odd text and JSON, ids out of
  range, paging through tied and odd titles, and README.md's example.
- 10,000 claims and proofs with 9,999 uses, added by the API while Postgres's statistics were stale,
  and a ring at the quotas. Writes took up to 1.1 s, and the ring's ranking 14 s.
- Upgrading from the build before handovers, with an old copy still running. The reports were the
  same, older proofs could be handed over, and a proposer couldn't accept one through either copy.

### For the owner to decide
None of these breaks a rule in README.md or NOTES.md, but each was seen and could hurt a user.
The names are those of TICKET.md's cases.

1. **A plan can be far longer than it need be.** Goal 1 has an accepted proof from 50 unproved lemmas,
   and another from 2 others. `/plan` asks for the 50. With waiting proofs in the same shape, it asked
   for 51 reviews where 2 would do. Only `blocks: 0` hints at another way.
2. **A plan can ask for a review that nobody may give, when another would do.** lea and res are the
   only members, and each proposes an outright proof of goal 1, lea first. `/plan` lists only lea's,
   which gets her 403 even after she hands it to res. Accepting res's gets 201.
3. **A handover leaves no trace in the API.** `/proofs/:id` shows only the new `author`. Nobody can see
   who proposed it, and so who can't accept it, or who handed it over. The new author may withdraw an
   accepted proof for good, which reopened the goal.
4. **Handing a proof over changes who may review it** (see NOTES.md's open question). res hands an
   accepted proof to rev, unasked. rev's rejection then gets 403 `own_proof`, until rev hands it back.
   And rev, barred from accepting a proof while holding it, can hand it to roz and accept it at once.
5. **Undoing a bad rewording can strand its proofs.** res rewords an assumed lemma to junk, and lea,
   the only reviewer, puts the old words back. Accepting the suspended proof again gets her 403
   `own_wording`, though `/plan` still asks for that review.
6. **A tree can assume more than it needs.** Claim 1 has accepted proofs from {2, 3} and from {3}, and
   both are assumptions. Its tree assumes 2 and 3, while its plan assumes only 3.
7. **One person can change what a result appears to be.** A lead retitled an established goal to
   "Riemann", and `/goals` showed that as established, with no history of the title. A reviewer also
   overruled a lead's rejection, since the latest review decides.
8. **The admin can read any project,** by issuing a token for one of its members.
9. **Nothing limits one account.** Of 40 rankings at once at the quotas, 35 got 504 after two minutes,
   though another project's reads took under 1 s. Withdrawn proofs escape the quotas: 100 wide ones
   made a page of `/proofs` 52 MB.
10. **An outsider's handover with a bad body gets 404.** Read strictly, the ticket puts the 400 first.
    The 404 is what README.md promises for every route of a project.
