# Reviews

## 2027-01-07, of 98781b9 (handovers)

**No bug found.** All of this was on the built server, over HTTP.

### Tried
- 300 random histories of 120 steps on two copies, against a model written for this review. They mixed
  proposals, reviews, rewordings, withdrawals, handovers, roles and leaving. Refusals, statuses,
  versions, authors, trees, rankings, unlocks, gaps, plans and `blocks` all agreed with it.
- Races across two copies, 60 of each: a handover against another, a withdrawal, and the new author's
  acceptance or leaving; one `Idempotency-Key` sent twice; and both leads leaving.
- `kill -9` of a copy under five retrying writers and five readers. No claim was lost or doubled.
- Strangers, the admin, retries after a change of role or a removal, odd text and JSON, ids out of
  range, paging through tied and odd titles, and README.md's example.
- 10,000 claims and proofs with 9,999 uses, added by the API while Postgres's statistics were stale,
  and a ring at the quotas. Writes took up to 1.1 s, and the ring's ranking 14 s.
- Upgrading from the build before handovers, with an old copy still running. The reports were the
  same, older proofs could be handed over, and a proposer couldn't accept one through either copy.

### For the owner to decide
None of these breaks a rule in README.md or NOTES.md, but each was seen and could hurt a user.
The names are those of TICKET.md's cases.

1. **A plan can be far longer than it need be.** Goal 1 has an accepted proof from 50 unproved lemmas,
   and another from 2 others. `/plan` asks for the 50. With waiting proofs in the same shape, it asked
   for 51 reviews where 2 would do. Only `blocks: 0` hints at another way.
2. **A plan can ask for a review that nobody may give, when another would do.** lea and res are the
   only members, and each proposes an outright proof of goal 1, lea first. `/plan` lists only lea's,
   which gets her 403 even after she hands it to res. Accepting res's gets 201.
3. **A handover leaves no trace in the API.** `/proofs/:id` shows only the new `author`. Nobody can see
   who proposed it, and so who can't accept it, or who handed it over. The new author may withdraw an
   accepted proof for good, which reopened the goal.
4. **Handing a proof over changes who may review it** (see NOTES.md's open question). res hands an
   accepted proof to rev, unasked. rev's rejection then gets 403 `own_proof`, until rev hands it back.
   And rev, barred from accepting a proof while holding it, can hand it to roz and accept it at once.
5. **Undoing a bad rewording can strand its proofs.** res rewords an assumed lemma to junk, and lea,
   the only reviewer, puts the old words back. Accepting the suspended proof again gets her 403
   `own_wording`, though `/plan` still asks for that review.
6. **A tree can assume more than it needs.** Claim 1 has accepted proofs from {2, 3} and from {3}, and
   both are assumptions. Its tree assumes 2 and 3, while its plan assumes only 3.
7. **One person can change what a result appears to be.** A lead retitled an established goal to
   "Riemann", and `/goals` showed that as established, with no history of the title. A reviewer also
   overruled a lead's rejection, since the latest review decides.
8. **The admin can read any project,** by issuing a token for one of its members.
9. **Nothing limits one account.** Of 40 rankings at once at the quotas, 35 got 504 after two minutes,
   though another project's reads took under 1 s. Withdrawn proofs escape the quotas: 100 wide ones
   made a page of `/proofs` 52 MB.
10. **An outsider's handover with a bad body gets 404.** Read strictly, the ticket puts the 400 first.
    The 404 is what README.md promises for every route of a project.
