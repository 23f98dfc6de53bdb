# Notes

## Open questions
SPEC.md is a short brief. These are the choices that its owner is likeliest to want changed.

- **Does rewording a claim also suspend the proofs *of* it, and end its assumption?** The brief only
  speaks of proofs that *used* it. We do both, since otherwise anyone could establish anything by
  rewording a claim that's already established.
- **How does a suspended proof come back?** A reviewer accepts it again, against the new wording.
  Changing the wording back doesn't revive it.
- **May a reviewer accept their own proof?** No, and nor may a lead. So a project needs two people.
- **May any member reword any claim?** Yes, even a goal or an assumption. That by itself only reopens
  things, and every wording is kept with its author.
- **Should a theorem be shown with the fewest assumptions?** It isn't. If one accepted proof assumes
  A and B, and a later one only B, its tree and its `assumes` may still have both, until the first is
  withdrawn or rejected. Assumptions that are proved with each other's help may also be listed when
  fewer would do. Trimming a list means working the project out again for each assumption on it.
- **Are all accounts trusted not to use up the service?** We suppose so. Nothing limits a caller's
  rate, or their projects, wordings, reviews or withdrawn proofs. A page of 100 withdrawn proofs can
  be 46 MB, and of 40 rankings of the largest project at once, most time out. One member can also
  fill a project's 10,000 claims for good. We could add limits for each account.
- **Does an open goal count toward its own unlock count?** Yes, since proving it finishes it.

## Rules that must always hold
1. A claim is established exactly when it follows from the lead's assumptions by accepted proofs.
   Claims that support only each other never are.
2. Every established claim has a complete supporting tree: each step is an allowed assumption, or an
   accepted proof whose every premise is in the tree.
3. Nothing counts for a wording that nobody approved. Rewording a claim suspends every proof that
   names it, and a claim with another sound proof stays established. A verdict is only for the
   version that its reviewer read.
4. An unlock count is exactly the number of goals that become established when that lemma is accepted.
5. Only a reviewer or a lead accepts a proof, and never their own. Only a lead declares assumptions
   and goals.
6. Nobody outside a project sees or changes any of it.
7. What a claim is shown to assume and to lack is all that it does. An established claim follows from
   its listed assumptions alone.
8. Every new acceptance has a second person behind it: each wording that it's for was either cited by
   the proof's author, or written by someone other than the reviewer. That's so whatever order
   requests arrive in.
9. Only a lead changes a title, a role, or anyone else's membership.

## Other rules
- A project always has a lead. A change that would leave it none gets 409.
- A lead may add any account to a project, without asking its owner. Any member may leave.
- A retry of leaving gets 404, or 409 `already_done` under the same `Idempotency-Key`.
- What a member proposed, worded or accepted still counts after they leave, or are removed or demoted.
- The admin sees no project that they aren't in, but can issue a token for any other account.
- Claims, wordings, proofs and reviews are never deleted. The database refuses a `delete` of one.
- Whoever adds a claim gives its first title.
- Changing a title, or sending the same statement again, suspends nothing.
- A proof's argument and the claims that it names never change. It may use its own conclusion, which
  never helps, but may not list a claim twice.
- Withdrawing a proof is final, and works on an accepted one too. Rejecting isn't: the latest review
  decides.
- Whoever wrote a claim's present wording can't accept a proof that proves or uses it, and that was
  proposed before that wording. No review in between lifts that. They may still reject it, and may
  accept one that's proposed afresh.
- Changing a statement back is writing a new wording. Sending the same one again isn't.
- A proposed proof is suspended by a rewording too. A rejected or withdrawn one keeps its status.
- Only accepted proofs count toward what remains and toward unlocks.
- A claim that can be proved with no assumptions gets a tree with none. An assumption that's been
  proved from others isn't listed as assumed, unless one of those has been proved with its help.
  Apart from that, a tree needn't be the smallest, or assume the least.
- A proof that's still missing something changes no tree.
