# Notes

## Open questions
SPEC.md is a short brief. These are the choices that its owner is likeliest to want changed.

- **Does rewording a claim also suspend the proofs *of* it, and end its assumption?** The brief only
  speaks of proofs that *used* it. We do both, since otherwise anyone could establish anything by
  rewording a claim that's already established.
- **How does a suspended proof come back?** A reviewer accepts it again, against the new wording.
  Changing the wording back doesn't revive it.
- **May a reviewer accept their own proof?** No, and nor may a lead. So a project needs two people.
- **Does an open goal count toward its own unlock count?** Yes, since proving it finishes it.

## Rules that must always hold
1. A claim is established exactly when it follows from the lead's assumptions by accepted proofs.
   Claims that support only each other never are.
2. Every established claim has a complete supporting tree: each step is an allowed assumption, or an
   accepted proof whose every premise is in the tree.
3. Nothing counts for a wording that nobody approved. Rewording a claim suspends every proof that
   names it, and a claim with another sound proof stays established.
4. An unlock count is exactly the number of goals that become established when that lemma is accepted.
5. Only a reviewer or a lead accepts a proof, and never their own. Only a lead declares assumptions
   and goals.
6. Nobody outside a project sees or changes any of it.
