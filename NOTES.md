# Notes

## Open questions
SPEC.md is a short brief. These are the choices that its owner is likeliest to want changed.

- **Does rewording a claim also suspend the proofs *of* it, and end its assumption?** The brief only
  speaks of proofs that *used* it. We do both, since otherwise anyone could establish anything by
  rewording a claim that's already established.
- **How does a suspended proof come back?** A reviewer accepts it again, against the new wording.
  Changing the wording back doesn't revive it.
- **May a reviewer accept their own proof?** No, and nor may a lead. So a project needs two people.
- **May any member reword any claim?** Yes, even a goal or an assumption. That can only reopen
  things, and every wording is kept with its author.
- **Does an open goal count toward its own unlock count?** Yes, since proving it finishes it.

## Rules that must always hold
1. A claim is established exactly when it follows from the lead's assumptions by accepted proofs.
   Claims that support only each other never are.
2. Every established claim has a complete supporting tree: each step is an allowed assumption, or an
   accepted proof whose every premise is in the tree.
3. Nothing counts for a wording that nobody approved. Rewording a claim suspends every proof that
   names it, and a claim with another sound proof stays established. A verdict is only for the
   version that its reviewer read.
4. An unlock count is exactly the number of goals that become established when that lemma is accepted.
5. Only a reviewer or a lead accepts a proof, and never their own. Only a lead declares assumptions
   and goals.
6. Nobody outside a project sees or changes any of it.
7. What a claim is shown to assume and to lack is all that it does. An established claim follows from
   its listed assumptions alone.

## Other rules
- A project always has a lead. A change that would leave it none gets 409.
- A lead may add any account to a project, without asking its owner.
- What a member proposed or accepted still counts after they're removed or demoted.
- The admin sees no project that they aren't in, but can issue a token for any other account.
- Claims, wordings, proofs and reviews are never deleted. The database refuses a `delete` of one.
- Changing a title, or sending the same statement again, suspends nothing.
- A proof's argument and the claims that it names never change. It may use its own conclusion, which
  never helps, but may not list a claim twice.
- Withdrawing a proof is final, and works on an accepted one too. Rejecting isn't: the latest review
  decides.
- A proposed proof is suspended by a rewording too. A rejected or withdrawn one keeps its status.
- Only accepted proofs count toward what remains and toward unlocks.
- A claim that can be proved with no assumptions gets a tree with none. An assumption that's been
  proved from others isn't listed as assumed, unless one of those has been proved with its help.
  Apart from that, a tree needn't be the smallest, or assume the least.
- A proof that's still missing something changes no tree.
