# Notes

## Rules that must always hold
1. A claim is established exactly when it follows from the lead's assumptions by accepted proofs.
   Claims that support only each other never are.
2. Every established claim has a complete supporting tree: each step is an allowed assumption, or an
   accepted proof whose every premise is in the tree.
3. Nothing counts for a wording that nobody approved. Rewording a claim suspends every proof that
   names it, and a claim with another sound proof stays established. A verdict is only for the
   version that its reviewer read.
4. An unlock count is exactly the number of goals that become established when that lemma is accepted.
5. Only a reviewer or a lead accepts a proof, and nobody accepts their own: one that they proposed,
   or whose author they are at the time. Only a lead declares assumptions and goals.
6. Nobody outside a project sees or changes any of it.
7. What a claim is shown to assume and to lack is all that it does. An established claim follows from
   its listed assumptions alone.
8. Every new acceptance has a second person behind it: each wording that it's for was either cited by
   whoever proposed the proof, or written by someone other than the reviewer. That's so whatever order
   requests arrive in.
9. Only a lead changes a title, a role, or anyone else's membership.
10. A plan is true of the project at one moment: doing its tasks establishes every target from its
    listed assumptions alone, and no task or assumption in it is spare.
11. Every `blocks` is exactly the number of targets that wouldn't follow without that entry, even
    given every other gap, waiting proof and assumption in the project.
12. Asking for a plan changes nothing. A waiting proof counts toward no status, tree or unlock.
13. Only a lead or a proof's present author hands it over, and only to a present member.
14. Handing a proof over changes no claim's status, and no tree, unlock count or plan.
15. A proof that uses its own conclusion changes no claim's status, and no established claim's tree or
    assumptions.
16. A proof always shows who proposed it.
17. A read of a project refuses any query parameter that it doesn't take, and tells an outsider nothing
    by it.

## Other rules
- A project always has a lead. A change that would leave it none gets 409.
- A member's read is refused for an unknown parameter before a bad value, or a claim or proof that
  doesn't exist. A write ignores its query.
- A lead may add any account to a project, without asking its owner. Any member may leave.
- A retry of leaving gets 404, or 409 `already_done` under the same `Idempotency-Key`.
- What a member proposed, worded or accepted still counts after they leave, or are removed or demoted.
- The admin sees no project that they aren't in, but can issue a token for any other account.
- Claims, wordings, proofs and reviews are never deleted. The database refuses a `delete` of one.
- The admin vouches for every account, so there are no limits for each one.
- Whoever adds a claim gives its first title.
- Any member may reword any claim, even a goal or an assumption. That suspends the proofs of it as
  well as those that use it, and ends its assumption.
- Only a new acceptance revives a suspended proof. Changing the wording back doesn't.
- Changing a title, or sending the same statement again, suspends nothing.
- A proof's argument and the claims that it names never change. It may use its own conclusion, but may
  not list a claim twice.
- An accepted proof that uses its own conclusion is still an attempt at an open claim, and can make it
  a circular gap.
- Withdrawing a proof is final, and works on an accepted one too. Rejecting isn't: the latest review
  decides.
- A proof's new author may have any role, and isn't asked first. Its former author needn't be a member.
- A proof may be handed to the reviewer who accepted it. That acceptance stands, since the proof wasn't
  theirs when they gave it, but they can't review it again while they're its author.
- Someone who only held a proof between its proposer and its present author may accept it.
- Whoever proposed a proof may reject it once it has another author, if their role allows.
- Handing a proof to its present author is refused like any other handover, if it's withdrawn or
  they've left.
- Whoever wrote a claim's present wording can't accept a proof that proves or uses it, and that was
  proposed before that wording. No review in between lifts that. They may still reject it, and may
  accept one that's proposed afresh.
- Changing a statement back is writing a new wording. Sending the same one again isn't.
- A proposed proof is suspended by a rewording too. A rejected or withdrawn one keeps its status.
- Only accepted proofs count toward what remains and toward unlocks.
- An open goal counts toward its own unlock count.
- A claim that can be proved with no assumptions gets a tree with none. An assumption that's been
  proved from others isn't listed as assumed, unless one of those has been proved with its help,
  by proofs that don't use their own conclusions. Apart from that, a tree needn't be the smallest, and
  neither it nor the lists drawn from it need have the fewest assumptions.
- A proof that's still missing something changes no tree.
- A plan asks for no review that allowing more of the lead's assumptions would save.
- A plan leaves out an assumption that's already been proved, as a tree does. That goes by the proofs
  that count today, and not by those that the plan asks for.
- A waiting proof can be in a plan even if no present member may accept it.
