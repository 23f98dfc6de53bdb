# Notes

## Rules that must always hold
1. A claim is established exactly when it follows from the lead's assumptions by accepted proofs.
   Claims that support only each other never are. A proof with any other status counts toward no
   status, tree, list of what remains or unlock.
2. Every established claim has a complete supporting tree: each step is an allowed assumption, or an
   accepted proof whose every premise is in the tree.
3. What a claim is shown to assume and to lack is all that it does. An established claim follows from
   its listed assumptions alone.
4. An unlock count is exactly the number of goals that become established when that lemma is accepted.
5. A proof that uses its own conclusion changes no claim's status, and no established claim's tree or
   assumptions.
6. Nothing counts for a wording that nobody approved. Rewording a claim suspends every proposed or
   accepted proof that names it, and a claim with another sound proof stays established. A verdict is
   only for the version that its reviewer read.
7. Every new acceptance has a second person behind it, whatever order requests arrive in. Only a
   reviewer or a lead accepts a proof, and any of them may, except for these:
   - Its author at the time, who can't reject it either. A former author isn't barred for that.
   - Whoever proposed it. They may reject it once it has another author.
   - Whoever wrote the present wording of a claim that it proves or uses, if they did so after it was
     proposed. No review in between lifts that. They may reject it, or accept one that's proposed afresh.
8. Only a lead declares assumptions and goals, or changes a title, a role or anyone else's membership.
   A project always has a lead, and a change that would leave it none gets 409.
9. Only a lead or a proof's present author hands it over, and only to a present member. That changes
   no claim's status, and no tree, unlock count or plan, even if the proof goes to the reviewer who
   accepted it. A proof always shows who proposed it.
10. A plan is true of the project at one moment: doing its tasks establishes every target from its
    listed assumptions alone, and no task or assumption in it is spare. Asking for one changes nothing.
11. Every `blocks` is exactly the number of targets that wouldn't follow without that entry, even
    given every other gap, waiting proof and assumption in the project.
12. Nobody outside a project sees or changes any of it.
13. A read of a project refuses any query parameter that it doesn't take, and tells an outsider nothing
    by it.

## Other rules
- The admin sees no project that they aren't in, but can issue a token for any other account.
- A lead may add any account to a project, without asking its owner.
- A retry of leaving gets 404, or 409 `already_done` under the same `Idempotency-Key`.
- What a member proposed, worded or accepted still counts after they leave, or are removed or demoted.
- A claim is never deleted. The database refuses a `delete` of one.
- Changing a statement back is writing a new wording, so only a new acceptance revives a suspended
  proof. Sending the same statement again isn't, and suspends nothing.
- A proof may not list a claim twice.
- A proof's new author may have any role, and isn't asked first. Its former author needn't be a member.
- Handing a proof to its present author is refused like any other handover, if it's withdrawn or
  they've left.
- A tree needn't be the smallest.
- A plan asks for no review that allowing more of the lead's assumptions would save.
- Whether a plan leaves out an assumption as proved goes by the proofs that count today, and not by
  those that the plan asks for.
- A member's read is refused for an unknown parameter before a bad value, or a claim or proof that
  doesn't exist. A write ignores its query.
