// Says which proofs and assumptions count. Nothing is stored to suspend a proof: it records the
// wordings that it was written or reviewed for, and is suspended while any of them isn't the
// present one.

import json { Json }
import sql { Row }

// One wording of one claim.
pub data Citation is Json, Row { id: Int, revision: Int }

// `assumed_revision` is the wording that the lead allowed as an assumption.
pub data Claim is Row { id: Int, title: Text, revision: Int, assumed_revision: Int?, is_goal: Bool }

pub fn Claim.is_assumed(self) -> Bool { @assumed_revision == @revision }

// The last thing that a person did to a proof.
pub type Decision = proposed | accepted | rejected | withdrawn
pub Decision is Row

pub table Verdict | decision: Decision {
  accepted        | :accepted
  rejected        | :rejected
}

pub Verdict is Json
pub Verdict is Row

pub data Proof {
  id: Int,
  proposer: Text,
  author: Text,  // Whoever looks after it now.
  decision: Decision,
  review_count: Int,
  proves: Citation,
  uses: List<Citation>,
}

pub type ProofStatus = proposed | accepted | suspended | rejected | withdrawn
pub ProofStatus is Json

// The present revision of each of a project's claims, in the order of their ids, which start at 1.
pub data Revisions { by_claim: List<Int> }

pub fn Revisions.of(self, id: Int) -> Int? {
  if 1 <= id <= @by_claim.size { @by_claim[id - 1] } else { none }
}

pub fn Revisions.of_cited(self, cited: Citation) -> Int {
  @of(cited.id) else panic("a foreign key keeps each cited claim")
}

pub fn Revisions.has(self, cited: Citation) -> Bool { @of(cited.id) == cited.revision }

pub fn Proof.status(self, present: Revisions) -> ProofStatus {
  // Rewording any claim that a live proof names suspends it, and nothing else does.
  claim (result is :suspended)
    == (@decision is :proposed | :accepted and any cited in [@proves] + @uses {
      not (1 <= cited.id <= present.by_claim.size
        and present.by_claim[cited.id - 1] == cited.revision)
    })

  // Otherwise it's whatever a person last decided.
  claim result is :suspended or match @decision {
    :proposed => result is :proposed
    :accepted => result is :accepted
    :rejected => result is :rejected
    :withdrawn => result is :withdrawn
  }

  is_current = present.has(@proves) and @uses.all(used => present.has(used))
  match @decision {
    :proposed => if is_current { :proposed } else { :suspended }
    :accepted => if is_current { :accepted } else { :suspended }
    :rejected => :rejected
    :withdrawn => :withdrawn
  }
}

// A number that goes up whenever the proof is reviewed or one of its claims is reworded. A review
// has to give it, so that no verdict lands on something that its reviewer didn't read.
pub fn Proof.version(self, present: Revisions) -> Int {
  claim result == @exact_version(present)

  @review_count + present.of_cited(@proves) + @uses.sum(used => present.of_cited(used))
}

pub spec fn Revisions.at(self, id: Int) -> Int { @by_claim.get(id - 1) else 0 }

pub spec fn Proof.exact_version(self, present: Revisions) -> Int {
  @review_count + present.at(@proves.id) + @uses.sum(used => present.at(used.id))
}

// A reviewer reads a proof, and later sends a verdict. This takes from the database's rules that a
// proof always names the same claims, and that revisions and review counts never fall.
pub proof fn version_shows_any_change(seen: Proof, then: Revisions, found: Proof, now: Revisions) {
  require found.proves.id == seen.proves.id, found.uses.size == seen.uses.size
  require every at, used in seen.uses { found.uses[at].id == used.id }
  require found.review_count >= seen.review_count
  require every cited in [seen.proves] + seen.uses { now.at(cited.id) >= then.at(cited.id) }

  claim (found.exact_version(now) == seen.exact_version(then))
    == (found.review_count == seen.review_count
      and every cited in [seen.proves] + seen.uses { now.at(cited.id) == then.at(cited.id) })
}
