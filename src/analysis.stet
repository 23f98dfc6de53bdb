// What a project has established. It's worked out afresh for each request, from one snapshot of the
// rows, so it can't go stale. Ids are turned into logic.stet's lemmas in this module alone.

import json { Json }
import ./gaps
import ./logic { Closure, Rule, Step, Theory }
import ./planning
import ./search
import ./standing { Citation, Claim, Proof, ProofStatus, Revisions }

part analysis/trees, analysis/remaining, analysis/unlocks, analysis/plans

// A proof counts if it's accepted, and no claim that it proves or uses has been reworded since.
spec fn counts(source: Proof, claims: [Claim]) -> Bool {
  source.decision is :accepted
    and is_unchanged(source.proves, claims)
    and every used in source.uses { is_unchanged(used, claims) }
}

spec fn is_unchanged(cited: Citation, claims: [Claim]) -> Bool {
  1 <= cited.id <= claims.size and claims[cited.id - 1].revision == cited.revision
}

spec fn says_the_same(rule: Rule, source: Proof) -> Bool {
  rule.conclusion == source.proves.id - 1
    and rule.premises.size == source.uses.size
    and every at, used in source.uses { rule.premises[at] == used.id - 1 }
}

// The ids are in order, and none is there twice.
spec fn is_rising(ids: [Int]) -> Bool {
  every at in 0..ids.size {
    every earlier in 0..at { ids[earlier] < ids[at] }
  }
}

// A claim's id is one more than its lemma, which is its index in `claims`. `proofs` has those that
// count, and each is the rule at the same index.
pub type Analysis { claims: List<Claim>, proofs: List<Proof>, theory: Theory, closure: Closure }
  claim @theory.size == @claims.size and @closure.solves(@theory, @theory.assumptions)
  claim @closure.spares_discharged(@theory) and @closure.prefers_outright(@theory)
  // Nothing is relied on for a wording that nobody approved.
  claim every source in @proofs { counts(source, @claims) }
  claim @theory.rules.size == @proofs.size
    and every at, source in @proofs { says_the_same(@theory.rules[at], source) }
  claim every lemma, each in @claims {
    @theory.assumptions.has(lemma) == (each.assumed_revision == each.revision)
  }

pub fn Analysis.of(take claims: List<Claim>, take proofs: List<Proof>) -> Analysis {
  require every lemma, each in claims { each.id == lemma + 1 }

  // No sound proof is left out.
  claim result.claims == old claims
  claim result.proofs == (old proofs).filter(source => counts(source, old claims))

  present = Revisions { by_claim: claims.map(each => each.revision) }
  proofs.retain(each => each.status(present) is :accepted)
  assumptions = lemmas_where(claims, each => each.is_assumed())
  theory = Theory.new(claims.size, proofs.map(rule_of), assumptions)
  closure = theory.closure()
  Analysis { claims, proofs, theory, closure }
}

fn lemma_of(id: Int) -> Size { id - 1 }

fn id_of(lemma: Size) -> Int { lemma + 1 }

fn rule_of(source: Proof) -> Rule {
  Rule {
    conclusion: lemma_of(source.proves.id),
    premises: source.uses.map(used => lemma_of(used.id)),
  }
}

fn lemmas_where(claims: [Claim], is_wanted: fn(Claim) -> Bool) -> List<Size> {
  claim result == range_list(0, claims.size).filter(lemma => is_wanted(claims[lemma]))

  var lemmas = List<Size>()
  for lemma, each in claims {
    if is_wanted(each) { lemmas.push(lemma) }
  }

  lemmas
}

pub fn Analysis.find(self, id: Int) -> read Claim? {
  if not 1 <= id <= @claims.size { return none }
  @claims[lemma_of(id)]
}

fn Analysis.title(self, id: Int) -> Text { @claims[lemma_of(id)].title }

fn Analysis.goals(self) -> List<Size> { lemmas_where(@claims, each => each.is_goal) }

// ## Statuses

pub type ClaimStatus = open | established
pub ClaimStatus is Json

pub fn Analysis.status(self, id: Int) -> ClaimStatus {
  claim (result is :established) == logic.follows(id - 1, @theory.rules, @theory.assumptions)

  proof logic.solution_is_exact(@closure, @theory, @theory.assumptions)
  if @closure.is_established[lemma_of(id)] { :established } else { :open }
}

// ## What a claim assumes

// `listed` has exactly the assumptions beneath the claim, in order.
spec fn Analysis.lists_assumed(self, id: Int, listed: [Int]) -> Bool {
  is_rising(listed)
    and (every each in listed { 1 <= each <= @claims.size })
    and every lemma in 0..@claims.size {
      listed.has(lemma + 1) == @closure.assumes(@theory, id - 1, lemma)
    }
}

// What that means to a reader of a tree, of /remaining or of /goals.
pub proof fn Analysis.assumes_fairly(self, id: Int, listed: [Int]) {
  require 1 <= id <= @claims.size, @lists_assumed(id, listed)

  // The lead allowed each, as it's now worded.
  claim every each in listed {
    @claims[each - 1].assumed_revision == @claims[each - 1].revision
  }

  // None has been proved from other assumptions that don't rest on it in turn.
  claim every each in listed { not logic.is_discharged(each - 1, @theory) }

  // A claim that can be proved with no assumptions is shown with none.
  claim if logic.follows(id - 1, @theory.rules, []) { listed.is_empty() }

  logic.outright_assumes_nothing(@closure, @theory, id - 1)
  prove every each in listed { @closure.assumes(@theory, id - 1, each - 1) }
}
