// What a project could establish next. Waiting proofs are kept beside the analysis and never in it,
// so they count toward nothing else.
part of analysis

// It's proposed, or has been suspended.
spec fn waits(source: Proof, claims: [Claim]) -> Bool {
  source.decision is :proposed or (source.decision is :accepted and not counts(source, claims))
}

pub type Outlook { pub readonly today: Analysis, waiting: List<Proof>, present: Revisions }

pub fn Outlook.of(take claims: List<Claim>, take proofs: List<Proof>) -> Outlook {
  claim result.today.claims == old claims
  claim result.today.proofs == (old proofs).filter(source => counts(source, old claims))
  claim result.waiting == (old proofs).filter(source => waits(source, old claims))

  present = Revisions { by_claim: claims.map(each => each.revision) }
  waiting = proofs.filter(each => each.status(present) is :proposed | :suspended)
  Outlook { today: Analysis.of(claims, proofs), waiting, present }
}

pub data ToProve is Json { id: Int, title: Text, circular: Bool, blocks: Int }
pub data ToReview is Json { proof: Int, proves: Int, title: Text, status: ProofStatus, blocks: Int }
pub data ToAssume is Json { id: Int, title: Text, blocks: Int }
pub data PlanView is Json { prove: List<ToProve>, review: List<ToReview>, assumes: List<ToAssume> }

pub fn Outlook.plan_for_claim(self, id: Int) -> PlanView {
  require 1 <= id <= @today.claims.size

  @plan([lemma_of(id)])
}

pub fn Outlook.plan_for_goals(self) -> PlanView { @plan(@today.goals()) }

fn Outlook.plan(self, targets: [Size]) -> PlanView {
  proved require every target in targets { target < @today.claims.size }

  waiting = @waiting.map(rule_of)
  kinds = gaps.find(@today.theory, waiting)
  found = gaps.lemmas(kinds)
  chosen = planning.Aim { today: @today.theory, waiting, gaps: found, targets }.plan(@today.closure)
  PlanView {
    prove: chosen.prove.map(entry => ToProve {
      id: id_of(entry.index),
      title: @today.claims[entry.index].title,
      circular: kinds[entry.index] is some(:circular),
      blocks: entry.blocks,
    }),
    review: chosen.review.map(entry => @to_review(@waiting[entry.index], entry.blocks)),
    assumes: chosen.assumes.map(entry => ToAssume {
      id: id_of(entry.index),
      title: @today.claims[entry.index].title,
      blocks: entry.blocks,
    }),
  }
}

fn Outlook.to_review(self, source: Proof, blocks: Size) -> ToReview {
  ToReview {
    proof: source.id,
    proves: source.proves.id,
    title: @today.title(source.proves.id),
    status: source.status(@present),
    blocks,
  }
}
