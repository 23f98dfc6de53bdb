// Chooses what to prove, review and assume so that some targets follow. Like logic.stet, it only
// knows of lemmas and rules. A waiting rule is a proof that only awaits a review.

import ./logic { Closure, Rule, Theory }
import ./needs { Need }

// `index` is a lemma, or in `review` the index of a waiting rule.
pub data Entry { index: Size, blocks: Size }

// Each list has the highest `blocks` first, and then the lowest index.
pub data Plan { prove: List<Entry>, review: List<Entry>, assumes: List<Entry> }

// Each waiting rule gets one more premise, which is a new lemma that stands for its approval. So
// accepting it is granting a lemma, just as proving a gap or allowing an assumption is.
fn with_approvals(today: Theory, waiting: [Rule]) -> Theory {
  gated = List.filled_by(waiting.size, at => Rule {
    conclusion: waiting[at].conclusion,
    premises: waiting[at].premises + [today.size + at],
  })

  Theory.new(today.size + waiting.size, today.rules + gated, [])
}

// The lists are chosen in turn, each with all of the later ones allowed. Cutting those down can't
// make an entry in an earlier list spare.
pub fn plan(
  today: Theory,
  closure: Closure,
  waiting: [Rule],
  gaps: [Size],
  targets: [Size],
) -> Plan {
  theory = with_approvals(today, waiting)
  approvals = List.filled_by(waiting.size, at => Size(today.size + at))

  proved = fewest_gaps(theory, targets, approvals + today.assumptions, gaps)
  approved = chosen(theory, targets, proved + today.assumptions, approvals)
  assumed = chosen(theory, targets, proved + approved, relied_on(closure))

  all = gaps + approvals + today.assumptions
  Plan {
    prove: entries(needs.weighed(theory, targets, all, proved), 0),
    review: entries(needs.weighed(theory, targets, all, approved), today.size),
    assumes: entries(needs.weighed(theory, targets, all, assumed), 0),
  }
}

fn chosen(theory: Theory, targets: [Size], given: [Size], offered: [Size]) -> List<Size> {
  needs.none_spare(theory, targets, given, offered) else panic("every lemma follows from the gaps")
}

fn fewest_gaps(theory: Theory, targets: [Size], given: [Size], gaps: [Size]) -> List<Size> {
  found = chosen(theory, targets, given, gaps)
  if found.size > 1 and needs.one_enough(theory, targets, given, gaps) is some(gap) { return [gap] }
  found
}

// The assumptions that today's trees have. The others have been proved from these.
fn relied_on(closure: Closure) -> List<Size> {
  closure.steps.filter(step => step.rule is none).map(step => step.lemma).sorted()
}

fn entries(weighed: [Need], first_lemma: Size) -> List<Entry> {
  weighed
    .map(need => Entry { index: need.lemma - first_lemma, blocks: need.blocks })
    .sorted_by(entry => (-entry.blocks, entry.index))
}
