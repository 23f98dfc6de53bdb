// Finds the lemmas that need a new proof. A waiting rule is a proof that only awaits a review.

import graph { Graph }
import ./logic { Rule, Theory }

pub type Gap = unproved | circular

// It's open, and none of these rules is for it.
pub spec fn is_unproved(lemma: Int, today: Theory, rules: [Rule]) -> Bool {
  not logic.follows(lemma, today.rules, today.assumptions)
    and every rule in rules { rule.conclusion != lemma }
}

// Returns the kind of gap that each lemma is, if it's one.
pub fn find(today: Theory, waiting: [Rule]) -> List<Gap?> {
  require every rule in waiting {
    rule.conclusion < today.size and every premise in rule.premises { premise < today.size }
  }

  claim result.size == today.size
  claim every lemma, gap in result {
    (gap is some(:unproved)) == is_unproved(lemma, today, today.rules + waiting)
  }

  claim every lemma, gap in result {
    gap is none or not logic.follows(lemma, today.rules, today.assumptions)
  }

  hoped = Theory.new(today.size, today.rules + waiting, [])
  unproved = find_unproved(today, hoped.rules)
  granted = today.assumptions + lemmas(unproved)
  reached = hoped.granting(granted)
  prove logic.is_closed(reached.is_established, today.rules, today.assumptions)
  prove every lemma, gap in unproved { gap is none or reached.is_established[lemma] }

  // Only stuck lemmas have edges, so a cycle goes through those alone.
  var uses = List.filled(today.size, List<Int>())
  for rule in hoped.rules {
    if not reached.is_established[rule.conclusion] {
      uses[rule.conclusion].extend(rule.premises.map(used => Int(used)))
    }
  }

  stuck = Graph.of_lists(uses)
  components = stuck.strongly_connected_components()
  List.filled_by(today.size, lemma => {
    is_circular = not reached.is_established[lemma] and stuck.is_on_cycle(components, lemma)
    if is_circular { some(Gap.circular) } else { unproved[lemma] }
  })
}

// `rules` has today's and the waiting ones.
fn find_unproved(today: Theory, rules: [Rule]) -> List<Gap?> {
  proved require today.rules.is_prefix_of(rules)
  claim result.size == today.size
  claim every lemma, gap in result {
    if is_unproved(lemma, today, rules) { gap is some(:unproved) } else { gap is none }
  }

  var gaps = List<Gap?>.filled(today.size, :unproved)
  for lemma in today.assumptions { gaps[lemma] = none }
  for at, rule in rules {
    invariant gaps.size == today.size and every lemma, gap in gaps {
      if today.assumptions.has(lemma) or any done in rules[..at] { done.conclusion == lemma } {
        gap is none
      } else {
        gap is some(:unproved)
      }
    }

    gaps[rule.conclusion] = none
  }

  prove every lemma, gap in gaps {
    if gap is some(:unproved) { is_unproved(lemma, today, rules) }
  } by {
    prove logic.is_closed(gaps.map(each => each is none), today.rules, today.assumptions)
  }

  gaps
}

// Returns the lemmas that are gaps of either kind.
pub fn lemmas(gaps: [Gap?]) -> List<Size> {
  claim result == range_list(0, gaps.size).filter(lemma => gaps[lemma] is not none)

  List.filled_by(gaps.size, lemma => Size(lemma)).filter(lemma => gaps[lemma] is not none)
}
