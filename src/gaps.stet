// Finds the lemmas that need a new proof. A waiting rule is a proof that only awaits a review.

import graph { Graph }
import ./logic { Rule, Theory }

pub type Gap = unproved | circular

// Returns the kind of gap that each lemma is, if it's one.
pub fn find(today: Theory, waiting: [Rule]) -> List<Gap?> {
  hoped = Theory.new(today.size, today.rules + waiting, [])

  var gaps = List<Gap?>.filled(today.size, :unproved)
  for rule in hoped.rules { gaps[rule.conclusion] = none }
  for lemma in today.assumptions { gaps[lemma] = none }

  unproved =
    List.filled_by(today.size, lemma => Size(lemma)).filter(lemma => gaps[lemma] is not none)
  is_stuck = hoped.granting(today.assumptions + unproved).is_established.map(is_so => not is_so)

  // Only stuck lemmas have edges, so a cycle goes through those alone.
  var uses = List.filled(today.size, List<Int>())
  for rule in hoped.rules {
    if is_stuck[rule.conclusion] {
      uses[rule.conclusion].extend(rule.premises.map(used => Int(used)))
    }
  }

  stuck = Graph.of_lists(uses)
  components = stuck.strongly_connected_components()
  for lemma in 0..today.size {
    if is_stuck[lemma] and stuck.is_on_cycle(components, lemma) { gaps[lemma] = :circular }
  }

  gaps
}
