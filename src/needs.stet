// Works out which lemmas have to be granted for some targets to follow.
//
// Leaving each one out in turn would take a whole closure each time. So these halve the list, and
// share the work of granting one half between all the trials of the other.

import ./logic { Closure, Theory }

fn has_all(closure: Closure, targets: [Size]) -> Bool {
  targets.all(target => closure.is_established[target])
}

// ## Granting nothing spare

// Returns some of `offered` that are enough, together with `given`, and of which none is spare.
// Returns none if even all of them aren't enough.
pub fn none_spare(theory: Theory, targets: [Size], given: [Size], offered: [Size]) -> List<Size>? {
  start = theory.granting(given)
  with_all = start.granting(theory, offered, proof_only(given))
  if not has_all(with_all, targets) { return none }

  // Each lemma has one step, so this drops all but one of its rival rules without a trial.
  is_used = used_by(theory, targets, with_all)
  thinned(theory, targets, start, offered.filter(lemma => is_used[lemma]), proof_only(given))
}

// Marks the targets, and the premises of each step.
fn used_by(theory: Theory, targets: [Size], closure: Closure) -> List<Bool> {
  var is_used = List.filled(theory.size, false)
  for target in targets { is_used[target] = true }
  for step in closure.steps {
    for premise in theory.rules[step.rule else continue].premises { is_used[premise] = true }
  }

  is_used
}

// This is Junker's QuickXplain. `start` has what follows from `given`.
fn thinned(
  theory: Theory,
  targets: [Size],
  start: Closure,
  offered: [Size],
  given: ProofOnly<List<Size>>,
) -> List<Size> {
  if has_all(start, targets) { return [] }
  if offered.size <= 1 { return offered }

  (first, second) = (offered[..offered.size / 2], offered[offered.size / 2..])
  with_first = start.granting(theory, first, given)
  of_second = thinned(theory, targets, with_first, second, proof_only(given + first))
  with_those = start.granting(theory, of_second, given)
  thinned(theory, targets, with_those, first, proof_only(given + of_second)) + of_second
}

// Returns the first of `offered` that's enough by itself, together with `given`.
pub fn one_enough(theory: Theory, targets: [Size], given: [Size], offered: [Size]) -> Size? {
  start = theory.granting(given)
  for lemma in offered {
    if has_all(start.granting(theory, [lemma], proof_only(given)), targets) { return lemma }
  }

  none
}

// ## What each one blocks

pub data Need { lemma: Size, blocks: Size }

// Returns each of `chosen`, in order, with the number of targets that wouldn't follow from the rest
// of `all`.
pub fn weighed(theory: Theory, targets: [Size], all: [Size], chosen: [Size]) -> List<Need> {
  is_chosen = Set.of(chosen)
  others = all.filter(lemma => not is_chosen.has(lemma))
  left_out_in_turn(theory, targets, theory.granting(others), chosen, proof_only(others))
}

fn left_out_in_turn(
  theory: Theory,
  targets: [Size],
  start: Closure,
  chosen: [Size],
  others: ProofOnly<List<Size>>,
) -> List<Need> {
  if chosen.size <= 1 {
    blocks = targets.count(target => not start.is_established[target])
    return chosen.map(lemma => Need { lemma, blocks })
  }

  (first, second) = (chosen[..chosen.size / 2], chosen[chosen.size / 2..])
  with_second = start.granting(theory, second, others)
  of_first = left_out_in_turn(theory, targets, with_second, first, proof_only(others + second))
  with_first = start.granting(theory, first, others)
  of_first + left_out_in_turn(theory, targets, with_first, second, proof_only(others + first))
}
