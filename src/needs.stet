// Works out which lemmas have to be granted for some targets to follow.
//
// Leaving each one out in turn would take a whole closure each time. So these halve the list, and
// share the work of granting one half between all the trials of the other.

import ./logic { Closure, Rule, Step, Theory, follows }
import ./search { has }

part proofs/needs

pub spec fn is_enough(granted: [Size], targets: [Size], rules: [Rule]) -> Bool {
  opaque
  every target in targets { follows(target, rules, granted) }
}

// How many of the targets don't follow.
pub spec fn missed(granted: [Size], targets: [Size], rules: [Rule]) -> Int {
  opaque
  targets.count(target => not follows(target, rules, granted))
}

pub spec fn but(items: [Size], left_out: Int) -> [Size] {
  opaque

  claim every item: Size { result.has(item) == (items.has(item) and item != left_out) }

  items.filter(item => item != left_out)
}

pub spec fn are_among(items: [Size], all: [Size]) -> Bool {
  every item in items { all.has(item) }
}

pub spec fn are_below(items: [Size], size: Int) -> Bool {
  every item in items { item < size }
}

pub spec fn are_distinct(items: [Size]) -> Bool {
  every at in 0..items.size {
    every earlier in 0..at { items[earlier] != items[at] }
  }
}

// With `given`, they're enough, and aren't once any of them is left out.
pub spec fn are_just_enough(kept: [Size], given: [Size], targets: [Size], rules: [Rule]) -> Bool {
  is_enough(given + kept, targets, rules)
    and every lemma in kept { not is_enough(given + but(kept, lemma), targets, rules) }
}

fn has_all(closure: Closure, targets: [Size]) -> Bool {
  targets.all(target => closure.is_established[target])
}

// ## Granting nothing spare

// Returns some of `offered` that are enough, together with `given`, and of which none is spare.
// Returns none if even all of them aren't enough.
pub fn none_spare(theory: Theory, targets: [Size], given: [Size], offered: [Size]) -> List<Size>? {
  proved require are_below(targets, theory.size) and are_below(given, theory.size)
  proved require are_below(offered, theory.size) and are_distinct(offered)
  claim (result is not none) == is_enough(given + offered, targets, theory.rules)
  claim if result is some(kept) { are_among(kept, offered) and are_distinct(kept) }
  claim if result is some(kept) { are_just_enough(kept, given, targets, theory.rules) }

  start = theory.granting(given)
  with_all = start.granting(theory, offered, proof_only(given))
  proof logic.solution_is_exact(with_all, theory, given + offered)
  if not has_all(with_all, targets) { return none }

  // Each lemma has one step, so this drops all but one of its rival rules without a trial.
  is_used = used_by(theory, targets, with_all)
  used = offered.filter(lemma => is_used[lemma])
  proof used_are_enough(with_all.steps, theory.rules, given + offered, given + used, is_used)
  thinned(theory, targets, start, used, proof_only(given))
}

// Marks the targets, and the premises of each step.
fn used_by(theory: Theory, targets: [Size], closure: Closure) -> List<Bool> {
  claim result.size == theory.size and every target in targets { has(result, target) }
  claim every step in closure.steps { marks_every_premise(result, step, theory.rules) }

  var is_used = List.filled(theory.size, false)
  for target in targets { is_used[target] = true }
  for step in closure.steps {
    for premise in theory.rules[step.rule else continue].premises { is_used[premise] = true }
  }

  is_used
}

// This is Junker's QuickXplain. `start` has what follows from `given`.
// allow(may-not-terminate): Each call halves the list.
fn thinned(
  theory: Theory,
  targets: [Size],
  start: Closure,
  offered: [Size],
  given: ProofOnly<List<Size>>,
) -> List<Size> {
  proved require start.solves(theory, given) and are_below(targets, theory.size)
  proved require are_below(offered, theory.size) and are_distinct(offered)
  proved require is_enough(given + offered, targets, theory.rules)
  claim are_among(result, offered) and are_distinct(result)
  claim are_just_enough(result, given, targets, theory.rules)

  proof logic.solution_is_exact(start, theory, given)
  if has_all(start, targets) { return [] }
  if offered.size <= 1 { return offered }

  (first, second) = (offered[..offered.size / 2], offered[offered.size / 2..])
  with_first = start.granting(theory, first, given)
  of_second = thinned(theory, targets, with_first, second, proof_only(given + first))
  with_those = start.granting(theory, of_second, given)
  of_first = thinned(theory, targets, with_those, first, proof_only(given + of_second))
  proof halves_are_just_enough(of_first, of_second, first, given, targets, theory.rules)
  of_first + of_second
}

// Returns the first of `offered` that's enough by itself, together with `given`.
pub fn one_enough(theory: Theory, targets: [Size], given: [Size], offered: [Size]) -> Size? {
  proved require are_below(targets, theory.size) and are_below(given, theory.size)
  proved require are_below(offered, theory.size)
  claim if result is some(lemma) {
    offered.has(lemma) and is_enough(given + [lemma], targets, theory.rules)
  } else {
    every lemma in offered { not is_enough(given + [lemma], targets, theory.rules) }
  }

  start = theory.granting(given)
  for lemma in offered {
    trial = start.granting(theory, [lemma], proof_only(given))
    proof logic.solution_is_exact(trial, theory, given + [lemma])
    if has_all(trial, targets) { return lemma }
  }

  none
}

// ## What each one blocks

pub data Need { lemma: Size, blocks: Size }

// Each of `chosen` is there, in order, with the number of targets that don't follow without it.
pub spec fn weighs(
  found: [Need],
  chosen: [Size],
  all: [Size],
  targets: [Size],
  rules: [Rule],
) -> Bool {
  found.size == chosen.size and every at, need in found {
    need.lemma == chosen[at] and need.blocks == missed(but(all, need.lemma), targets, rules)
  }
}

pub fn weighed(theory: Theory, targets: [Size], all: [Size], chosen: [Size]) -> List<Need> {
  proved require are_below(targets, theory.size) and are_below(all, theory.size)
  proved require are_among(chosen, all) and are_distinct(chosen)
  claim weighs(result, chosen, all, targets, theory.rules)

  is_chosen = Set.of(chosen)
  others = all.filter(lemma => not is_chosen.has(lemma))
  left_out_in_turn(
    theory,
    targets,
    theory.granting(others),
    chosen,
    proof_only(others),
    proof_only(all),
  )
}

// `start` has what follows from `others`, which are the rest of `all`.
// allow(may-not-terminate): Each call halves the list.
fn left_out_in_turn(
  theory: Theory,
  targets: [Size],
  start: Closure,
  chosen: [Size],
  others: ProofOnly<List<Size>>,
  all: ProofOnly<List<Size>>,
) -> List<Need> {
  proved require start.solves(theory, others) and are_below(targets, theory.size)
  proved require are_below(chosen, theory.size) and is_split(all, chosen, others)
  claim weighs(result, chosen, all, targets, theory.rules)

  if chosen.size <= 1 {
    blocks = targets.count(target => not start.is_established[target])
    proof logic.solution_is_exact(start, theory, others)
    prove every lemma in chosen { blocks == missed(but(all, lemma), targets, theory.rules) } by {
      same_miss_as_many(others, but(all, lemma), targets, theory.rules)
    }

    return chosen.map(lemma => Need { lemma, blocks })
  }

  (first, second) = (chosen[..chosen.size / 2], chosen[chosen.size / 2..])
  with_second = start.granting(theory, second, others)
  of_first = left_out_in_turn(theory, targets, with_second, first, proof_only(others + second), all)
  with_first = start.granting(theory, first, others)
  of_first + left_out_in_turn(theory, targets, with_first, second, proof_only(others + first), all)
}
