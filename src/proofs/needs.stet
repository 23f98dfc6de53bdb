// The lemmas behind needs.stet's claims.
part of needs

pub proof fn more_is_enough(fewer: [Size], more: [Size], targets: [Size], rules: [Rule]) {
  require are_among(fewer, more)
  claim if is_enough(fewer, targets, rules) { is_enough(more, targets, rules) }
}

proof fn same_miss_as_many(one: [Size], other: [Size], targets: [Size], rules: [Rule]) {
  require are_among(one, other), are_among(other, one)
  claim missed(one, targets, rules) == missed(other, targets, rules)
}

spec fn marks_every_premise(set: [Bool], step: Step, rules: [Rule]) -> Bool {
  index = step.rule else return true
  index < rules.size and every premise in rules[index].premises { has(set, premise) }
}

// A grant that no step uses has no part in a derivation.
proof fn used_are_enough(
  steps: [Step],
  rules: [Rule],
  granted: [Size],
  kept: [Size],
  is_used: [Bool],
) {
  require logic.is_derivation(steps, rules, granted)
  require every step in steps { marks_every_premise(is_used, step, rules) }
  require every lemma in granted { kept.has(lemma) or not has(is_used, lemma) }
  claim every step in steps {
    if has(is_used, step.lemma) { follows(step.lemma, rules, kept) }
  }

  if steps.last() is some(last) {
    used_are_enough(steps[..steps.size - 1], rules, granted, kept, is_used)
  }
}

// One that's needed even with all of the first half is still needed with only some of it.
proof fn halves_are_just_enough(
  of_first: [Size],
  of_second: [Size],
  first: [Size],
  given: [Size],
  targets: [Size],
  rules: [Rule],
) {
  require are_among(of_first, first), are_just_enough(of_second, given + first, targets, rules)
  require are_just_enough(of_first, given + of_second, targets, rules)
  claim are_just_enough(of_first + of_second, given, targets, rules)

  both = of_first + of_second
  prove every lemma in of_first { not is_enough(given + but(both, lemma), targets, rules) } by {
    more_is_enough(
      given + but(both, lemma),
      given + of_second + but(of_first, lemma),
      targets,
      rules,
    )
  }

  prove every lemma in of_second { not is_enough(given + but(both, lemma), targets, rules) } by {
    more_is_enough(given + but(both, lemma), given + first + but(of_second, lemma), targets, rules)
  }
}

// Each of `all` is in just one of the two lists, and none is in `chosen` twice.
spec fn is_split(all: [Size], chosen: [Size], others: [Size]) -> Bool {
  are_distinct(chosen)
    and are_among(chosen, all)
    and are_among(others, all)
    and every lemma in all { chosen.has(lemma) != others.has(lemma) }
}
