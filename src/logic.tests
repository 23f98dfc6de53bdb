// Generated theories have few lemmas, so that cycles and competing rules are common.
const lemma_count = 6
type Lemma = Size where it < lemma_count
type Premises = List<Lemma> where it.size <= 3
data SmallRule { conclusion: Lemma, premises: Premises }

fn rule(conclusion: Size, take premises: List<Size>) -> Rule { Rule { conclusion, premises } }

fn theory_of(rules: [SmallRule], assumptions: [Lemma]) -> Theory {
  Theory.new(
    lemma_count,
    rules.map(small => rule(small.conclusion, widened(small.premises))),
    widened(assumptions),
  )
}

fn widened(lemmas: [Lemma]) -> List<Size> { lemmas.map(lemma => Size(lemma)) }

// The slow model: try every rule, again and again.
fn slowly_established(rules: [SmallRule], assumptions: [Lemma]) -> Set<Lemma> {
  var known = Set.of(assumptions)
  for _ in 0..lemma_count {
    for small in rules {
      if small.premises.all(premise => known.has(premise)) { known.add(small.conclusion) }
    }
  }

  known
}

test "the closure agrees with a slow model" (rules: List<SmallRule>, assumptions: Premises) {
  closure = theory_of(rules, assumptions).closure()
  known = slowly_established(rules, assumptions)
  expect closure.steps.size == known.size
  for lemma in 0..lemma_count { expect closure.is_established[lemma] == known.has(lemma) }
}

test "lemmas that support only each other aren't established, until one has other support" {
  rules = [rule(0, [1]), rule(1, [0]), rule(2, [2])]
  expect Theory.new(3, rules, []).closure().steps.is_empty()
  expect Theory.new(3, rules, [1]).closure().is_established == [true, true, false]
}

test "a rule needs all of its premises, and a lemma only one of its rules" {
  rules = [rule(0, [1, 2]), rule(0, [3, 3])]
  expect not Theory.new(4, rules, [1]).closure().is_established[0]
  expect Theory.new(4, rules, [1, 2]).closure().is_established[0]
  expect Theory.new(4, rules, [3]).closure().is_established[0]
}

test "an assumption that's proved from the others isn't relied on" {
  rules = [rule(0, [1]), rule(1, [2])]
  expect Theory.new(3, rules, [0, 1, 2])
      .closure().steps
      .filter(step => step.rule is none)
      .map(step => step.lemma)
    == [2]
}

test "of two assumptions that prove each other, one is still relied on" {
  rules = [rule(0, [1]), rule(1, [0])]
  expect Theory.new(2, rules, [0, 1]).closure().steps.count(step => step.rule is none) == 1
}

test "a rule with an open premise changes no step" (rules: List<SmallRule>, assumed: Set<Lemma>) {
  known = slowly_established(rules, assumed.keys())
  complete = rules.filter(small => small.premises.all(premise => known.has(premise)))
  (with_all, with_complete) =
    (theory_of(rules, assumed.keys()), theory_of(complete, assumed.keys()))
  expect reasons(with_all) == reasons(with_complete)
}

test "a rule that uses its own conclusion changes no step" (
  rules: List<SmallRule>,
  assumed: Set<Lemma>,
) {
  others = rules.filter(small => not small.premises.has(small.conclusion))
  expect reasons(theory_of(rules, assumed.keys())) == reasons(theory_of(others, assumed.keys()))
}

// Each established lemma, with the premises of its step, or none if that assumes it.
fn reasons(theory: Theory) -> List<(Size, List<Size>?)> {
  theory.closure().steps.map(step => (step.lemma, step.rule.map(at => theory.rules[at].premises)))
}

test "a tree is complete, and has nothing to spare" (
  rules: List<SmallRule>,
  assumptions: Premises,
) {
  theory = theory_of(rules, assumptions)
  closure = theory.closure()
  for lemma in 0..lemma_count {
    steps = closure.tree(theory, lemma) else {
      expect not slowly_established(rules, assumptions).has(lemma)
      continue
    }

    var shown = Set<Size>(), used = Set<Size>()
    for step in steps {
      if step.rule is some(index) {
        expect rules[index].conclusion == step.lemma
        expect rules[index].premises.all(premise => shown.has(premise))
        used.extend(widened(rules[index].premises))
      } else {
        expect widened(assumptions).has(step.lemma)
      }

      expect shown.add(step.lemma)
    }

    expect steps.last()?.lemma == lemma and used.size == steps.size - 1
  }
}

test "the ranking agrees with accepting each lemma in the slow model" (
  rules: List<SmallRule>,
  assumptions: Premises,
  goals: Set<Lemma>,
) {
  known = slowly_established(rules, assumptions)
  var expected = List<Unlock>()
  for count in reverse 0..=lemma_count {
    for lemma in 0..lemma_count {
      after =
        slowly_established(rules + [SmallRule { conclusion: lemma, premises: [] }], assumptions)
      unlocked = goals.count(goal => after.has(goal) and not known.has(goal))
      if not known.has(lemma) and unlocked == count { expected.push(Unlock { lemma, count }) }
    }
  }

  theory = theory_of(rules, assumptions)
  expect theory.closure().ranking(theory, widened(goals.keys())) == expected
}
