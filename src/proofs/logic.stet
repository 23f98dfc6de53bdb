// The invariants and lemmas behind logic.stet's claims.
part of logic

spec fn is_well_formed(size: Int, rules: [Rule], assumptions: [Size]) -> Bool {
  (every lemma in assumptions { lemma < size }) and every rule in rules {
    rule.conclusion < size and every premise in rule.premises { premise < size }
  }
}

spec fn lists_users(users: [List<Size>], rules: [Rule]) -> Bool {
  every lemma in 0..users.size {
    (every user in users[lemma] { user < rules.size }) and every user in 0..rules.size {
      users[lemma].count_of(user) == rules[user].premises.count_of(lemma)
    }
  }
}

// How many of the premises aren't in the set.
spec fn lacking(premises: [Size], set: [Bool]) -> Int {
  claim result >= 0
  claim (result == 0) == every premise in premises { has(set, premise) }

  premises.count(premise => not has(set, premise))
}

// The steps are a derivation with one step for each established lemma, and the counts are right.
spec fn Closure.is_sound(self, theory: Theory, granted: [Size]) -> Bool {
  @is_established.size == theory.size
    and @missing.size == theory.rules.size
    and is_derivation(@steps, theory.rules, granted)
    and (every at in 0..@steps.size {
      every earlier in 0..at { @steps[earlier].lemma != @steps[at].lemma }
    })
    and (every step in @steps { has(@is_established, step.lemma) })
    and (every lemma in 0..theory.size {
      if @is_established[lemma] { shows(@steps, lemma) }
    })
    and every index, rule in theory.rules {
      @missing[index] == lacking(rule.premises, @is_established)
    }
}

// Each rule that lacks nothing has had its effect, or is about to.
spec fn Closure.is_settled(self, theory: Theory, ready: [Step]) -> Bool {
  @missing.size == theory.rules.size and every index, rule in theory.rules {
    if @missing[index] == 0 {
      has(@is_established, rule.conclusion) or shows(ready, rule.conclusion)
    }
  }
}

// This is the closure of the theory's rules and these lemmas.
pub spec fn Closure.solves(self, theory: Theory, granted: [Size]) -> Bool {
  @is_sound(theory, granted)
    and @is_settled(theory, [])
    and every lemma in granted { has(@is_established, lemma) }
}

proof fn derivation_stays_inside(
  steps: [Step],
  rules: [Rule],
  granted: [Size],
  set: [Bool],
  count: Int,
) {
  require is_derivation(steps, rules, granted),
    is_closed(set, rules, granted),
    0 <= count <= steps.size
  claim every at in 0..count { has(set, steps[at].lemma) }

  if count > 0 {
    derivation_stays_inside(steps, rules, granted, set, count - 1)
  }
}

pub proof fn solution_is_exact(closure: Closure, theory: Theory, granted: [Size]) {
  require closure.solves(theory, granted)
  claim every lemma in 0..theory.size {
    closure.is_established[lemma] == follows(lemma, theory.rules, granted)
  }

  // What's established is a closed set, and its steps put it inside every other. So it's the least.
  prove is_closed(closure.is_established, theory.rules, granted)
  prove every set: List<Bool> {
    if is_closed(set, theory.rules, granted) {
      every step in closure.steps { has(set, step.lemma) }
    }
  } by {
    derivation_stays_inside(closure.steps, theory.rules, granted, set, closure.steps.size)
  }
}

proof fn derivation_avoids(
  steps: [Step],
  rules: [Rule],
  granted: [Size],
  circle: [Size],
  count: Int,
) {
  require is_derivation(steps, rules, granted),
    is_circular(circle, rules, granted),
    0 <= count <= steps.size
  claim every at in 0..count { not circle.has(steps[at].lemma) }

  if count > 0 { derivation_avoids(steps, rules, granted, circle, count - 1) }
}

// A discharged lemma follows from just the assumptions that are beneath it.
proof fn discharged_is_established(theory: Theory, established: [Bool], lemma: Size) {
  require established.size == theory.size, lemma < theory.size
  require is_closed(established, theory.rules, [])
  require every other in theory.assumptions {
    established[other]
      or not rests_on(lemma, other, helpful_rules(theory))
      or rests_on(other, lemma, helpful_rules(theory))
  }

  claim if is_discharged(lemma, theory) { established[lemma] }

  if is_discharged(lemma, theory) {
    // Adding all that follows and that it doesn't rest on gives a closed set with those it may use.
    padded = range_list(0, theory.size).map(other => {
      follows(other, theory.rules, theory.assumptions)
        and (established[other] or not rests_on(lemma, other, helpful_rules(theory)))
    })

    prove every rule in helpful_rules(theory) {
      every premise in rule.premises {
        if rests_on(lemma, rule.conclusion, helpful_rules(theory)) {
          rests_on(lemma, premise, helpful_rules(theory))
        }
      }
    }

    prove is_closed(
      padded,
      theory.rules,
      theory.assumptions.filter(other => not rests_on(other, lemma, helpful_rules(theory))),
    )
  }
}

proof fn unaided_steps_stay(unaided: Closure, closure: Closure, theory: Theory) {
  require unaided.solves(theory, []), closure.is_sound(theory, theory.assumptions)
  require unaided.steps.is_prefix_of(closure.steps)
  claim closure.prefers_outright(theory)

  solution_is_exact(unaided, theory, [])
}

// All that's beneath a lemma that needs no assumptions needs none either.
pub proof fn outright_assumes_nothing(closure: Closure, theory: Theory, top: Size) {
  require closure.solves(theory, theory.assumptions), closure.prefers_outright(theory)
  require top < theory.size
  claim if follows(top, theory.rules, []) {
    every lemma in 0..theory.size { not closure.assumes(theory, top, lemma) }
  }

  unaided = range_list(0, theory.size).map(lemma => follows(lemma, theory.rules, []))
  prove closure.is_sealed_under_dependencies(theory, unaided)
}

proof fn part_is_derivation(steps: [Step], rules: [Rule], granted: [Size], kept: [Bool]) {
  require is_derivation(steps, rules, granted)
  require every step in steps {
    step.lemma < kept.size and is_sealed_under_step(kept, step, rules)
  }

  claim is_derivation(steps.filter(step => kept[step.lemma]), rules, granted)
  claim every step in steps {
    if kept[step.lemma] { shows(steps.filter(each => kept[each.lemma]), step.lemma) }
  }

  if steps.last() is some(last) {
    earlier = steps[..steps.size - 1]
    part_is_derivation(earlier, rules, granted, kept)
  }
}

proof fn edges_are_the_dependencies(closure: Closure, theory: Theory, edges: [List<Size>]) {
  require closure.solves(theory, theory.assumptions), edges.size == theory.size
  require every step in closure.steps { edges[step.lemma] == theory.uses_of(step) }
  require every lemma in 0..theory.size {
    closure.is_established[lemma] or every premise: Size {
      edges[lemma].has(premise)
        == any rule in theory.rules { rule.conclusion == lemma and rule.premises.has(premise) }
    }
  }

  claim search.is_graph(edges)
  claim every set: List<Bool> {
    search.is_sealed(set, edges) == closure.is_sealed_under_dependencies(theory, set)
  }
}

// Nothing open is beneath an established lemma.
pub proof fn established_lacks_nothing(closure: Closure, theory: Theory, top: Size) {
  require closure.solves(theory, theory.assumptions), top < theory.size
  claim if closure.is_established[top] {
    every lemma in 0..theory.size {
      if closure.is_beneath(theory, top, lemma) { closure.is_established[lemma] }
    }
  }
}

// If proving some more lemmas would establish `top`, then those beneath it are enough, together
// with the assumptions beneath it.
pub proof fn nothing_else_matters(
  closure: Closure,
  theory: Theory,
  top: Size,
  more: [Size],
  set: [Bool],
) {
  require closure.solves(theory, theory.assumptions), top < theory.size
  require every lemma in more { lemma < theory.size }
  require follows(top, theory.rules, theory.assumptions + more), is_closed(set, theory.rules, [])
  require every lemma in 0..theory.size {
    if closure.assumes(theory, top, lemma) { has(set, lemma) }
  }

  require every lemma in more {
    if closure.is_beneath(theory, top, lemma) and not closure.is_established[lemma] {
      has(set, lemma)
    }
  }

  claim has(set, top)

  steps_beneath_stay_inside(closure, theory, top, set, closure.steps.size)

  // Adding all that isn't beneath `top` gives a closed set with every assumption, so it has `top`.
  padded = range_list(0, theory.size)
    .map(lemma => has(set, lemma) or not closure.is_beneath(theory, top, lemma))
  prove every lemma in 0..theory.size {
    if closure.is_established[lemma] { padded[lemma] }
  }

  prove is_closed(padded, theory.rules, theory.assumptions + more)
}

proof fn steps_beneath_stay_inside(
  closure: Closure,
  theory: Theory,
  top: Size,
  set: [Bool],
  count: Int,
) {
  require closure.solves(theory, theory.assumptions), is_closed(set, theory.rules, [])
  require 0 <= count <= closure.steps.size
  require every lemma in 0..theory.size {
    if closure.assumes(theory, top, lemma) { has(set, lemma) }
  }

  claim every step in closure.steps[..count] {
    if closure.is_beneath(theory, top, step.lemma) { has(set, step.lemma) }
  }

  if count > 0 {
    steps_beneath_stay_inside(closure, theory, top, set, count - 1)
  }
}
