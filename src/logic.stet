// Works out what follows from some rules and assumptions. It knows nothing of wordings or reviews:
// a lemma is a number below the theory's size, and a rule is a proof that counts.

import ./search { has }

part proofs/logic

pub data Rule { conclusion: Size, premises: List<Size> }

// Why a lemma is established: by the rule at this index, or with none, because it was granted.
pub data Step { lemma: Size, rule: Size? }

// ## What it means to be established

// The set has every assumption, and no rule leads out of it.
pub spec fn is_closed(set: [Bool], rules: [Rule], assumptions: [Size]) -> Bool {
  (every lemma in assumptions { has(set, lemma) }) and every rule in rules {
    if every premise in rule.premises { has(set, premise) } { has(set, rule.conclusion) }
  }
}

// A lemma follows if no closed set can leave it out.
pub spec fn follows(lemma: Int, rules: [Rule], assumptions: [Size]) -> Bool {
  every set: List<Bool> {
    if is_closed(set, rules, assumptions) { has(set, lemma) }
  }
}

// Each step is an assumption, or a rule whose premises all have earlier steps.
pub spec fn is_derivation(steps: [Step], rules: [Rule], assumptions: [Size]) -> Bool {
  every at, step in steps { is_justified(step, steps[..at], rules, assumptions) }
}

pub spec fn is_justified(step: Step, earlier: [Step], rules: [Rule], assumptions: [Size]) -> Bool {
  index = step.rule else return assumptions.has(step.lemma)
  index < rules.size
    and rules[index].conclusion == step.lemma
    and every premise in rules[index].premises { shows(earlier, premise) }
}

pub spec fn shows(steps: [Step], lemma: Int) -> Bool {
  any step in steps { step.lemma == lemma }
}

// None of these lemmas is assumed, and every rule for one of them uses one of them.
pub spec fn is_circular(circle: [Size], rules: [Rule], assumptions: [Size]) -> Bool {
  (every lemma in assumptions { not circle.has(lemma) }) and every rule in rules {
    if circle.has(rule.conclusion) {
      any premise in rule.premises { circle.has(premise) }
    }
  }
}

// The set has the premises of every rule for a lemma that's in it.
pub spec fn is_sealed_under_rules(set: [Bool], rules: [Rule]) -> Bool {
  every rule in rules {
    if has(set, rule.conclusion) {
      every premise in rule.premises { has(set, premise) }
    }
  }
}

// The two are the same, or a chain of rules leads from `top` down to the lemma.
pub spec fn rests_on(top: Int, lemma: Int, rules: [Rule]) -> Bool {
  every set: List<Bool> {
    if is_sealed_under_rules(set, rules) and has(set, top) { has(set, lemma) }
  }
}

// A rule that uses its own conclusion shows nothing.
pub spec fn begs_the_question(rule: Rule) -> Bool {
  any premise in rule.premises { premise == rule.conclusion }
}

// The same lemmas follow without the rules that do.
pub proof fn begging_changes_no_status(lemma: Int, rules: [Rule], assumptions: [Size]) {
  claim follows(lemma, rules, assumptions)
    == follows(lemma, rules.filter(rule => not begs_the_question(rule)), assumptions)
}

// The rules that lack nothing, and don't beg the question.
pub spec fn helpful_rules(theory: Theory) -> [Rule] {
  theory.rules.filter(rule => {
    not begs_the_question(rule)
      and every premise in rule.premises { follows(premise, theory.rules, theory.assumptions) }
  })
}

// It's been proved from other assumptions, none of which has a helpful rule that rests on it.
pub spec fn is_discharged(lemma: Int, theory: Theory) -> Bool {
  follows(
    lemma,
    theory.rules,
    theory.assumptions.filter(other => not rests_on(other, lemma, helpful_rules(theory))),
  )
}

// ## Working it out

// `users[lemma]` has the index of each rule that uses the lemma, once for each time that it does.
pub type Theory {
  pub readonly size: Size,
  pub readonly rules: List<Rule>,
  pub readonly assumptions: List<Size>,
  users: List<List<Size>>,
}
  claim is_well_formed(@size, @rules, @assumptions)
  claim @users.size == @size and lists_users(@users, @rules)

pub fn Theory.new(size: Size, take rules: List<Rule>, take assumptions: List<Size>) -> Theory {
  require rules.all(rule => rule.conclusion < size and rule.premises.all(premise => premise < size))
  require assumptions.all(lemma => lemma < size)
  claim result.size == size and result.rules == old rules and result.assumptions == old assumptions

  var users = List.filled(size, List<Size>())
  for index, rule in rules {
    for at, premise in rule.premises {
      invariant every lemma in 0..size {
        every user in users[lemma] { user <= index }
      }

      invariant every lemma in 0..size {
        every user in 0..index {
          users[lemma].count_of(user) == rules[user].premises.count_of(lemma)
        }
      }

      invariant every lemma in 0..size {
        users[lemma].count_of(index) == rule.premises[..at].count_of(lemma)
      }

      users[premise].push(index)
    }
  }

  Theory { size, rules, assumptions, users }
}

// All that's established in a theory. A step is only taken once its premises' steps have been, so
// lemmas that support only each other never get one.
pub type Closure {
  pub readonly steps: List<Step>,
  pub readonly is_established: List<Bool>,
  missing: List<Size>,  // For each rule, how many of its premises aren't established.
}

// No step assumes a lemma that's been discharged.
pub spec fn Closure.spares_discharged(self, theory: Theory) -> Bool {
  every step in @steps {
    step.rule is not none or not is_discharged(step.lemma, theory)
  }
}

// A lemma that needs no assumptions has a rule, whose premises need none either.
pub spec fn Closure.prefers_outright(self, theory: Theory) -> Bool {
  every step in @steps {
    if follows(step.lemma, theory.rules, []) { is_outright(step, theory.rules) }
  }
}

pub spec fn is_outright(step: Step, rules: [Rule]) -> Bool {
  index = step.rule else return false
  index < rules.size and every premise in rules[index].premises { follows(premise, rules, []) }
}

pub fn Theory.closure(self) -> Closure {
  claim result.solves(self, @assumptions)
  claim result.spares_discharged(self) and result.prefers_outright(self)
  claim result.is_established.size == @size
  claim every lemma in 0..@size {
    result.is_established[lemma] == follows(lemma, @rules, @assumptions)
  }

  // Lemmas that support only each other are never established.
  claim every circle: List<Size> {
    if is_circular(circle, @rules, @assumptions) {
      every lemma in circle { not has(result.is_established, lemma) }
    }
  }

  // What needs no assumptions goes first, so that its tree has none.
  var closure = @unaided()
  spec unaided = closure

  ordered = @ordered_assumptions(closure)
  for at, lemma in ordered {
    invariant every done in ordered[..at] { has(closure.is_established, done) }

    proof discharged_is_established(self, closure.is_established, lemma)
    closure.settle(self, [Step { lemma, rule: none }], proof_only(@assumptions))
  }

  proof solution_is_exact(closure, self, @assumptions)
  proof unaided_steps_stay(unaided, closure, self)
  prove every circle: List<Size> {
    if is_circular(circle, @rules, @assumptions) {
      every step in closure.steps { not circle.has(step.lemma) }
    }
  } by {
    derivation_avoids(closure.steps, @rules, @assumptions, circle, closure.steps.size)
  }

  closure
}

// Returns all that's established with no assumptions.
fn Theory.unaided(self) -> Closure {
  claim result.solves(self, [])

  var closure = Closure {
    steps: [],
    is_established: List.filled(@size, false),
    missing: @rules.map(rule => rule.premises.size),
  }

  var outright = List<Step>()
  for index, rule in @rules {
    if rule.premises.is_empty() { outright.push(Step { lemma: rule.conclusion, rule: index }) }
  }

  closure.settle(self, outright, proof_only([]))
  closure
}

// Returns all that's established if just these lemmas are granted, in place of the assumptions.
pub fn Theory.granting(self, lemmas: [Size]) -> Closure {
  proved require every lemma in lemmas { lemma < @size }
  claim result.solves(self, lemmas)

  @unaided().granting(self, lemmas, proof_only([]))
}

// Returns all that's established once these lemmas are granted too. Only what they add is worked
// out.
pub fn Closure.granting(
  self,
  theory: Theory,
  lemmas: [Size],
  granted: ProofOnly<List<Size>>,
) -> Closure {
  proved require @solves(theory, granted) and every lemma in lemmas { lemma < theory.size }
  claim result.solves(theory, granted + lemmas)

  var more = copy self
  more.settle(theory, lemmas.map(lemma => Step { lemma, rule: none }), proof_only(granted + lemmas))
  more
}

// Puts each assumption after those that its helpful rules rest on, unless they rest on it too.
// Granted in this order, one that has since been proved gets a rule, and isn't relied on.
fn Theory.ordered_assumptions(self, unaided: Closure) -> List<Size> {
  proved require unaided.solves(self, [])
  claim is_permutation(result, @assumptions)
  claim every at, lemma in result {
    every later in result[at..] {
      if rests_on(lemma, later, helpful_rules(self)) { rests_on(later, lemma, helpful_rules(self)) }
    }
  }

  places = search.deepest_first(premises_of(@size, @find_helpful_rules(unaided)))
  @assumptions.sorted_by(lemma => places[lemma])
}

fn Theory.find_helpful_rules(self, unaided: Closure) -> List<Rule> {
  proved require unaided.solves(self, [])
  claim result == helpful_rules(self)

  // The order in which they're granted makes no difference to what's established.
  var all = copy unaided
  all.settle(self, @assumptions.map(lemma => Step { lemma, rule: none }), proof_only(@assumptions))
  proof solution_is_exact(all, self, @assumptions)
  @rules.filter(rule => {
    rule.premises.all(premise => all.is_established[premise] and premise != rule.conclusion)
  })
}

// Returns a graph from each lemma to the premises of all of its rules.
fn premises_of(size: Size, rules: [Rule]) -> List<List<Size>> {
  proved require is_well_formed(size, rules, [])
  claim result.size == size and search.is_graph(result)
  claim every lemma in 0..size {
    every premise: Size {
      result[lemma].has(premise)
        == any rule in rules { rule.conclusion == lemma and rule.premises.has(premise) }
    }
  }

  claim every set: List<Bool> {
    search.is_sealed(set, result) == is_sealed_under_rules(set, rules)
  }

  var premises = List.filled(size, List<Size>())
  for rule in rules { premises[rule.conclusion].extend(rule.premises) }

  premises
}

// Takes the steps that are ready, and each that they make ready, in time linear in the theory.
fn Closure.settle(
  edit self,
  theory: Theory,
  take ready: List<Step>,
  granted: ProofOnly<List<Size>>,
) {
  proved require @is_sound(theory, granted) and @is_settled(theory, ready)
  proved require every step in ready {
    step.lemma < theory.size and is_justified(step, @steps, theory.rules, granted)
  }

  claim @is_sound(theory, granted) and @is_settled(theory, [])
  claim every step in old ready { has(@is_established, step.lemma) }
  claim every lemma in 0..theory.size {
    if (old @is_established)[lemma] { @is_established[lemma] }
  }

  // It only assumes a lemma that it was given, and that was open.
  claim (old @steps).is_prefix_of(@steps)
  claim every step in @steps[(old @steps).size..] {
    step.rule is not none or ((old ready).has(step) and not has(old @is_established, step.lemma))
  }

  var next = 0
  while next < ready.size {
    invariant every each in ready {
      each.lemma < theory.size and is_justified(each, @steps, theory.rules, granted)
    }

    invariant every at in 0..next { @is_established[ready[at].lemma] }
    invariant every each in ready { each.rule is not none or (old ready).has(each) }

    step = ready[next]
    next += 1
    if not @is_established[step.lemma] { @take_step(theory, step, edit ready, granted) }
  }
}

// Establishes the step's lemma, and adds a step for each rule that was waiting for only that.
fn Closure.take_step(
  edit self,
  theory: Theory,
  step: Step,
  edit ready: List<Step>,
  granted: ProofOnly<List<Size>>,
) {
  proved require @is_sound(theory, granted) and @is_settled(theory, ready)
  proved require step.lemma < theory.size and not @is_established[step.lemma]
  proved require is_justified(step, @steps, theory.rules, granted)
  proved require every each in ready {
    each.lemma < theory.size and is_justified(each, @steps, theory.rules, granted)
  }

  claim @is_sound(theory, granted) and @is_settled(theory, ready)
  claim every each in ready {
    each.lemma < theory.size and is_justified(each, @steps, theory.rules, granted)
  }

  claim @is_established == (old @is_established).with_item_at(step.lemma, true)
  claim @steps == old @steps + [step]
  claim (old ready).is_prefix_of(ready)
  claim every each in ready[(old ready).size..] { each.rule is not none }

  @is_established[step.lemma] = true
  @steps.push(step)

  users = theory.users[step.lemma]
  for at, user in users {
    invariant @missing.size == theory.rules.size and (old ready).is_prefix_of(ready)
    invariant every index, rule in theory.rules {
      @missing[index] == lacking(rule.premises, @is_established) + users[at..].count_of(index)
    }

    @missing[user] -= 1
    if @missing[user] == 0 {
      ready.push(Step { lemma: theory.rules[user].conclusion, rule: user })
    }
  }
}

// ## Trees

// If the set has the step's lemma, it has the premises of the step's rule.
pub spec fn is_sealed_under_step(set: [Bool], step: Step, rules: [Rule]) -> Bool {
  index = step.rule else return true
  if has(set, step.lemma) and index < rules.size {
    every premise in rules[index].premises { has(set, premise) }
  } else {
    true
  }
}

// The set has the dependencies of each lemma that's in it. Those are the premises of its step if
// it's established, and of every rule for it if it's open.
pub spec fn Closure.is_sealed_under_dependencies(self, theory: Theory, set: [Bool]) -> Bool {
  (every step in @steps { is_sealed_under_step(set, step, theory.rules) })
    and every rule in theory.rules {
      if has(set, rule.conclusion) and not has(@is_established, rule.conclusion) {
        every premise in rule.premises { has(set, premise) }
      }
    }
}

// The two are the same, or a chain of dependencies leads from `top` down to the lemma.
pub spec fn Closure.is_beneath(self, theory: Theory, top: Int, lemma: Int) -> Bool {
  every set: List<Bool> {
    if @is_sealed_under_dependencies(theory, set) and has(set, top) { has(set, lemma) }
  }
}

// The lemma is beneath `top`, and is only established by being assumed.
pub spec fn Closure.assumes(self, theory: Theory, top: Int, lemma: Int) -> Bool {
  @is_beneath(theory, top, lemma)
    and any step in @steps { step.lemma == lemma and step.rule is none }
}

pub spec fn is_used(lemma: Int, steps: [Step], rules: [Rule]) -> Bool {
  any step in steps {
    step.rule is some(index)
      and index < rules.size
      and any premise in rules[index].premises { premise == lemma }
  }
}

// Returns the steps that establish the lemma, ending with its own, or none if it's open. A lemma
// that several branches use has one step, since a nested tree could be exponentially large.
pub fn Closure.tree(self, theory: Theory, lemma: Size) -> List<Step>? {
  proved require @solves(theory, theory.assumptions) and lemma < theory.size
  claim (result is none) == not @is_established[lemma]
  claim if result is some(steps) {
    is_derivation(steps, theory.rules, theory.assumptions) and shows(steps, lemma)
  }

  // It has no step to spare.
  claim if result is some(steps) {
    steps == @steps.filter(step => @is_beneath(theory, lemma, step.lemma))
  }

  claim if result is some(steps) {
    every step in steps {
      step.lemma == lemma or is_used(step.lemma, steps, theory.rules)
    }
  }

  if not @is_established[lemma] { return none }

  var is_needed = List.filled(theory.size, false)
  is_needed[lemma] = true
  for at, step in reverse @steps {
    invariant is_needed.size == theory.size and is_needed[lemma]
    invariant every later in at..@steps.size {
      is_sealed_under_step(is_needed, @steps[later], theory.rules)
    }

    invariant every other in 0..theory.size {
      if is_needed[other] { @is_established[other] and @is_beneath(theory, lemma, other) }
    }

    invariant every other in 0..theory.size {
      if is_needed[other] and other != lemma {
        any user in @steps {
          is_needed[user.lemma]
            and user.rule is some(index)
            and theory.rules[index].premises.has(other)
        }
      }
    }

    if is_needed[step.lemma] and step.rule is some(rule) {
      spec marked = is_needed
      premises = theory.rules[rule].premises
      for done, premise in premises {
        invariant every other in 0..theory.size {
          is_needed[other] == (marked[other] or premises[..done].has(other))
        }

        is_needed[premise] = true
      }
    }
  }

  // Only lemmas beneath it were marked, and no premise leads out of the marks, so they all were.
  prove @is_sealed_under_dependencies(theory, is_needed)
  prove every step in @steps {
    is_needed[step.lemma] == @is_beneath(theory, lemma, step.lemma)
  }

  proof part_is_derivation(@steps, theory.rules, theory.assumptions, is_needed)
  @steps.filter(step => is_needed[step.lemma])
}

// Returns a graph from each established lemma to the premises in its tree, and from each open one
// to the premises of all of its rules.
pub fn Closure.dependencies(self, theory: Theory) -> List<List<Size>> {
  proved require @solves(theory, theory.assumptions)
  claim result.size == theory.size and search.is_graph(result)
  claim every set: List<Bool> {
    search.is_sealed(set, result) == @is_sealed_under_dependencies(theory, set)
  }

  var premises = premises_of(theory.size, theory.rules)
  for step in @steps { premises[step.lemma] = theory.uses_of(step) }

  proof edges_are_the_dependencies(self, theory, premises)
  premises
}

fn Theory.uses_of(self, step: Step) -> List<Size> { @rules[step.rule else return []].premises }

// ## Unlocks

// The goal is open, and follows once a proof of the lemma that needs nothing else is accepted.
pub spec fn finishes(lemma: Size, goal: Int, theory: Theory) -> Bool {
  not follows(goal, theory.rules, theory.assumptions)
    and follows(goal, theory.rules + [Rule { conclusion: lemma, premises: [] }], theory.assumptions)
}

// Returns the open goals that proving this lemma alone would establish.
pub fn Closure.unlocked_by(self, theory: Theory, goals: [Size], lemma: Size) -> List<Size> {
  proved require @solves(theory, theory.assumptions)
  proved require lemma < theory.size and every goal in goals { goal < theory.size }
  claim result == goals.filter(goal => finishes(lemma, goal, theory))

  spec granted = theory.assumptions + [lemma]
  var trial = copy self
  trial.settle(theory, [Step { lemma, rule: none }], proof_only(granted))

  proof solution_is_exact(self, theory, theory.assumptions)
  proof solution_is_exact(trial, theory, granted)
  prove every goal in goals {
    finishes(lemma, goal, theory) == (trial.is_established[goal] and not @is_established[goal])
  }

  goals.filter(goal => trial.is_established[goal] and not @is_established[goal])
}

pub data Unlock { lemma: Size, count: Size }

// Returns each open lemma with the number of goals that it would unlock, highest first.
pub fn Closure.ranking(self, theory: Theory, goals: [Size]) -> List<Unlock> {
  proved require @solves(theory, theory.assumptions)
  proved require every goal in goals { goal < theory.size }
  claim every unlock in result {
    unlock.lemma < theory.size
      and unlock.count == goals.count(goal => finishes(unlock.lemma, goal, theory))
  }

  claim every lemma in 0..theory.size {
    result.count(unlock => unlock.lemma == lemma) == if @is_established[lemma] { 0 } else { 1 }
  }

  claim every at in 1..result.size { result[at - 1].count >= result[at].count }
  claim every at in 1..result.size {
    if result[at - 1].count == result[at].count { result[at - 1].lemma < result[at].lemma }
  }

  var unlocks = List<Unlock>()
  for lemma, is_established in @is_established {
    invariant every unlock in unlocks {
      unlock.lemma < lemma
        and unlock.count == goals.count(goal => finishes(unlock.lemma, goal, theory))
    }

    invariant every other in 0..theory.size {
      unlocks.count(unlock => unlock.lemma == other)
        == if other >= lemma or @is_established[other] { 0 } else { 1 }
    }

    invariant every at in 0..unlocks.size {
      every earlier in 0..at { unlocks[earlier].lemma < unlocks[at].lemma }
    }

    if is_established { continue }
    unlocks.push(Unlock { lemma, count: @unlocked_by(theory, goals, lemma).size })
  }

  unlocks.sorted_by(unlock => -unlock.count)
}
