// Works out what follows from some rules and assumptions. It knows nothing of wordings or reviews:
// a lemma is a number below the theory's size, and a rule is a proof that counts.

import graph { Graph }

pub data Rule { conclusion: Size, premises: List<Size> }

// `users[lemma]` has the index of each rule that uses the lemma, once for each time that it does.
pub type Theory { pub readonly size: Size, pub readonly rules: List<Rule>, users: List<List<Size>> }

pub fn Theory.new(size: Size, take rules: List<Rule>) -> Theory {
  require rules.all(rule => rule.conclusion < size and rule.premises.all(premise => premise < size))

  var users = List.filled(size, List<Size>())
  for index, rule in rules {
    for premise in rule.premises { users[premise].push(index) }
  }

  Theory { size, rules, users }
}

// Why a lemma is established: by the rule at this index, or with none, because it was granted.
pub data Step { lemma: Size, rule: Size? }

// All that's established in a theory. A step is only taken once its premises' steps have been, so
// lemmas that support only each other never get one.
pub type Closure {
  pub readonly steps: List<Step>,
  pub readonly is_established: List<Bool>,
  missing: List<Size>,  // For each rule, how many of its premises aren't established.
}

pub fn Theory.closure(self, assumptions: [Size]) -> Closure {
  require assumptions.all(lemma => lemma < @size)

  var closure = Closure {
    steps: [],
    is_established: List.filled(@size, false),
    missing: @rules.map(rule => rule.premises.size),
  }

  var outright = List<Step>()
  for index, rule in @rules {
    if rule.premises.is_empty() { outright.push(Step { lemma: rule.conclusion, rule: index }) }
  }

  closure.settle(self, outright)
  for lemma in @deepest_first(assumptions) { closure.grant(self, lemma) }
  closure
}

// Puts each lemma after those that its rules rest on, as far as cycles allow. Granted in this
// order, an assumption that has since been proved from the others gets a rule, and isn't relied on.
fn Theory.deepest_first(self, lemmas: [Size]) -> List<Size> {
  var premises = List.filled(@size, List<Int>())
  for rule in @rules {
    for premise in rule.premises { premises[rule.conclusion].push(premise) }
  }

  var depth_order = List.filled(@size, 0)

  // allow(slow-guard): it's one pass over the lemmas, once for each closure.
  for at, lemma in Graph.of_lists(premises).postorder(lemmas) { depth_order[lemma] = at }
  lemmas.sorted_by(lemma => depth_order[lemma])
}

// Establishes the lemma if it isn't already, and all that then follows.
fn Closure.grant(edit self, theory: Theory, lemma: Size) {
  @settle(theory, [Step { lemma, rule: none }])
}

// Takes the steps that are ready, and each that they make ready, in time linear in the theory.
fn Closure.settle(edit self, theory: Theory, take ready: List<Step>) {
  var next = 0
  while next < ready.size {
    step = ready[next]
    next += 1
    if @is_established[step.lemma] { continue }

    @is_established[step.lemma] = true
    @steps.push(step)
    for user in theory.users[step.lemma] {
      @missing[user] -= 1
      if @missing[user] == 0 {
        ready.push(Step { lemma: theory.rules[user].conclusion, rule: user })
      }
    }
  }
}

// Returns the steps that establish the lemma, ending with its own, or none if it's open. A lemma
// that several branches use has one step, since a nested tree could be exponentially large.
pub fn Closure.tree(self, theory: Theory, lemma: Size) -> List<Step>? {
  if not @is_established[lemma] { return none }

  var is_needed = List.filled(theory.size, false)
  is_needed[lemma] = true
  for step in reverse @steps {
    if is_needed[step.lemma] and step.rule is some(rule) {
      for premise in theory.rules[rule].premises { is_needed[premise] = true }
    }
  }

  @steps.filter(step => is_needed[step.lemma])
}

// Returns a graph from each established lemma to the premises in its tree, and from each open one
// to the premises of all of its rules.
pub fn Closure.dependencies(self, theory: Theory) -> Graph {
  var premises = List.filled(theory.size, List<Int>())
  for step in @steps {
    for premise in theory.rules[step.rule else continue].premises {
      premises[step.lemma].push(premise)
    }
  }

  for rule in theory.rules {
    if @is_established[rule.conclusion] { continue }
    for premise in rule.premises { premises[rule.conclusion].push(premise) }
  }

  Graph.of_lists(premises)
}

// Returns the open goals that proving this lemma alone would establish.
pub fn Closure.unlocked_by(self, theory: Theory, goals: [Size], lemma: Size) -> List<Size> {
  var trial = copy self
  trial.grant(theory, lemma)
  goals.filter(goal => trial.is_established[goal] and not @is_established[goal])
}

pub data Unlock { lemma: Size, count: Size }

// Returns each open lemma with the number of goals that it would unlock, highest first.
pub fn Closure.ranking(self, theory: Theory, goals: [Size]) -> List<Unlock> {
  var unlocks = List<Unlock>()
  for lemma, is_established in @is_established {
    if is_established { continue }
    unlocks.push(Unlock { lemma, count: @unlocked_by(theory, goals, lemma).size })
  }

  unlocks.sorted_by(unlock => -unlock.count)
}
