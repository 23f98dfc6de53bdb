// What a project has established. It's worked out afresh for each request, from one snapshot of the
// rows, so it can't go stale. Ids are turned into logic.stet's lemmas here, and nowhere else.

import json { Json }
import ./gaps
import ./logic { Closure, Rule, Step, Theory }
import ./planning
import ./search
import ./standing { Citation, Claim, Proof, ProofStatus, Revisions }

part outlook

// A proof counts if it's accepted, and no claim that it proves or uses has been reworded since.
spec fn counts(source: Proof, claims: [Claim]) -> Bool {
  source.decision is :accepted
    and is_unchanged(source.proves, claims)
    and every used in source.uses { is_unchanged(used, claims) }
}

spec fn is_unchanged(cited: Citation, claims: [Claim]) -> Bool {
  1 <= cited.id <= claims.size and claims[cited.id - 1].revision == cited.revision
}

spec fn says_the_same(rule: Rule, source: Proof) -> Bool {
  rule.conclusion == source.proves.id - 1
    and rule.premises.size == source.uses.size
    and every at, used in source.uses { rule.premises[at] == used.id - 1 }
}

// The ids are in order, and none is there twice.
spec fn is_rising(ids: [Int]) -> Bool {
  every at in 0..ids.size {
    every earlier in 0..at { ids[earlier] < ids[at] }
  }
}

// A claim's id is one more than its lemma, which is its index in `claims`. `proofs` has those that
// count, and each is the rule at the same index.
pub type Analysis { claims: List<Claim>, proofs: List<Proof>, theory: Theory, closure: Closure }
  claim @theory.size == @claims.size and @closure.solves(@theory, @theory.assumptions)
  claim @closure.spares_discharged(@theory) and @closure.prefers_outright(@theory)
  // Nothing is relied on for a wording that nobody approved.
  claim every source in @proofs { counts(source, @claims) }
  claim @theory.rules.size == @proofs.size
    and every at, source in @proofs { says_the_same(@theory.rules[at], source) }
  claim every lemma, each in @claims {
    @theory.assumptions.has(lemma) == (each.assumed_revision == each.revision)
  }

pub fn Analysis.of(take claims: List<Claim>, take proofs: List<Proof>) -> Analysis {
  require every lemma, each in claims { each.id == lemma + 1 }

  // No sound proof is left out.
  claim result.claims == old claims
  claim result.proofs == (old proofs).filter(source => counts(source, old claims))

  present = Revisions { by_claim: claims.map(each => each.revision) }
  proofs.retain(each => each.status(present) is :accepted)
  assumptions = lemmas_where(claims, each => each.is_assumed())
  theory = Theory.new(claims.size, proofs.map(rule_of), assumptions)
  closure = theory.closure()
  Analysis { claims, proofs, theory, closure }
}

fn lemma_of(id: Int) -> Size { id - 1 }

fn id_of(lemma: Size) -> Int { lemma + 1 }

fn rule_of(source: Proof) -> Rule {
  Rule {
    conclusion: lemma_of(source.proves.id),
    premises: source.uses.map(used => lemma_of(used.id)),
  }
}

fn lemmas_where(claims: [Claim], is_wanted: fn(Claim) -> Bool) -> List<Size> {
  claim result == range_list(0, claims.size).filter(lemma => is_wanted(claims[lemma]))

  var lemmas = List<Size>()
  for lemma, each in claims {
    if is_wanted(each) { lemmas.push(lemma) }
  }

  lemmas
}

pub fn Analysis.find(self, id: Int) -> read Claim? {
  if not 1 <= id <= @claims.size { return none }
  @claims[lemma_of(id)]
}

pub type ClaimStatus = open | established
pub ClaimStatus is Json

pub fn Analysis.status(self, id: Int) -> ClaimStatus {
  claim (result is :established) == logic.follows(id - 1, @theory.rules, @theory.assumptions)

  proof logic.solution_is_exact(@closure, @theory, @theory.assumptions)
  if @closure.is_established[lemma_of(id)] { :established } else { :open }
}

// ## What a claim assumes

// `listed` has exactly the assumptions beneath the claim, in order.
spec fn Analysis.lists_assumed(self, id: Int, listed: [Int]) -> Bool {
  is_rising(listed)
    and (every each in listed { 1 <= each <= @claims.size })
    and every lemma in 0..@claims.size {
      listed.has(lemma + 1) == @closure.assumes(@theory, id - 1, lemma)
    }
}

// What that means to a reader of a tree, of /remaining or of /goals.
pub proof fn Analysis.assumes_fairly(self, id: Int, listed: [Int]) {
  require 1 <= id <= @claims.size, @lists_assumed(id, listed)

  // The lead allowed each, as it's now worded.
  claim every each in listed {
    @claims[each - 1].assumed_revision == @claims[each - 1].revision
  }

  // None has been proved from other assumptions that don't rest on it in turn.
  claim every each in listed { not logic.is_discharged(each - 1, @theory) }

  // A claim that can be proved with no assumptions is shown with none.
  claim if logic.follows(id - 1, @theory.rules, []) { listed.is_empty() }

  logic.outright_assumes_nothing(@closure, @theory, id - 1)
  prove every each in listed { @closure.assumes(@theory, id - 1, each - 1) }
}

// ## Trees

// `proof` is null for an assumption.
pub data TreeStep { id: Int, title: Text, revision: Int, proof: Int?, uses: List<Int> }
pub TreeStep is Json { writes_null = true }

// Each step comes after those that it uses.
pub data Tree is Json { assumes: List<Int>, steps: List<TreeStep> }

// The step is a claim whose present wording is assumed, or a proof that counts, with all it uses.
spec fn Analysis.backs(self, step: TreeStep) -> Bool {
  number = step.proof
    else return 1 <= step.id <= @claims.size
      and @claims[step.id - 1].assumed_revision == @claims[step.id - 1].revision

  any source in @proofs {
    source.id == number
      and source.proves.id == step.id
      and step.uses == source.uses.map(used => used.id)
  }
}

// Returns none if the claim is open.
pub fn Analysis.tree(self, id: Int) -> Tree? {
  require 1 <= id <= @claims.size
  claim (result is none) == not @closure.is_established[id - 1]
  claim if result is some(tree) {
    any step in tree.steps { step.id == id }
  }

  claim if result is some(tree) {
    every at, step in tree.steps {
      @backs(step) and every used in step.uses {
        any earlier in 0..at { tree.steps[earlier].id == used }
      }
    }
  }

  // It has no step to spare, and `assumes` has just the steps that have no proof.
  claim if result is some(tree) {
    every at, step in tree.steps {
      @closure.is_beneath(@theory, id - 1, step.id - 1)
        and every earlier in 0..at { tree.steps[earlier].id != step.id }
    }
  }

  claim if result is some(tree) {
    every step in tree.steps {
      step.id == id or any user in tree.steps { user.uses.has(step.id) }
    }
  }

  claim if result is some(tree) {
    every each: Int {
      tree.assumes.has(each) == any step in tree.steps { step.id == each and step.proof is none }
    }
  }

  claim if result is some(tree) { @lists_assumed(id, tree.assumes) }

  steps = try @closure.tree(@theory, lemma_of(id))
  shown = steps.map(step => @tree_step(step))
  prove every at, step in steps {
    if step.rule is some(index) {
      every place, premise in @theory.rules[index].premises { shown[at].uses[place] == premise + 1 }
    }
  }

  Tree {
    assumes: steps.filter(step => step.rule is none).map(step => id_of(step.lemma)).sorted(),
    steps: shown,
  }
}

fn Analysis.tree_step(self, step: Step) -> TreeStep {
  shown = @claims[step.lemma]
  assumed = TreeStep {
    id: id_of(step.lemma),
    title: shown.title,
    revision: shown.revision,
    proof: none,
    uses: [],
  }

  source = @proofs[step.rule else return assumed]
  TreeStep { ..assumed, proof: source.id, uses: source.uses.map(used => used.id) }
}

// ## What remains

spec fn Analysis.is_open(self, id: Int) -> Bool {
  not logic.follows(id - 1, @theory.rules, @theory.assumptions)
}

// `listed` has exactly the open claims beneath the claim, in order.
spec fn Analysis.lists_open(self, id: Int, listed: [Int]) -> Bool {
  is_rising(listed)
    and (every each in listed { 1 <= each <= @claims.size })
    and every lemma in 0..@claims.size {
      listed.has(lemma + 1) == (@is_open(lemma + 1) and @closure.is_beneath(@theory, id - 1, lemma))
    }
}

// What the two lists mean to their reader. `more` is any lemmas that might be proved next.
pub proof fn Analysis.hides_nothing(self, id: Int, assumes: [Int], open: [Int], more: [Size]) {
  require 1 <= id <= @claims.size, @lists_assumed(id, assumes), @lists_open(id, open)
  require every lemma in more { lemma < @claims.size }

  // An established claim lacks nothing, and an open one is on its own list.
  claim if @is_open(id) { open.has(id) } else { open.is_empty() }

  // An established claim follows from the listed assumptions alone. If more proofs would establish
  // an open one, no assumption or open claim that's off the lists has any part in that.
  claim if logic.follows(id - 1, @theory.rules, @theory.assumptions + more) {
    logic.follows(
      id - 1,
      @theory.rules,
      @theory.assumptions.filter(lemma => assumes.has(lemma + 1))
        + more.filter(lemma => open.has(lemma + 1)),
    )
  }

  logic.solution_is_exact(@closure, @theory, @theory.assumptions)
  logic.established_lacks_nothing(@closure, @theory, id - 1)
  if open.first() is some(first) { prove @closure.is_beneath(@theory, id - 1, first - 1) }
  if logic.follows(id - 1, @theory.rules, @theory.assumptions + more) {
    listed = @theory.assumptions.filter(lemma => assumes.has(lemma + 1))
      + more.filter(lemma => open.has(lemma + 1))
    prove every set: List<Bool> {
      if logic.is_closed(set, @theory.rules, listed) { search.has(set, id - 1) }
    } by {
      logic.nothing_else_matters(@closure, @theory, id - 1, more, set)
    }
  }
}

// An accepted proof of an open claim, and the claims that it's waiting for.
pub data Attempt is Json { proof: Int, missing: List<Int> }
pub data OpenClaim is Json { id: Int, title: Text, attempts: List<Attempt> }
pub data Assumption is Json { id: Int, title: Text }

// What a claim rests on. If it's open, that's by any of its competing proofs, and `open` has the
// claim itself. Otherwise `assumes` has what its tree does.
pub data Remaining is Json { status: ClaimStatus, assumes: List<Assumption>, open: List<OpenClaim> }

// There's an attempt for each proof of the claim that counts, and it's missing its open uses.
spec fn Analysis.lists_attempts(self, id: Int, attempts: [Attempt]) -> Bool {
  sources = @proofs.filter(source => source.proves.id == id)
  attempts.size == sources.size and every at, source in sources { @describes(attempts[at], source) }
}

spec fn Analysis.describes(self, attempt: Attempt, source: Proof) -> Bool {
  attempt.proof == source.id
    and attempt.missing == source.uses.map(used => used.id).filter(used => @is_open(used))
}

pub fn Analysis.remaining(self, id: Int) -> Remaining {
  require 1 <= id <= @claims.size
  claim (result.status is :open) == @is_open(id)
  claim @lists_assumed(id, result.assumes.map(each => each.id))
  claim @lists_open(id, result.open.map(each => each.id))
  claim every each in result.open { @lists_attempts(each.id, each.attempts) }

  summary = @summaries([id])[0]
  attempts = @attempts_by_lemma()
  Remaining {
    status: summary.status,
    assumes: summary.assumes.map(each => Assumption { id: each, title: @title(each) }),
    open: summary.open.map(each => OpenClaim {
      id: each,
      title: @title(each),
      attempts: attempts[lemma_of(each)],
    }),
  }
}

fn Analysis.attempts_by_lemma(self) -> List<List<Attempt>> {
  claim result.size == @claims.size
  claim every lemma, attempts in result { @lists_attempts(lemma + 1, attempts) }

  var attempts = List.filled(@claims.size, List<Attempt>())
  for at, source in @proofs {
    invariant attempts.size == @claims.size
    invariant every lemma, listed in attempts {
      listed.size == @proofs[..at].filter(done => done.proves.id == lemma + 1).size
    }

    invariant every lemma, listed in attempts {
      every place, done in @proofs[..at].filter(done => done.proves.id == lemma + 1) {
        @describes(listed[place], done)
      }
    }

    attempts[lemma_of(source.proves.id)].push(@attempt(source))
  }

  attempts
}

fn Analysis.attempt(self, source: Proof) -> Attempt {
  proved require counts(source, @claims)
  claim @describes(result, source)

  proof logic.solution_is_exact(@closure, @theory, @theory.assumptions)
  missing =
    source.uses.map(used => used.id).filter(used => not @closure.is_established[lemma_of(used)])
  Attempt { proof: source.id, missing }
}

fn Analysis.title(self, id: Int) -> Text { @claims[lemma_of(id)].title }

// The same as Remaining, with only the ids.
pub data Summary is Json {
  id: Int,
  title: Text,
  status: ClaimStatus,
  assumes: List<Int>,
  open: List<Int>,
}

spec fn Analysis.sums_up(self, id: Int, summary: Summary) -> Bool {
  summary.id == id
    and (summary.status is :open) == @is_open(id)
    and @lists_assumed(id, summary.assumes)
    and @lists_open(id, summary.open)
}

pub fn Analysis.summaries(self, ids: [Int]) -> List<Summary> {
  require every id in ids { 1 <= id <= @claims.size }
  claim result.size == ids.size and every at, summary in result { @sums_up(ids[at], summary) }

  dependencies = @closure.dependencies(@theory)
  var is_granted = List.filled(@claims.size, false)
  for at, step in @closure.steps {
    invariant is_granted.size == @claims.size and every lemma in 0..@claims.size {
      is_granted[lemma]
        == any done in @closure.steps[..at] { done.lemma == lemma and done.rule is none }
    }

    if step.rule is none { is_granted[step.lemma] = true }
  }

  var summaries = List<Summary>()
  for at, id in ids {
    invariant summaries.size == at
      and every done, summary in summaries { @sums_up(ids[done], summary) }

    places = search.postorder(dependencies, [lemma_of(id)])
    prove every lemma in 0..@claims.size {
      (places[lemma] is not none) == @closure.is_beneath(@theory, id - 1, lemma)
    }

    summaries.push(Summary {
      id,
      title: @title(id),
      status: @status(id),
      assumes: @ids_where(lemma => places[lemma] is not none and is_granted[lemma]),
      open: @ids_where(lemma => places[lemma] is not none and not @closure.is_established[lemma]),
    })
  }

  summaries
}

fn Analysis.ids_where(self, is_wanted: fn(Size) -> Bool) -> List<Int> {
  claim is_rising(result) and every id in result { 1 <= id <= @claims.size }
  claim every lemma in 0..@claims.size { result.has(lemma + 1) == is_wanted(lemma) }

  var ids = List<Int>()
  for lemma in 0..@claims.size {
    invariant is_rising(ids) and every id in ids { 1 <= id <= lemma }

    if is_wanted(lemma) { ids.push(id_of(lemma)) }
  }

  ids
}

// ## Unlocks

pub data Ranked is Json { id: Int, title: Text, unlocks: Int }

// Every open claim, with how many goals it would finish. Ties are in the order of their ids.
pub fn Analysis.ranking(self) -> List<Ranked> {
  claim every ranked in result {
    1 <= ranked.id <= @claims.size
      and ranked.unlocks == range_list(0, @claims.size)
        .count(goal => @claims[goal].is_goal and logic.finishes(ranked.id - 1, goal, @theory))
  }

  claim every lemma in 0..@claims.size {
    result.count(ranked => ranked.id == lemma + 1)
      == if @closure.is_established[lemma] { 0 } else { 1 }
  }

  claim every at in 1..result.size { result[at - 1].unlocks >= result[at].unlocks }
  claim every at in 1..result.size {
    if result[at - 1].unlocks == result[at].unlocks { result[at - 1].id < result[at].id }
  }

  @closure.ranking(@theory, @goals()).map(unlock => {
    Ranked { id: id_of(unlock.lemma), title: @claims[unlock.lemma].title, unlocks: unlock.count }
  })
}

// The ids of the goals that proving this claim would finish.
pub fn Analysis.unlocked_by(self, id: Int) -> List<Int> {
  require 1 <= id <= @claims.size
  claim is_rising(result) and every goal in result { 1 <= goal <= @claims.size }
  claim every goal, each in @claims {
    result.has(goal + 1) == (each.is_goal and logic.finishes(id - 1, goal, @theory))
  }

  // There are as many as the ranking says.
  claim result.size == range_list(0, @claims.size)
    .count(goal => @claims[goal].is_goal and logic.finishes(id - 1, goal, @theory))

  @closure.unlocked_by(@theory, @goals(), lemma_of(id)).map(id_of)
}

fn Analysis.goals(self) -> List<Size> { lemmas_where(@claims, each => each.is_goal) }
