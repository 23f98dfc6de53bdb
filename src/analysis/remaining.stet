// The assumptions and open claims beneath a claim, for /remaining and /goals.
part of analysis

spec fn Analysis.is_open(self, id: Int) -> Bool {
  not logic.follows(id - 1, @theory.rules, @theory.assumptions)
}

// `listed` has exactly the open claims beneath the claim, in order.
spec fn Analysis.lists_open(self, id: Int, listed: [Int]) -> Bool {
  is_rising(listed)
    and (every each in listed { 1 <= each <= @claims.size })
    and every lemma in 0..@claims.size {
      listed.has(lemma + 1) == (@is_open(lemma + 1) and @closure.is_beneath(@theory, id - 1, lemma))
    }
}

// What the two lists mean to their reader. `more` is any lemmas that might be proved next.
pub proof fn Analysis.hides_nothing(self, id: Int, assumes: [Int], open: [Int], more: [Size]) {
  require 1 <= id <= @claims.size, @lists_assumed(id, assumes), @lists_open(id, open)
  require every lemma in more { lemma < @claims.size }

  // An established claim lacks nothing, and an open one is on its own list.
  claim if @is_open(id) { open.has(id) } else { open.is_empty() }

  // An established claim follows from the listed assumptions alone. If more proofs would establish
  // an open one, no assumption or open claim that's off the lists has any part in that.
  claim if logic.follows(id - 1, @theory.rules, @theory.assumptions + more) {
    logic.follows(
      id - 1,
      @theory.rules,
      @theory.assumptions.filter(lemma => assumes.has(lemma + 1))
        + more.filter(lemma => open.has(lemma + 1)),
    )
  }

  logic.solution_is_exact(@closure, @theory, @theory.assumptions)
  logic.established_lacks_nothing(@closure, @theory, id - 1)
  if open.first() is some(first) { prove @closure.is_beneath(@theory, id - 1, first - 1) }
  if logic.follows(id - 1, @theory.rules, @theory.assumptions + more) {
    listed = @theory.assumptions.filter(lemma => assumes.has(lemma + 1))
      + more.filter(lemma => open.has(lemma + 1))
    prove every set: List<Bool> {
      if logic.is_closed(set, @theory.rules, listed) { search.has(set, id - 1) }
    } by {
      logic.nothing_else_matters(@closure, @theory, id - 1, more, set)
    }
  }
}

// An accepted proof of an open claim, and the claims that it's waiting for.
pub data Attempt is Json { proof: Int, missing: List<Int> }
pub data OpenClaim is Json { id: Int, title: Text, attempts: List<Attempt> }
pub data Assumption is Json { id: Int, title: Text }

// What a claim rests on. If it's open, that's by any of its competing proofs, and `open` has the
// claim itself. Otherwise `assumes` has what its tree does.
pub data Remaining is Json { status: ClaimStatus, assumes: List<Assumption>, open: List<OpenClaim> }

// There's an attempt for each proof of the claim that counts, and it's missing its open uses.
spec fn Analysis.lists_attempts(self, id: Int, attempts: [Attempt]) -> Bool {
  sources = @proofs.filter(source => source.proves.id == id)
  attempts.size == sources.size and every at, source in sources { @describes(attempts[at], source) }
}

spec fn Analysis.describes(self, attempt: Attempt, source: Proof) -> Bool {
  attempt.proof == source.id
    and attempt.missing == source.uses.map(used => used.id).filter(used => @is_open(used))
}

pub fn Analysis.remaining(self, id: Int) -> Remaining {
  require 1 <= id <= @claims.size
  claim (result.status is :open) == @is_open(id)
  claim @lists_assumed(id, result.assumes.map(each => each.id))
  claim @lists_open(id, result.open.map(each => each.id))
  claim every each in result.open { @lists_attempts(each.id, each.attempts) }

  summary = @summaries([id])[0]
  attempts = @attempts_by_lemma()
  Remaining {
    status: summary.status,
    assumes: summary.assumes.map(each => Assumption { id: each, title: @title(each) }),
    open: summary.open.map(each => OpenClaim {
      id: each,
      title: @title(each),
      attempts: attempts[lemma_of(each)],
    }),
  }
}

fn Analysis.attempts_by_lemma(self) -> List<List<Attempt>> {
  claim result.size == @claims.size
  claim every lemma, attempts in result { @lists_attempts(lemma + 1, attempts) }

  var attempts = List.filled(@claims.size, List<Attempt>())
  for at, source in @proofs {
    invariant attempts.size == @claims.size
    invariant every lemma, listed in attempts {
      listed.size == @proofs[..at].filter(done => done.proves.id == lemma + 1).size
    }

    invariant every lemma, listed in attempts {
      every place, done in @proofs[..at].filter(done => done.proves.id == lemma + 1) {
        @describes(listed[place], done)
      }
    }

    attempts[lemma_of(source.proves.id)].push(@attempt(source))
  }

  attempts
}

fn Analysis.attempt(self, source: Proof) -> Attempt {
  proved require counts(source, @claims)
  claim @describes(result, source)

  proof logic.solution_is_exact(@closure, @theory, @theory.assumptions)
  missing =
    source.uses.map(used => used.id).filter(used => not @closure.is_established[lemma_of(used)])
  Attempt { proof: source.id, missing }
}

// The same as Remaining, with only the ids.
pub data Summary is Json {
  id: Int,
  title: Text,
  status: ClaimStatus,
  assumes: List<Int>,
  open: List<Int>,
}

spec fn Analysis.sums_up(self, id: Int, summary: Summary) -> Bool {
  summary.id == id
    and (summary.status is :open) == @is_open(id)
    and @lists_assumed(id, summary.assumes)
    and @lists_open(id, summary.open)
}

pub fn Analysis.summaries(self, ids: [Int]) -> List<Summary> {
  require every id in ids { 1 <= id <= @claims.size }
  claim result.size == ids.size and every at, summary in result { @sums_up(ids[at], summary) }

  dependencies = @closure.dependencies(@theory)
  var is_granted = List.filled(@claims.size, false)
  for at, step in @closure.steps {
    invariant is_granted.size == @claims.size and every lemma in 0..@claims.size {
      is_granted[lemma]
        == any done in @closure.steps[..at] { done.lemma == lemma and done.rule is none }
    }

    if step.rule is none { is_granted[step.lemma] = true }
  }

  var summaries = List<Summary>()
  for at, id in ids {
    invariant summaries.size == at
      and every done, summary in summaries { @sums_up(ids[done], summary) }

    places = search.postorder(dependencies, [lemma_of(id)])
    prove every lemma in 0..@claims.size {
      (places[lemma] is not none) == @closure.is_beneath(@theory, id - 1, lemma)
    }

    summaries.push(Summary {
      id,
      title: @title(id),
      status: @status(id),
      assumes: @ids_where(lemma => places[lemma] is not none and is_granted[lemma]),
      open: @ids_where(lemma => places[lemma] is not none and not @closure.is_established[lemma]),
    })
  }

  summaries
}

fn Analysis.ids_where(self, is_wanted: fn(Size) -> Bool) -> List<Int> {
  claim is_rising(result) and every id in result { 1 <= id <= @claims.size }
  claim every lemma in 0..@claims.size { result.has(lemma + 1) == is_wanted(lemma) }

  var ids = List<Int>()
  for lemma in 0..@claims.size {
    if is_wanted(lemma) { ids.push(id_of(lemma)) }
  }

  ids
}
