// Small projects for the tests of plans, with a slow model that's written from the rules under
// "Plans" in README.md, and shares no code with the server. A claim is a number below `size`.
import random
import ./logic { Rule, Theory }
import ./planning { Entry, Plan }

pub data Sketch {
  size: Size,
  accepted: List<Rule> = [],
  waiting: List<Rule> = [],
  assumed: List<Size> = [],
}

pub fn rule(conclusion: Size, take premises: List<Size>) -> Rule { Rule { conclusion, premises } }

pub fn Sketch.claims(self) -> List<Size> { List.filled_by(@size, each => Size(each)) }

pub fn Sketch.today(self) -> Theory { Theory.new(@size, @accepted, @assumed) }

// Most proofs use a claim or two, so that there are chains, cycles and competing proofs.
pub fn Sketch.random(edit rng: random.Rng) -> Sketch {
  var sketch = Sketch { size: 1 + rng.below(10) }
  for _ in 0..rng.below(2 * sketch.size + 1) {
    var uses = List<Size>()
    for _ in 0..[0, 1, 1, 1, 1, 2, 2, 2, 2, 3][rng.below(10)] {
      uses.push_unique(rng.below(sketch.size))
    }

    added = rule(rng.below(sketch.size), uses)
    if rng.below(3) == 0 { sketch.waiting.push(added) } else { sketch.accepted.push(added) }
  }

  for _ in 0..rng.below(sketch.size / 2 + 1) { sketch.assumed.push_unique(rng.below(sketch.size)) }
  sketch
}

// Tries every rule, again and again.
pub fn following(rules: [Rule], granted: [Size]) -> Set<Size> {
  var known = Set.of(granted)
  for _ in rules {
    for each in rules {
      if each.premises.all(used => known.has(used)) { known.add(each.conclusion) }
    }
  }

  known
}

// All that one or more of these rules lead to, from the claim.
pub fn used_beneath(rules: [Rule], top: Size) -> Set<Size> {
  var found = Set<Size>()
  for _ in rules {
    for each in rules {
      if each.conclusion == top or found.has(each.conclusion) { found.extend(each.premises) }
    }
  }

  found
}

pub fn Sketch.plain_gaps(self) -> List<Size> {
  established = following(@accepted, @assumed)
  @claims().filter(id => {
    not established.has(id) and not (@accepted + @waiting).any(each => each.conclusion == id)
  })
}

pub fn Sketch.circular_gaps(self) -> List<Size> {
  reached = following(@accepted + @waiting, @assumed + @plain_gaps())
  among_stuck = (@accepted + @waiting)
    .filter(each => not reached.has(each.conclusion))
    .map(each => rule(each.conclusion, each.premises.filter(used => not reached.has(used))))
  @claims().filter(id => used_beneath(among_stuck, id).has(id))
}

// How many targets don't follow, once these claims are granted and these waiting proofs accepted.
fn Sketch.missed(self, targets: [Size], granted: [Size], reviewed: [Size]) -> Int {
  known = following(@accepted + reviewed.map(at => @waiting[at]), granted)
  targets.count(target => not known.has(target))
}

// It's been proved outright, or from assumptions that haven't been proved with its help.
fn Sketch.is_proved(self, id: Size) -> Bool {
  established = following(@accepted, @assumed)
  helpful = @accepted.filter(each => {
    each.premises.all(used => established.has(used) and used != each.conclusion)
  })

  others = @assumed.filter(other => other != id and not used_beneath(helpful, other).has(id))
  following(@accepted, others).has(id)
}

fn but(list: [Size], left_out: Size) -> List<Size> { list.filter(each => each != left_out) }

fn expect_list(entries: [Entry], allowed: [Size], blocks: fn(Size) -> Int) {
  for at, entry in entries {
    expect allowed.has(entry.index) and entry.blocks == blocks(entry.index)
    if at > 0 {
      expect (-entries[at - 1].blocks, entries[at - 1].index) < (-entry.blocks, entry.index)
    }
  }
}

// Checks all that README.md asks of a plan.
pub fn Sketch.expect_allows(self, targets: [Size], plan: Plan) {
  gaps = @plain_gaps() + @circular_gaps()
  all_waiting = List.filled_by(@waiting.size, at => Size(at))
  expect_list(plan.prove, gaps, id => @missed(targets, but(gaps, id) + @assumed, all_waiting))
  expect_list(
    plan.review,
    all_waiting,
    at => @missed(targets, gaps + @assumed, but(all_waiting, at)),
  )
  expect_list(plan.assumes, @assumed, id => @missed(targets, gaps + but(@assumed, id), all_waiting))

  proved = plan.prove.map(entry => entry.index)
  reviewed = plan.review.map(entry => entry.index)
  assumed = plan.assumes.map(entry => entry.index)
  expect @missed(targets, proved + assumed, reviewed) == 0
  for id in proved {
    expect @missed(targets, but(proved, id) + @assumed, all_waiting) > 0
  }

  if gaps.any(id => @missed(targets, @assumed + [id], all_waiting) == 0) { expect proved.size <= 1 }
  for at in reviewed {
    expect @missed(targets, proved + @assumed, but(reviewed, at)) > 0
  }

  for id in assumed {
    expect @missed(targets, proved + but(assumed, id), reviewed) > 0 and not @is_proved(id)
  }
}
