// Small projects for the tests of plans, with a slow model that's written from the ticket's words
// and shares no code with the server. A claim is a number below `size`.
import random
import ./logic { Rule, Theory }

pub data Sketch {
  size: Size,
  accepted: List<Rule> = [],
  waiting: List<Rule> = [],
  assumed: List<Size> = [],
}

pub fn rule(conclusion: Size, take premises: List<Size>) -> Rule { Rule { conclusion, premises } }

pub fn Sketch.claims(self) -> List<Size> { List.filled_by(@size, each => Size(each)) }

pub fn Sketch.today(self) -> Theory { Theory.new(@size, @accepted, @assumed) }

// Most proofs use a claim or two, so that there are chains, cycles and competing proofs.
pub fn Sketch.random(edit rng: random.Rng) -> Sketch {
  var sketch = Sketch { size: 1 + rng.below(10) }
  for _ in 0..rng.below(2 * sketch.size + 1) {
    var uses = List<Size>()
    for _ in 0..[0, 1, 1, 1, 1, 2, 2, 2, 2, 3][rng.below(10)] {
      uses.push_unique(rng.below(sketch.size))
    }

    added = rule(rng.below(sketch.size), uses)
    if rng.below(3) == 0 { sketch.waiting.push(added) } else { sketch.accepted.push(added) }
  }

  for _ in 0..rng.below(sketch.size / 2 + 1) { sketch.assumed.push_unique(rng.below(sketch.size)) }
  sketch
}

// Tries every rule, again and again.
pub fn following(rules: [Rule], granted: [Size]) -> Set<Size> {
  var known = Set.of(granted)
  for _ in rules {
    for each in rules {
      if each.premises.all(used => known.has(used)) { known.add(each.conclusion) }
    }
  }

  known
}

// All that one or more of these rules lead to, from the claim.
pub fn used_beneath(rules: [Rule], top: Size) -> Set<Size> {
  var found = Set<Size>()
  for _ in rules {
    for each in rules {
      if each.conclusion == top or found.has(each.conclusion) { found.extend(each.premises) }
    }
  }

  found
}

pub fn Sketch.plain_gaps(self) -> List<Size> {
  established = following(@accepted, @assumed)
  @claims().filter(id => {
    not established.has(id) and not (@accepted + @waiting).any(each => each.conclusion == id)
  })
}

pub fn Sketch.circular_gaps(self) -> List<Size> {
  reached = following(@accepted + @waiting, @assumed + @plain_gaps())
  among_stuck = (@accepted + @waiting)
    .filter(each => not reached.has(each.conclusion))
    .map(each => rule(each.conclusion, each.premises.filter(used => not reached.has(used))))
  @claims().filter(id => used_beneath(among_stuck, id).has(id))
}
