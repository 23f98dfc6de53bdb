import random
import ./gaps
import ./sketch { Sketch, rule }

fn checked_plan(project: Sketch, targets: [Size]) -> Plan {
  today = project.today()
  all_gaps = gaps.lemmas(gaps.find(today, project.waiting))
  found = Aim { today, waiting: project.waiting, gaps: all_gaps, targets }.plan(today.closure())
  project.expect_allows(targets, found)
  found
}

test "one gap is chosen over several, whichever comes first" {
  (alone, a, b) = each((1, 2, 3), (2, 1, 3), (3, 1, 2))
  project = Sketch { size: 4, accepted: [rule(0, [a, b]), rule(0, [alone])] }
  expect checked_plan(project, [0]).prove == [Entry { index: alone, blocks: 0 }]
}

test "an assumption saves a review, and a review saves a new proof" {
  project = Sketch { size: 3, accepted: [rule(0, [1]), rule(0, [2])], waiting: [rule(1, [])] }
  expect checked_plan(project, [0])
    == Plan { prove: [], review: [Entry { index: 0, blocks: 0 }], assumes: [] }
  expect checked_plan(Sketch { ..project, assumed: [2] }, [0])
    == Plan { prove: [], review: [], assumes: [Entry { index: 2, blocks: 0 }] }
}

test "a plan has one of two assumptions that prove each other, and none once they're proved" {
  accepted: List<Rule> = [rule(0, [1, 2]), rule(1, [2]), rule(2, [1])]
  project = Sketch { size: 3, accepted, assumed: [1, 2] }
  expect checked_plan(project, [0]).assumes.size == 1
  expect checked_plan(Sketch { ..project, accepted: accepted + [rule(1, [])] }, [0]).assumes == []
}

test "every plan is one that the slow model allows" {
  set_time_limit(120s)
  var rng = random.new(3)
  for _ in 0..4000 {
    project = Sketch.random(edit rng)
    _ = checked_plan(project, project.claims().filter(_ => rng.below(2) == 0))
    _ = checked_plan(project, [rng.below(project.size)])
  }
}

test "a proof that uses its own conclusion doesn't change what established claims' plans assume" {
  set_time_limit(120s)
  var rng = random.new(4)
  for _ in 0..4000 {
    project = Sketch.random(edit rng)
    others = project.accepted.filter(each => not each.premises.has(each.conclusion))
    targets = sketch.following(others, project.assumed).keys().filter(_ => rng.below(2) == 0)
    without = Sketch { ..project, accepted: others }
    (found, expected) = (checked_plan(project, targets), checked_plan(without, targets))
    expect Set.of(found.assumes.map(each => each.index))
      == Set.of(expected.assumes.map(each => each.index))

    // It can make circular gaps, which `blocks` takes as given.
    if Set.of(project.plain_gaps() + project.circular_gaps())
        == Set.of(without.plain_gaps() + without.circular_gaps()) {
      expect found == expected
    }
  }
}
