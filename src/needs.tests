import random
import ./sketch { Sketch, following, rule }

test "of two ways to a target only one is kept, and one lemma may do the work of two" {
  theory = Theory.new(4, [rule(0, [1, 2]), rule(0, [3])], [])
  expect none_spare(theory, [0], [], [1, 2, 3]) == some([1, 2])
  expect none_spare(theory, [0], [3], [1, 2]) == some([])
  expect none_spare(theory, [0], [], [1]) is none
  expect one_enough(theory, [0], [], [1, 2, 3]) == 3
  expect one_enough(theory, [0], [], [1, 2]) is none
}

test "a lemma blocks the targets that have no other way" {
  theory = Theory.new(5, [rule(0, [2, 3]), rule(1, [2, 3]), rule(1, [2, 4])], [])
  expect weighed(theory, [0, 1], [2, 3, 4], [2, 3, 4]).map(need => need.blocks) == [2, 1, 0]
}

test "what's kept is enough, nothing in it is spare, and what each blocks is exact" {
  var rng = random.new(2)
  for _ in 0..3000 {
    project = Sketch.random(edit rng)
    (theory, given) = (project.today(), project.assumed)
    targets = project.claims().filter(_ => rng.below(3) == 0)
    offered = project.claims().filter(lemma => not given.has(lemma) and rng.below(4) > 0)

    expect one_enough(theory, targets, given, offered)
      == offered.first_where(lemma => missed(project, targets, given + [lemma]) == 0)
    for need in weighed(theory, targets, given + offered, offered) {
      expect need.blocks == missed(project, targets, given + offered.filter(it => it != need.lemma))
    }

    kept = none_spare(theory, targets, given, offered) else {
      expect missed(project, targets, given + offered) > 0
      continue
    }

    expect missed(project, targets, given + kept) == 0
    for at, lemma in kept {
      expect offered.has(lemma)
      expect missed(project, targets, given + kept[..at] + kept[at + 1..]) > 0
    }
  }
}

fn missed(project: Sketch, targets: [Size], granted: [Size]) -> Int {
  known = following(project.accepted, granted)
  targets.count(target => not known.has(target))
}
