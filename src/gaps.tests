import random
import ./sketch { Sketch, following, rule }

fn of_kind(kind: Gap, project: Sketch) -> List<Size> {
  found = find(project.today(), project.waiting)
  project.claims().filter(lemma => found[lemma] == kind)
}

test "a lemma with a waiting rule is no gap, and nor is an assumption" {
  project = Sketch { size: 4, accepted: [rule(0, [1])], waiting: [rule(1, [2])], assumed: [3] }
  expect of_kind(:unproved, project) == [2] and of_kind(:circular, project).is_empty()
}

test "a lemma that only rests on a circle is no gap, even between two circles" {
  accepted = [rule(0, [1]), rule(1, [1, 2]), rule(2, [3]), rule(3, [4])]
  expect of_kind(:circular, Sketch { size: 5, accepted, waiting: [rule(4, [3])] }) == [1, 3, 4]
}

test "a circle has no gap if it has a way out, or passes through a lemma that isn't stuck" {
  accepted = [rule(0, [1]), rule(1, [0]), rule(1, [2])]
  expect of_kind(:circular, Sketch { size: 3, accepted }).is_empty()

  stuck_on_another = [rule(0, [1, 2]), rule(1, [0]), rule(2, [2])]
  expect of_kind(:circular, Sketch { size: 3, accepted: stuck_on_another, assumed: [1] }) == [2]
}

test "the gaps are the slow model's, and everything follows from them" {
  var rng = random.new(1)
  for _ in 0..3000 {
    project = Sketch.random(edit rng)
    (unproved, circular) = (of_kind(:unproved, project), of_kind(:circular, project))
    expect unproved == project.plain_gaps() and circular == project.circular_gaps()
    expect following(project.accepted + project.waiting, project.assumed + unproved + circular).size
      == project.size
  }
}
