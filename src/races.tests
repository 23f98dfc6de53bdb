// Most tests race two writes, of which the later has to see the earlier. A simulation of the whole
// server only has time for about ten orders. But in a scene each trip to the database takes a few
// milliseconds, so these slide one write past the other, a millisecond at a time.
import keys
import tasks
import server/scenarios { Reply, wait }
import ./helpers { Team, new_team, with_server }

with scenarios
with Keys, keys.KeyChecks = helpers.server_keys()

const max_head_start = 50

// If the head start is negative, it's the second call's.
fn race_for_replies(
  head_start: Duration,
  first: concurrent fn() -> Reply,
  second: concurrent fn() -> Reply,
) -> List<Reply> {
  tasks.map_index(2, i => {
    wait(max(if i == 0 { 0s - head_start } else { head_start }, 0s))
    if i == 0 { first() } else { second() }
  })
}

// Returns the two statuses.
fn race(
  head_start: Duration,
  first: concurrent fn() -> Reply,
  second: concurrent fn() -> Reply,
) -> (Int, Int) {
  replies = race_for_replies(head_start, first, second)
  (replies[0].status(), replies[1].status())
}

// Runs a round for each head start. Between them, they have to end in both of the two ways.
fn expect_endings(one: (Int, Int), other: (Int, Int), round: fn(Team, Duration) -> (Int, Int)) {
  with_server(() => {
    team = new_team()
    var endings = Set<(Int, Int)>()
    for ms in -max_head_start..=max_head_start { endings.add(round(team, 1ms * ms)) }
    expect endings == Set.of([one, other])
  })
}

test "a verdict never lands on a wording that came in meanwhile" {
  set_time_limit(5m)
  is_of_conclusion = each(true, false)
  expect_endings((201, 200), (409, 200), (team, head_start) => {
    (a, b) = (team.add_claim("a"), team.add_claim("b"))
    reworded = if is_of_conclusion { a } else { b }
    id = team.propose(a, [b])
    version = team.version(id)
    statuses = race(
      head_start,
      () => team.review(team.reviewer, id, "accepted", version),
      () => team.send_statement(team.researcher, reworded, 1, "something else"),
    )

    expect team.proof_status(id) == "suspended"
    statuses
  })
}

// The reviewer sends the version that their own rewording will give the proof.
test "a reviewer can't slip an acceptance in with their own rewording" {
  set_time_limit(5m)
  expect_endings((403, 200), (409, 200), (team, head_start) => {
    a = team.add_claim("a")
    id = team.propose(a, [])
    version = team.version(id) + 1
    statuses = race(
      head_start,
      () => team.review(team.reviewer, id, "accepted", version),
      () => team.send_statement(team.reviewer, a, 1, "0 = 1"),
    )

    expect team.proof_status(id) == "suspended"
    statuses
  })
}

test "an acceptance never undoes a withdrawal" {
  set_time_limit(5m)
  expect_endings((201, 204), (409, 204), (team, head_start) => {
    id = team.propose(team.add_claim("a"), [])
    version = team.version(id)
    statuses = race(
      head_start,
      () => team.review(team.reviewer, id, "accepted", version),
      () => team.withdraw(team.researcher, id),
    )

    expect team.proof_status(id) == "withdrawn"
    statuses
  })
}

test "of two verdicts on one version, one is refused" {
  set_time_limit(5m)
  expect_endings((201, 409), (409, 201), (team, head_start) => {
    id = team.propose(team.add_claim("a"), [])
    version = team.version(id)
    statuses = race(
      head_start,
      () => team.review(team.reviewer, id, "accepted", version),
      () => team.review(team.lead, id, "rejected", version),
    )

    expect team.proof_status(id) == if statuses.0 == 201 { "accepted" } else { "rejected" }
    statuses
  })
}

test "a reviewer who's being demoted either accepts in time, or is refused" {
  set_time_limit(5m)
  expect_endings((201, 204), (403, 204), (team, head_start) => {
    expect team.set_role(team.lead, "team-reviewer", "reviewer").status() == 204
    id = team.propose(team.add_claim("a"), [])
    version = team.version(id)
    statuses = race(
      head_start,
      () => team.review(team.reviewer, id, "accepted", version),
      () => team.set_role(team.lead, "team-reviewer", "researcher"),
    )

    expect team.proof_status(id) == if statuses.0 == 201 { "accepted" } else { "proposed" }
    statuses
  })
}

test "a reviewer who's leaving either accepts in time, or is refused" {
  set_time_limit(5m)
  expect_endings((201, 204), (404, 204), (team, head_start) => {
    expect team.set_role(team.lead, "team-reviewer", "reviewer").status() == 204
    id = team.propose(team.add_claim("a"), [])
    version = team.version(id)
    statuses = race(
      head_start,
      () => team.review(team.reviewer, id, "accepted", version),
      () => team.leave(team.reviewer),
    )

    expect team.proof_status(id) == if statuses.0 == 201 { "accepted" } else { "proposed" }
    statuses
  })
}

test "a proof is handed to someone who's leaving either in time, or not at all" {
  set_time_limit(5m)
  expect_endings((204, 204), (400, 204), (team, head_start) => {
    expect team.set_role(team.lead, "team-reviewer", "reviewer").status() == 204
    id = team.propose(team.add_claim("a"), [])
    statuses = race(
      head_start,
      () => team.hand_over(team.researcher, id, "team-reviewer"),
      () => team.leave(team.reviewer),
    )

    expect team.author(id) == if statuses.0 == 204 { "team-reviewer" } else { "team-researcher" }
    statuses
  })
}

test "an author hands a proof to one of two members, and not to both" {
  set_time_limit(5m)
  expect_endings((204, 403), (403, 204), (team, head_start) => {
    id = team.propose(team.add_claim("a"), [])
    statuses = race(
      head_start,
      () => team.hand_over(team.researcher, id, "team-reviewer"),
      () => team.hand_over(team.researcher, id, "team-lead"),
    )

    expect team.author(id) == if statuses.0 == 204 { "team-reviewer" } else { "team-lead" }
    statuses
  })
}

test "a proof is either handed over or withdrawn by its former author, and not both" {
  set_time_limit(5m)
  expect_endings((204, 403), (409, 204), (team, head_start) => {
    id = team.propose(team.add_claim("a"), [])
    statuses = race(
      head_start,
      () => team.hand_over(team.lead, id, "team-reviewer"),
      () => team.withdraw(team.researcher, id),
    )

    expect team.author(id) == if statuses.0 == 204 { "team-reviewer" } else { "team-researcher" }
    expect team.proof_status(id) == if statuses.0 == 204 { "proposed" } else { "withdrawn" }
    statuses
  })
}

test "a reviewer who's being handed a proof either accepts it in time, or is refused" {
  set_time_limit(5m)
  expect_endings((201, 204), (403, 204), (team, head_start) => {
    id = team.propose(team.add_claim("a"), [])
    version = team.version(id)
    statuses = race(
      head_start,
      () => team.review(team.reviewer, id, "accepted", version),
      () => team.hand_over(team.researcher, id, "team-reviewer"),
    )

    expect team.proof_status(id) == if statuses.0 == 201 { "accepted" } else { "proposed" }
    statuses
  })
}

test "an assumption never lands on a wording that came in meanwhile" {
  set_time_limit(5m)
  expect_endings((204, 200), (409, 200), (team, head_start) => {
    id = team.add_claim("a")
    statuses = race(
      head_start,
      () => team.lead.put("{team.path}/assumptions/{id}", `{"revision":1}`),
      () => team.send_statement(team.researcher, id, 1, "something else"),
    )

    expect not team.is_established(id)
    statuses
  })
}

// A rejection records the present wordings. So the proof's row from before it, with its uses from
// after, would be a proof that counts, and the plan would be to prove its lemma alone.
test "a plan is of one moment, though a suspended proof is rejected while it's read" {
  set_time_limit(5m)
  with_server(() => {
    team = new_team()
    (goal, lemma) = (team.add_claim("goal"), team.add_claim("lemma"))
    path = "/claims/{goal}/plan"
    var saw_rejection = Set<Bool>()
    for ms in -max_head_start..=max_head_start {
      id = team.add_accepted(goal, [lemma])
      team.reword(team.researcher, lemma)
      (before, version) = (team.get(path).body, team.version(id))
      replies = race_for_replies(
        1ms * ms,
        () => team.get(path),
        () => team.review(team.reviewer, id, "rejected", version),
      )

      after = team.get(path).body
      expect before != after and (replies[0].body == before or replies[0].body == after)
      saw_rejection.add(replies[0].body == after)
    }

    expect saw_rejection.size == 2
  })
}
