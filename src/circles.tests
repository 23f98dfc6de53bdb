// What proofs that lead back to their own conclusions do to trees, to what remains and to plans.
import keys
import server/scenarios
import ./helpers { Team, team_with_claims, with_server }

with scenarios
with Keys, keys.KeyChecks = helpers.server_keys()

// Claims 1 and 2 are assumptions, and 1 is proved from 2. Goal 3 is proved from these claims.
fn team_with_proved_assumption(goal_uses: [Int]) -> Team {
  team = team_with_claims(3)
  for id in [1, 2] { team.assume(id) }
  team.make_goal(3)
  _ = (team.add_accepted(1, [2]), team.add_accepted(3, goal_uses))
  team
}

test "a proof that uses its own conclusion doesn't add to what a goal assumes" {
  with_server(() => {
    team = team_with_proved_assumption([1, 2])
    tree = team.get("/claims/3/tree")
    expect tree.json_at("assumes") == "[2]" and tree.int_at("steps.size") == 3
    for at, (id, by) in [(2, "null"), (1, "1"), (3, "2")] {
      expect tree.int_at("steps.{at}.id") == id and tree.json_at("steps.{at}.proof") == by
    }

    reports = ["/claims/3/tree", "/goals", "/claims/3/remaining"]
    before = reports.map(path => team.get(path).body)
    _ = team.add_accepted(2, [1, 2])
    expect reports.map(path => team.get(path).body) == before
    expect team.plan("/plan") == "assumes 2 (1)"
  })
}

test "a proof that uses its own conclusion doesn't bring back an assumption that's been proved" {
  with_server(() => {
    team = team_with_proved_assumption([1])
    if each(false, true) { _ = team.add_accepted(2, [1, 2]) }
    expect team.get("/claims/3/tree").json_at("assumes") == "[2]"
    expect team.get("/goals").json_at("items.0.assumes") == "[2]"
    expect team.plan("/plan") == "assumes 2 (0)"
  })
}

test "an open claim's proof that uses its own conclusion is an attempt, and makes a circular gap" {
  with_server(() => {
    team = team_with_claims(2)
    team.make_goal(1)
    _ = team.add_accepted(1, [1, 2])
    expect not team.is_established(1)
    expect team.get("/claims/1/remaining").json_at("open.0.attempts")
      == `[{"proof":1,"missing":[1,2]}]`
    expect team.plan("/plan") == "prove 1 (1) circular"
  })
}

// Claim 2 is a circular gap. Once claim 1 is one too, `blocks` takes each as a way round the other.
test "a proof that uses its own conclusion can change a plan's blocks" {
  with_server(() => {
    team = team_with_claims(2)
    _ = (team.add_accepted(1, [2]), team.add_accepted(2, [2]))
    expect team.plan() == "prove 2 (1) circular"

    _ = team.add_accepted(1, [1])
    expect team.plan() is "prove 1 (0) circular" | "prove 2 (0) circular"
  })
}

fn Team.expect_goal_assumes(self, ids: Str) {
  expect @get("/claims/3/tree").json_at("assumes") == ids
  expect @get("/goals").json_at("items.0.assumes") == ids
}

// This is the example under "Circles" in README.md.
test "a longer circle adds to what a goal assumes, until either of its proofs stops counting" {
  with_server(() => {
    team = team_with_proved_assumption([1, 2])
    expect team.add_claim("c4") == 4
    team.expect_goal_assumes("[2]")

    _ = (team.add_accepted(4, [2]), team.add_accepted(2, [1, 4]))
    team.expect_goal_assumes("[1,2]")

    if each(true, false) {
      expect team.review_now(team.reviewer, 3, "rejected").status() == 201
    } else {
      expect team.withdraw(team.researcher, 4).status() == 204
    }

    team.expect_goal_assumes("[2]")
  })
}
