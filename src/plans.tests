// Plans for small projects that are set up by hand. model.tests checks plans for generated
// histories.
import keys
import server/scenarios { kill, start }
import server/test_db
import ./helpers { add_account, team_with_claims, with_server }

with scenarios
with Keys, keys.KeyChecks = helpers.server_keys()

const empty_plan: Str = `{"prove":[],"review":[],"assumes":[]}`

test "a plan finds the gaps that are several lemmas beneath the goals" {
  with_server(() => {
    team = team_with_claims(6)
    for id in [1, 2] { team.make_goal(id) }
    _ = (team.add_accepted(1, [3]), team.add_accepted(3, [4, 5]), team.add_accepted(2, [5, 6]))
    expect team.plan("/plan") == "prove 5 (2), 4 (1), 6 (1)"
    expect team.plan() == "prove 4 (1), 5 (1)"
    expect team.plan("/claims/6/plan") == "prove 6 (1)"
    for id in 4..=6 {
      expect team.get("/ranking").json_at("items.{id - 1}")
        == "\{\"id\":{id},\"title\":\"c{id}\",\"unlocks\":0\}"
    }

    for id in 4..=6 { _ = team.add_accepted(id, []) }
    expect team.is_established(1) and team.is_established(2)
    expect team.get("/plan").body == empty_plan
  })
}

test "a plan takes one of two competing proofs, and one gap if that's enough" {
  with_server(() => {
    team = team_with_claims(5)
    _ = (team.add_accepted(1, [3, 4, 2]), team.add_accepted(1, [5, 2]))
    expect team.plan() is "prove 2 (1), 5 (0)" | "prove 2 (1), 3 (0), 4 (0)"

    _ = team.add_accepted(2, [])
    expect team.plan() == "prove 5 (0)"
  })
}

test "a suspended proof is one to review, and a rejected one plays no part" {
  with_server(() => {
    team = team_with_claims(3)
    _ = (team.add_accepted(1, [2]), team.add_accepted(2, [3]), team.add_accepted(3, []))
    team.reword(team.researcher, 2)
    expect team.plan() == "review 1 (1), 2 (1)"
    for id in [1, 2] {
      expect team.get("/claims/1/plan").json_at("review.{id - 1}")
        == "\{\"proof\":{id},\"proves\":{id},\"title\":\"c{id}\",\"status\":\"suspended\",\"blocks\":1\}"
    }

    expect not team.is_established(1)

    expect team.review_now(team.reviewer, 2, "rejected").status() == 201
    expect team.plan() == "prove 2 (1); review 1 (1)"
  })
}

test "reviews come before a new proof, and a withdrawn proof plays no part" {
  with_server(() => {
    team = team_with_claims(3)
    _ = (team.add_accepted(1, [2]), team.propose(1, [3]), team.propose(3, []))
    expect team.plan() == "review 2 (0), 3 (0)"
    expect team.get("/claims/1/plan").json_at("review.0")
      == `{"proof":2,"proves":1,"title":"c1","status":"proposed","blocks":0}`
    expect team.get("/claims/1/plan").text_at("review.1.status") == "proposed"

    expect team.withdraw(team.lead, 3).status() == 204
    expect team.plan() is "prove 2 (0)" | "prove 3 (0); review 2 (0)"
  })
}

test "a circle is a gap until it has a way out" {
  with_server(() => {
    team = team_with_claims(4)
    _ = (team.add_accepted(1, [2]), team.add_accepted(2, [3]), team.add_accepted(3, [2]))
    expect team.plan() is "prove 2 (0) circular" | "prove 3 (0) circular"

    _ = team.add_accepted(3, [4])
    expect team.get("/claims/1/plan").body
      == `{"prove":[{"id":4,"title":"c4","circular":false,"blocks":1}],"review":[],"assumes":[]}`
  })
}

test "a plan has no spare assumption, and none that's been reworded" {
  with_server(() => {
    team = team_with_claims(3)
    for id in [2, 3] { team.assume(id) }
    _ = (team.add_accepted(1, [2, 3]), team.add_accepted(1, [3]))
    expect team.get("/claims/1/plan").body
      == `{"prove":[],"review":[],"assumes":[{"id":3,"title":"c3","blocks":1}]}`

    team.reword(team.researcher, 3)
    expect team.plan() is "prove 3 (1); review 2 (0)" | "prove 3 (1); review 1 (0); assumes 2 (0)"
  })
}

test "a plan leaves out an assumption that's been proved from another" {
  with_server(() => {
    team = team_with_claims(4)
    for id in [2, 3] { team.assume(id) }
    _ = (team.add_accepted(1, [2, 4]), team.add_accepted(2, [3]))
    expect team.plan() == "prove 4 (1); assumes 3 (0)"

    expect team.withdraw(team.lead, 2).status() == 204
    expect team.plan() == "prove 4 (1); assumes 2 (1)"
  })
}

test "a plan for no goals is empty, and only a member gets one, for a claim that exists" {
  with_server(() => {
    team = team_with_claims(1)
    expect team.get("/plan").body == empty_plan
    expect team.get("/claims/2/plan").status() == 404
    outsider = add_account("outsider")
    for path in ["/plan", "/claims/1/plan"] {
      expect outsider.get("{team.path}{path}").status() == 404
    }

    team.make_goal(1)
    _ = team.propose(1, [1])
    expect team.plan("/plan") == "prove 1 (1) circular"
  })
}

fn saved_rows() -> List<List<List<Text?>>> {
  [
    test_db.rows("select * from claim"),
    test_db.rows("select * from proof"),
    test_db.rows("select * from premise"),
    test_db.rows("select * from review"),
  ]
}

test "asking for a plan changes nothing, and every member gets the same one, even after a restart" {
  with_server(() => {
    team = team_with_claims(5)
    team.make_goal(1)
    team.assume(5)
    _ = (team.propose(1, [2, 5]), team.propose(1, [3, 5]), team.add_accepted(3, [4]))
    reports = ["/claims", "/proofs", "/goals", "/ranking", "/claims/1/tree", "/claims/2/unlocks"]
    (rows, shown) = (saved_rows(), reports.map(path => team.get(path).body))

    plan = team.get("/plan")
    expect ["prove", "review", "assumes"].all(list => plan.int_at("{list}.size") == 1)
    kill()
    start([])
    for member in [team.lead, team.reviewer, team.researcher] {
      expect member.get("{team.path}/plan").body == plan.body
    }

    expect saved_rows() == rows and reports.map(path => team.get(path).body) == shown
    expect not team.is_established(1) and team.get("/claims/2/unlocks").json_at("goals") == "[]"
  })
}
