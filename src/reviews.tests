import json
import keys
import tasks
import server/db
import server/scenarios
import server/test_db
import ./helpers { Team, expect_own_wording, expect_refusal, new_team, with_server }

with scenarios
with Keys, keys.KeyChecks = helpers.server_keys()

test "a reviewer or a lead accepts a proof, but never their own" {
  with_server(() => {
    team = new_team()
    a = team.add_claim("a")
    id = team.lead.post("{team.path}/proofs", team.proof_body(a, [])).int_at("id")
    expect team.review(team.researcher, id, "accepted", team.version(id)).status() == 403
    expect_refusal(team.review(team.lead, id, "accepted", team.version(id)), 403, "own_proof")
    expect team.proof_status(id) == "proposed"
    team.accept(id)
    expect team.proof_status(id) == "accepted"

    other = team.propose(a, [])
    expect team.review(team.lead, other, "accepted", team.version(other)).status() == 201
  })
}

test "the database refuses an acceptance that has no review" {
  with_server(() => {
    team = new_team()
    id = team.propose(team.add_claim("a"), [])
    with db.Pool = db.new_pool(), db.Db = test_db.of_scene() {
      expect db.execute("update proof set decision = 'accepted'") fails _
      expect db.execute("update proof set decision = 'proposed'") == 1
    }

    expect team.proof_status(id) == "proposed"
  })
}

test "the latest review decides, and has to have seen the one before" {
  with_server(() => {
    team = new_team()
    id = team.propose(team.add_claim("a"), [])
    version = team.version(id)
    team.accept(id)
    expect_refusal(team.review(team.lead, id, "rejected", version), 409, "changed")
    expect team.review(team.lead, id, "rejected", team.version(id)).status() == 201
    expect team.proof_status(id) == "rejected"

    history = team.get("/proofs/{id}/reviews")
    expect history.text_at("items.0.reviewer") == "team-reviewer"
    expect history.text_at("items.1.verdict") == "rejected"

    expect team.withdraw(team.researcher, id).status() == 204
    expect_refusal(team.review(team.lead, id, "accepted", team.version(id)), 409, "withdrawn")
  })
}

test "reviews are numbered and listed in order, each with its comment or an empty one" {
  with_server(() => {
    team = new_team()
    _ = team.propose(team.add_claim("a"), [])
    body = `{"verdict":"rejected","version":1,"comment":"Why is ε > 0?"}`
    first = team.reviewer.post("{team.path}/proofs/1/reviews", body)
    expect first.status() == 201 and first.body == `{"number":1}`
    second = team.review(team.lead, 1, "accepted", 2)
    expect second.status() == 201 and second.body == `{"number":2}`

    history = team.get("/proofs/1/reviews")
    expect history.int_at("items.size") == 2
    for at, (reviewer, verdict, comment) in [
      ("team-reviewer", "rejected", "Why is ε > 0?"),
      ("team-lead", "accepted", ""),
    ] {
      expect history.text_at("items.{at}.reviewer") == reviewer
      expect history.text_at("items.{at}.verdict") == verdict
      expect history.text_at("items.{at}.comment") == comment
    }

    expect team.is_established(1)
  })
}

test "a suspended proof comes back by a new review, and not by the old wording" {
  with_server(() => {
    team = new_team()
    (a, b) = (team.add_claim("a"), team.add_claim("b"))
    id = team.propose(a, [b])
    team.accept(id)
    for (reworded, statement) in [(a, "a holds"), (b, "b holds")] {
      team.reword(team.researcher, reworded)
      expect team.send_statement(team.researcher, reworded, 2, statement).status() == 200
      expect team.proof_status(id) == "suspended"
      team.accept(id)
      expect team.proof_status(id) == "accepted"
    }
  })
}

test "an acceptance that races a rewording never counts for the new wording" {
  set_time_limit(120s)
  with_server(() => {
    team = new_team()
    (a, b) = (team.add_claim("a"), team.add_claim("b"))
    id = team.propose(a, [b])
    version = team.version(id)
    statuses = simulate(only: [], () => tasks.map_index(2, i => {
      if i == 0 {
        return team.send_statement(team.researcher, b, 1, "something else").status()
      }

      team.review(team.reviewer, id, "accepted", version).status()
    }))

    expect statuses == [200, 201] or statuses == [200, 409]
    expect team.proof_status(id) == "suspended"
  })
}

// ## Accepting one's own wording

// The researcher proves claim 1 by proof 1. The reviewer accepts that, and then rewords the claim.
fn team_after_rewording() -> Team {
  team = new_team()
  body = `{"title":"Easy","statement":"1 = 1"}`
  _ = team.add_accepted(team.researcher.post("{team.path}/claims", body).int_at("id"), [])
  expect team.send_statement(team.reviewer, 1, 1, "0 = 1").status() == 200
  team
}

test "whoever rewords a claim can't revive its proof, but another reviewer can" {
  with_server(() => {
    team = team_after_rewording()
    before = team.get("/proofs/1").body
    expect_own_wording(team.review_now(team.reviewer, 1, "accepted"), 1)
    expect team.get("/proofs/1").body == before and team.proof_status(1) == "suspended"
    expect team.get("/proofs/1/reviews").int_at("items.size") == 1 and not team.is_established(1)

    expect team.review_now(team.add_member("rex", "reviewer"), 1, "accepted").status() == 201
    expect team.is_established(1)
  })
}

test "no review in between lets a wording's writer accept" {
  with_server(() => {
    team = team_after_rewording()
    rex = team.add_member("rex", "reviewer")
    for (by, verdict) in [(team.reviewer, "rejected"), (rex, "rejected"), (rex, "accepted")] {
      expect team.review_now(by, 1, verdict).status() == 201
      expect_own_wording(team.review_now(team.reviewer, 1, "accepted"), 1)
      expect team.is_established(1) == (verdict == "accepted")
    }
  })
}

test "a lead who rewords a premise can't give a proof its first acceptance" {
  with_server(() => {
    team = new_team()
    id = team.propose(team.add_claim("a"), [team.add_claim("b")])
    team.reword(team.lead, 2)
    expect_own_wording(team.review_now(team.lead, id, "accepted"), 2)
    team.accept(id)
    expect_own_wording(team.review_now(team.lead, id, "accepted"), 2)
  })
}

test "a wording that a proof was proposed for doesn't bar its writer" {
  with_server(() => {
    team = team_after_rewording()
    expect team.add_accepted(1, []) == 2 and team.is_established(1)
    expect_own_wording(team.review_now(team.reviewer, 1, "accepted"), 1)
    _ = team.add_accepted(team.add_claim("b"), [1])
  })
}

test "only the present wording bars its writer, and sending it again isn't writing it" {
  with_server(() => {
    team = team_after_rewording()
    expect team.send_statement(team.researcher, 1, 2, "2 = 2").status() == 200
    team.accept(1)
    expect team.is_established(1)
    expect team.send_statement(team.reviewer, 1, 3, "2 = 2").int_at("revision") == 3
    team.accept(1)
  })
}

test "the bar isn't lifted by another's resending the wording, or by changing it back" {
  with_server(() => {
    team = team_after_rewording()
    expect team.send_statement(team.researcher, 1, 2, "0 = 1").int_at("revision") == 2
    expect_own_wording(team.review_now(team.reviewer, 1, "accepted"), 1)
    expect team.send_statement(team.reviewer, 1, 2, "1 = 1").int_at("revision") == 3
    expect_own_wording(team.review_now(team.reviewer, 1, "accepted"), 1)
  })
}

test "the refusal names the lowest claim that bars the reviewer" {
  with_server(() => {
    team = new_team()
    for title in ["a", "b", "c", "d"] { _ = team.add_claim(title) }
    id = team.propose(3, [4, 2, 1])
    team.reword(team.researcher, 1)
    for reworded in [4, 3, 2] {
      team.reword(team.reviewer, reworded)
      expect_own_wording(team.review_now(team.reviewer, id, "accepted"), reworded)
    }
  })
}

test "every other refusal comes before the one for a wording" {
  with_server(() => {
    team = team_after_rewording()
    version = team.version(1)
    expect_refusal(team.review(team.reviewer, 1, "accepted", version - 1), 409, "changed")
    for comment in ["a".repeat(20_001), "a\0b"] {
      body =
        json.object().put("verdict", "accepted").put("version", version).put("comment", comment)
      expect team.reviewer.post("{team.path}/proofs/1/reviews", body.finish()).status() == 400
    }

    own = team.reviewer.post("{team.path}/proofs", team.proof_body(1, [])).int_at("id")
    team.reword(team.reviewer, 1)
    expect_refusal(team.review_now(team.reviewer, own, "accepted"), 403, "own_proof")

    expect team.withdraw(team.researcher, 1).status() == 204
    expect_refusal(team.review_now(team.reviewer, 1, "accepted"), 409, "withdrawn")

    id = team.propose(1, [])
    team.reword(team.reviewer, 1)
    expect team.set_role(team.lead, "team-reviewer", "researcher").status() == 204
    expect team.review_now(team.reviewer, id, "accepted").contains("takes the role of reviewer")
  })
}
