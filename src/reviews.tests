import keys
import tasks
import server/db
import server/scenarios
import server/test_db
import ./helpers { new_team, with_server }

with scenarios
with Keys, keys.KeyChecks = helpers.server_keys()

test "a reviewer or a lead accepts a proof, but never their own" {
  with_server(() => {
    team = new_team()
    a = team.add_claim("a")
    id = team.lead.post("{team.path}/proofs", team.proof_body(a, [])).int_at("id")
    expect team.review(team.researcher, id, "accepted", team.version(id)).status() == 403
    expect team.review(team.lead, id, "accepted", team.version(id)).text_at("code") == "own_proof"
    expect team.proof_status(id) == "proposed"
    team.accept(id)
    expect team.proof_status(id) == "accepted"

    other = team.propose(a, [])
    expect team.review(team.lead, other, "accepted", team.version(other)).status() == 201
  })
}

test "the database refuses an acceptance that has no review" {
  with_server(() => {
    team = new_team()
    id = team.propose(team.add_claim("a"), [])
    with db.Pool = db.new_pool(), db.Db = test_db.of_scene() {
      expect db.execute("update proof set decision = 'accepted'") fails _
      expect db.execute("update proof set decision = 'proposed'") == 1
    }

    expect team.proof_status(id) == "proposed"
  })
}

test "the latest review decides, and has to have seen the one before" {
  with_server(() => {
    team = new_team()
    id = team.propose(team.add_claim("a"), [])
    version = team.version(id)
    team.accept(id)
    expect team.review(team.lead, id, "rejected", version).text_at("code") == "changed"
    expect team.review(team.lead, id, "rejected", team.version(id)).status() == 201
    expect team.proof_status(id) == "rejected"

    history = team.get("/proofs/{id}/reviews")
    expect history.text_at("items.0.reviewer") == "team-reviewer"
    expect history.text_at("items.1.verdict") == "rejected"

    expect team.researcher.delete("{team.path}/proofs/{id}").status() == 204
    expect team.review(team.lead, id, "accepted", team.version(id)).text_at("code") == "withdrawn"
  })
}

test "a suspended proof comes back by a new review, and not by the old wording" {
  with_server(() => {
    team = new_team()
    (a, b) = (team.add_claim("a"), team.add_claim("b"))
    id = team.propose(a, [b])
    team.accept(id)
    for (reworded, statement) in [(a, "a holds"), (b, "b holds")] {
      team.reword(reworded)
      expect team.reword_from(reworded, 2, statement).status() == 200
      expect team.proof_status(id) == "suspended"
      team.accept(id)
      expect team.proof_status(id) == "accepted"
    }
  })
}

test "an acceptance that races a rewording never counts for the new wording" {
  set_time_limit(120s)
  with_server(() => {
    team = new_team()
    (a, b) = (team.add_claim("a"), team.add_claim("b"))
    id = team.propose(a, [b])
    version = team.version(id)
    statuses = simulate(only: [], () => tasks.map_index(2, i => {
      if i == 0 { return team.reword_from(b, 1, "something else").status() }
      team.review(team.reviewer, id, "accepted", version).status()
    }))

    expect statuses == [200, 201] or statuses == [200, 409]
    expect team.proof_status(id) == "suspended"
  })
}
