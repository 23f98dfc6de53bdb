import keys
import server/scenarios
import ./helpers { Team, expect_refusal, item_ids, new_team, team_with_claims, with_server }

with scenarios
with Keys, keys.KeyChecks = helpers.server_keys()

test "a claim's competing proofs are listed, and so are those that use it" {
  with_server(() => {
    team = new_team()
    (a, b, c) = (team.add_claim("a"), team.add_claim("b"), team.add_claim("c"))
    (first, second, third) = (team.propose(a, [c, b]), team.propose(a, []), team.propose(b, [c]))

    of_a = team.get("/proofs?proves={a}")
    expect of_a.int_at("items.size") == 2 and of_a.int_at("items.1.id") == second
    expect of_a.int_at("items.0.uses.0.id") == b and of_a.int_at("items.1.uses.size") == 0
    using_c = team.get("/proofs?uses={c}")
    expect using_c.int_at("items.size") == 2 and using_c.int_at("items.1.id") == third
    expect team.get("/proofs/{first}").text_at("argument") == "team-researcher says so"
  })
}

test "a withdrawn proof is still listed among a claim's users, and a list leaves out arguments" {
  with_server(() => {
    team = team_with_claims(3)
    _ = (team.add_accepted(1, [2]), team.add_accepted(1, []), team.add_accepted(3, [2]))
    expect team.withdraw(team.researcher, 1).status() == 204

    first = team.get("/proofs?uses=2&limit=1")
    expect item_ids(first) == [1] and first.text_at("items.0.status") == "withdrawn"
    expect not first.body.contains("argument")
    expect team.get("/proofs/1").text_at("argument") == "team-researcher says so"

    second = team.get("/proofs?uses=2&limit=1&after={first.text_at("next")}")
    expect item_ids(second) == [3] and not second.body.contains(`"next":"`)
    for filter in ["uses", "proves"] { expect item_ids(team.get("/proofs?{filter}=99")) == [] }
  })
}

test "a proof has to name claims that exist, once each, as they're now worded" {
  with_server(() => {
    team = new_team()
    (a, b) = (team.add_claim("a"), team.add_claim("b"))
    body = team.proof_body(a, [b])
    for (sent, code) in [
      (team.proof_body(a, [b, b]), "repeated_claim"),
      (body.replace(`"id":2`, `"id":3`), "unknown_claim"),
      (body.replace(`"id":1`, `"id":-9223372036854775808`), "unknown_claim"),
    ] {
      expect_refusal(team.researcher.post("{team.path}/proofs", sent), 400, code)
    }

    team.reword(team.researcher, b)
    expect_refusal(team.researcher.post("{team.path}/proofs", body), 409, "reworded")
    expect team.get("/proofs").int_at("items.size") == 0
  })
}

test "rewording a claim suspends the proofs that name it, and no others" {
  with_server(() => {
    team = new_team()
    (a, b, c) = (team.add_claim("a"), team.add_claim("b"), team.add_claim("c"))
    (using_b, of_b, other) = (team.propose(a, [b, c]), team.propose(b, []), team.propose(a, [c]))
    team.reword(team.researcher, b)
    expect team.proof_status(using_b) == "suspended" and team.proof_status(of_b) == "suspended"
    expect team.proof_status(other) == "proposed"
    expect team.get("/proofs/{using_b}").json_at("uses.0")
      == `{"id":2,"revision":1,"current_revision":2}`
  })
}

// The revisions are those of the proof's one use.
fn Team.expect_proof(self, status: Str, version: Int, revision: Int, current_revision: Int) {
  shown = @get("/proofs/1")
  expect shown.text_at("status") == status and shown.int_at("version") == version
  expect shown.int_at("uses.0.revision") == revision
  expect shown.int_at("uses.0.current_revision") == current_revision
}

test "a rejection records the wordings that it was for, and outlasts another rewording" {
  with_server(() => {
    team = team_with_claims(2)
    _ = team.add_accepted(1, [2])
    team.reword(team.researcher, 2)
    team.expect_proof("suspended", version: 4, revision: 1, current_revision: 2)
    expect team.review_now(team.reviewer, 1, "rejected").status() == 201
    team.expect_proof("rejected", version: 5, revision: 2, current_revision: 2)
    team.reword(team.researcher, 2)
    team.expect_proof("rejected", version: 6, revision: 2, current_revision: 3)
  })
}

test "only its author or a lead withdraws a proof" {
  with_server(() => {
    team = new_team()
    a = team.add_claim("a")
    for by in [team.researcher, team.lead] {
      id = team.propose(a, [])
      expect team.withdraw(team.reviewer, id).status() == 403
      expect team.withdraw(by, id).status() == 204
      expect team.proof_status(id) == "withdrawn"
    }
  })
}

test "a retry doesn't propose twice, even if a reply is lost" {
  set_time_limit(120s)
  with_server(() => {
    team = new_team()
    body = team.proof_body(team.add_claim("a"), [team.add_claim("b")])
    client = team.researcher.with_header("idempotency-key", "k")
    _ = simulate(only: [:lost_reply], () => client.post("{team.path}/proofs", body))
    expect client.post("{team.path}/proofs", body).int_at("id") == 1
    listed = team.get("/proofs")
    expect listed.int_at("items.size") == 1 and listed.int_at("items.0.uses.size") == 1
  })
}
