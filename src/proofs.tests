import keys
import server/scenarios
import ./helpers { expect_refusal, new_team, with_server }

with scenarios
with Keys, keys.KeyChecks = helpers.server_keys()

test "a claim's competing proofs are listed, and so are those that use it" {
  with_server(() => {
    team = new_team()
    (a, b, c) = (team.add_claim("a"), team.add_claim("b"), team.add_claim("c"))
    (first, second, third) = (team.propose(a, [c, b]), team.propose(a, []), team.propose(b, [c]))

    of_a = team.get("/proofs?proves={a}")
    expect of_a.int_at("items.size") == 2 and of_a.int_at("items.1.id") == second
    expect of_a.int_at("items.0.uses.0.id") == b and of_a.int_at("items.1.uses.size") == 0
    using_c = team.get("/proofs?uses={c}")
    expect using_c.int_at("items.size") == 2 and using_c.int_at("items.1.id") == third
    expect team.get("/proofs/{first}").text_at("argument") == "team-researcher says so"
  })
}

test "a proof has to name claims that exist, once each, as they're now worded" {
  with_server(() => {
    team = new_team()
    (a, b) = (team.add_claim("a"), team.add_claim("b"))
    body = team.proof_body(a, [b])
    for (sent, code) in [
      (team.proof_body(a, [b, b]), "repeated_claim"),
      (body.replace(`"id":2`, `"id":3`), "unknown_claim"),
      (body.replace(`"id":1`, `"id":-9223372036854775808`), "unknown_claim"),
    ] {
      expect_refusal(team.researcher.post("{team.path}/proofs", sent), 400, code)
    }

    team.reword(team.researcher, b)
    expect_refusal(team.researcher.post("{team.path}/proofs", body), 409, "reworded")
    expect team.get("/proofs").int_at("items.size") == 0
  })
}

test "rewording a claim suspends the proofs that name it, and no others" {
  with_server(() => {
    team = new_team()
    (a, b, c) = (team.add_claim("a"), team.add_claim("b"), team.add_claim("c"))
    (using_b, of_b, other) = (team.propose(a, [b, c]), team.propose(b, []), team.propose(a, [c]))
    team.reword(team.researcher, b)
    expect team.proof_status(using_b) == "suspended" and team.proof_status(of_b) == "suspended"
    expect team.proof_status(other) == "proposed"
    expect team.get("/proofs/{using_b}").json_at("uses.0")
      == `{"id":2,"revision":1,"current_revision":2}`
  })
}

test "only its author or a lead withdraws a proof" {
  with_server(() => {
    team = new_team()
    a = team.add_claim("a")
    for by in [team.researcher, team.lead] {
      id = team.propose(a, [])
      expect team.withdraw(team.reviewer, id).status() == 403
      expect team.withdraw(by, id).status() == 204
      expect team.proof_status(id) == "withdrawn"
    }
  })
}

test "a retry doesn't propose twice, even if a reply is lost" {
  set_time_limit(120s)
  with_server(() => {
    team = new_team()
    body = team.proof_body(team.add_claim("a"), [team.add_claim("b")])
    client = team.researcher.with_header("idempotency-key", "k")
    _ = simulate(only: [:lost_reply], () => client.post("{team.path}/proofs", body))
    expect client.post("{team.path}/proofs", body).int_at("id") == 1
    listed = team.get("/proofs")
    expect listed.int_at("items.size") == 1 and listed.int_at("items.0.uses.size") == 1
  })
}
