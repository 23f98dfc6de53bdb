// Handing a proof over to another member.
import keys
import server/scenarios { Reply, TestClient }
import ./helpers { Team, add_account, expect_own_wording, expect_refusal, new_team, with_server }

with scenarios
with Keys, keys.KeyChecks = helpers.server_keys()

// Claim 1 is a goal, and the team's researcher has proposed proof 1, of that from claim 2. Roz is
// another researcher.
fn with_proof(scene: fn(Team, TestClient)) {
  with_server(() => {
    team = new_team()
    _ = team.propose(team.add_goal("goal"), [team.add_claim("lemma")])
    scene(team, team.add_member("roz", "researcher"))
  })
}

test "a lead hands a proof over, and it's the same proof under another name" {
  with_proof((team, _) => {
    before = team.get("/proofs/1").body
    expect team.hand_over(team.lead, 1, "roz").status() == 204
    expect team.get("/proofs/1").body
      == before.replace(`"author":"team-researcher"`, `"author":"roz"`)

    listed = team.get("/proofs")
    expect listed.text_at("items.0.author") == "roz" and team.author(1) == "roz"
    expect listed.text_at("items.0.status") == "proposed" and listed.int_at("items.0.version") == 2
    expect team.review(team.reviewer, 1, "accepted", 2).status() == 201
  })
}

test "an author's rights go with the proof, which can't be handed over once it's withdrawn" {
  with_proof((team, roz) => {
    expect team.hand_over(team.researcher, 1, "roz").status() == 204
    expect team.withdraw(team.researcher, 1).status() == 403
    expect team.hand_over(team.researcher, 1, "team-researcher").status() == 403
    expect team.withdraw(roz, 1).status() == 204
    expect_refusal(team.hand_over(team.lead, 1, "team-researcher"), 409, "withdrawn")
    expect team.author(1) == "roz"
  })
}

test "an accepted proof is handed over after its author has left, and can't go back to them" {
  with_proof((team, roz) => {
    team.accept(1)
    team.assume(2)
    (tree, reviews) = (team.get("/claims/1/tree"), team.get("/proofs/1/reviews"))
    expect tree.status() == 200 and reviews.int_at("items.size") == 1
    expect team.leave(team.researcher).status() == 204
    expect_refusal(team.hand_over(team.lead, 1, "team-researcher"), 400, "not_a_member")
    expect team.hand_over(team.lead, 1, "roz").status() == 204

    rest = Team { ..team, researcher: roz }
    expect rest.proof_status(1) == "accepted" and rest.version(1) == 3
    expect rest.get("/proofs/1/reviews").body == reviews.body
    expect rest.get("/claims/1/tree").body == tree.body
    expect_refusal(rest.hand_over(roz, 1, "team-researcher"), 400, "not_a_member")
  })
}

test "a suspended proof stays suspended, and stays in the plan" {
  with_proof((team, _) => {
    team.accept(1)
    team.reword(team.researcher, 2)
    expect team.hand_over(team.lead, 1, "roz").status() == 204
    expect team.proof_status(1) == "suspended" and team.version(1) == 4
    plan = team.get("/plan")
    expect plan.int_at("prove.size") == 1 and plan.int_at("prove.0.id") == 2
    expect plan.int_at("review.size") == 1 and plan.int_at("review.0.proof") == 1
    expect team.review(team.reviewer, 1, "accepted", 4).status() == 201
    expect team.proof_status(1) == "accepted"
  })
}

test "a rejected proof is handed over and back" {
  with_proof((team, roz) => {
    expect team.review(team.reviewer, 1, "rejected", 2).status() == 201
    expect team.hand_over(team.researcher, 1, "roz").status() == 204
    expect team.hand_over(roz, 1, "team-researcher").status() == 204
    expect team.proof_status(1) == "rejected" and team.version(1) == 3
    expect team.author(1) == "team-researcher"
    expect team.withdraw(roz, 1).status() == 403
    expect team.withdraw(team.researcher, 1).status() == 204
  })
}

test "only its author or a lead hands a proof over" {
  with_proof((team, roz) => {
    out = add_account("out")
    for by in [team.reviewer, roz] { expect team.hand_over(by, 1, "roz").status() == 403 }
    expect team.hand_over(roz, 1, "out").status() == 403
    expect team.hand_over(out, 1, "roz").status() == 404
    expect team.hand_over(team.lead, 2, "roz").status() == 404
    expect team.author(1) == "team-researcher"
  })
}

test "a proof only goes to a member, and handing it to its author changes nothing" {
  with_proof((team, _) => {
    _ = (add_account("out"), new_team("other"))
    before = team.get("/proofs/1").body
    refusal = team.hand_over(team.lead, 1, "out")
    expect_refusal(refusal, 400, "not_a_member")
    for name in ["nobody", "other-lead", "admin", "", "Roz", "roz ", "roz\0", "z".repeat(500_000)] {
      expect team.hand_over(team.lead, 1, name).body == refusal.body
    }

    expect team.lead.put("{team.path}/proofs/1/author", `{}`).status() == 400
    expect team.hand_over(team.lead, 1, "team-researcher").status() == 204
    expect team.get("/proofs/1").body == before
  })
}

test "the first refusal that applies to a handover is its answer" {
  with_proof((team, roz) => {
    expect team.withdraw(team.researcher, 1).status() == 204
    expect roz.put("{team.path}/proofs/2/author", `{"name":7}`).status() == 400
    expect team.hand_over(roz, 2, "nobody").status() == 404
    expect team.hand_over(roz, 1, "nobody").status() == 403
    for name in ["nobody", "team-researcher"] {
      expect_refusal(team.hand_over(team.researcher, 1, name), 409, "withdrawn")
    }
  })
}

test "a retry of a handover gets the first reply, and doesn't take the proof from its next author" {
  with_proof((team, roz) => {
    client = team.researcher.with_header("idempotency-key", "k")
    expect team.hand_over(client, 1, "roz").status() == 204
    expect team.hand_over(roz, 1, "team-lead").status() == 204
    expect team.hand_over(client, 1, "roz").status() == 204
    expect team.author(1) == "team-lead"
  })
}

fn Team.reports(self) -> List<Text> {
  var paths: List<Text> = ["/claims", "/goals", "/ranking", "/plan"]
  for id in 1..=4 {
    for report in ["tree", "remaining", "unlocks", "plan"] { paths.push("/claims/{id}/{report}") }
  }

  paths.map(path => @get(path).body)
}

// The model allows any right tree or plan. Here proofs tie, and the same one has to be chosen.
test "no handover changes a status, a tree, an unlock count or a plan" {
  with_proof((team, _) => {
    _ = (team.add_goal("tied goal"), team.add_claim("reworded"), team.propose(1, [2]))
    _ = (team.add_accepted(3, []), team.add_accepted(3, []), team.add_accepted(2, [4]))
    team.reword(team.researcher, 4)
    last = team.propose(4, [])
    expect team.review_now(team.reviewer, last, "rejected").status() == 201

    before = team.reports()
    for name in ["roz", "team-reviewer"] {
      for id in 1..=last {
        expect team.hand_over(team.lead, id, name).status() == 204
        expect team.reports() == before
      }
    }
  })
}

// ## Who may review it afterward

test "whoever proposed a proof can't accept it by giving it away, though they may reject it" {
  with_proof((team, roz) => {
    is_lead = each(true, false)
    (by, other) = if is_lead { (team.lead, team.reviewer) } else { (team.reviewer, team.lead) }
    id = by.post("{team.path}/proofs", team.proof_body(1, [])).int_at("id")
    for (giver, name) in [(by, "roz"), (roz, "team-researcher")] {
      expect team.hand_over(giver, id, name).status() == 204
      expect_refusal(team.review_now(by, id, "accepted"), 403, "own_proof")
      expect not team.is_established(1)
    }

    expect team.review_now(by, id, "rejected").status() == 201
    expect_refusal(team.review_now(by, id, "accepted"), 403, "own_proof")
    expect team.review_now(other, id, "accepted").status() == 201 and team.is_established(1)
  })
}

test "a reviewer can't review a proof that they've been handed, until they hand it on" {
  with_proof((team, _) => {
    expect team.hand_over(team.researcher, 1, "team-reviewer").status() == 204
    for verdict in ["accepted", "rejected"] {
      expect_refusal(team.review_now(team.reviewer, 1, verdict), 403, "own_proof")
    }

    expect team.hand_over(team.reviewer, 1, "roz").status() == 204
    team.accept(1)
  })
}

test "a proof stays accepted when it's handed to its reviewer, who can't then revive it" {
  with_proof((team, _) => {
    team.accept(1)
    team.assume(2)
    expect team.hand_over(team.lead, 1, "team-reviewer").status() == 204
    expect team.author(1) == "team-reviewer" and team.is_established(1)

    team.reword(team.researcher, 1)
    expect_refusal(team.review_now(team.reviewer, 1, "accepted"), 403, "own_proof")
    expect team.review_now(team.lead, 1, "accepted").status() == 201 and team.is_established(1)
  })
}

test "a handover doesn't let a wording's writer accept the proof" {
  with_proof((team, _) => {
    team.reword(team.lead, 2)
    expect team.hand_over(team.lead, 1, "roz").status() == 204
    expect_own_wording(team.review_now(team.lead, 1, "accepted"), 2)
  })
}

// ## Who proposed it

fn Team.expect_names(self, author: Str, proposer: Str) {
  for (path, at) in [("/proofs/1", ""), ("/proofs", "items.0.")] {
    shown = @lead.get("{@path}{path}")
    expect shown.text_at("{at}author") == author and shown.text_at("{at}proposer") == proposer
  }
}

test "a proof shows its proposer once it's handed to its reviewer, and after they've left" {
  with_server(() => {
    team = new_team()
    roz = team.add_member("roz", "researcher")
    _ = team.add_accepted(team.add_claim("a"), [])
    team.expect_names(author: "team-researcher", proposer: "team-researcher")

    expect team.hand_over(team.researcher, 1, "team-reviewer").status() == 204
    team.expect_names(author: "team-reviewer", proposer: "team-researcher")
    expect team.proof_status(1) == "accepted" and team.version(1) == 2

    expect team.leave(team.researcher).status() == 204
    expect team.hand_over(team.lead, 1, "roz").status() == 204
    expect team.withdraw(team.lead, 1).status() == 204
    team.expect_names(author: "roz", proposer: "team-researcher")
    expect roz.get("{team.path}/proofs/1").text_at("status") == "withdrawn"
  })
}

test "a proof shows the proposer who can't accept it, and someone who held it in between can" {
  with_server(() => {
    team = new_team()
    _ = team.add_member("roz", "researcher")
    body = team.proof_body(team.add_claim("a"), [])
    expect team.lead.post("{team.path}/proofs", body).status() == 201
    expect team.hand_over(team.lead, 1, "team-reviewer").status() == 204
    expect_refusal(team.review_now(team.reviewer, 1, "accepted"), 403, "own_proof")

    expect team.hand_over(team.reviewer, 1, "roz").status() == 204
    team.expect_names(author: "roz", proposer: "team-lead")
    expect_refusal(team.review_now(team.lead, 1, "accepted"), 403, "own_proof")
    team.accept(1)
    expect team.is_established(1)
  })
}
