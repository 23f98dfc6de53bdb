import keys
import tasks
import server/scenarios
import ./helpers { add_account, admin, expect_own_wording, expect_refusal, new_team, with_server }

with scenarios
with Keys, keys.KeyChecks = helpers.server_keys()

test "a project is seen by its members, until they're removed" {
  with_server(() => {
    (team, outsider) = (new_team(), add_account("outsider"))
    expect team.researcher.get("/projects").text_at("items.0.title") == "team"
    expect team.researcher.get("{team.path}/members").json_at("items.0")
      == `{"name":"team-lead","role":"lead"}`
    expect outsider.get("/projects").int_at("items.size") == 0
    expect outsider.get("{team.path}/members").status() == 404

    expect team.remove_member(team.lead, "team-researcher").status() == 204
    expect team.researcher.get("{team.path}/members").status() == 404
  })
}

test "only a lead chooses members, from among the accounts" {
  with_server(() => {
    team = new_team()
    expect team.set_role(team.reviewer, "team-reviewer", "lead").status() == 403
    expect team.remove_member(team.reviewer, "team-researcher").status() == 403
    expect team.set_role(team.lead, "nobody", "reviewer").status() == 404
  })
}

test "a project keeps a lead, even if two step down at once" {
  with_server(() => {
    team = new_team()
    expect team.leave(team.lead).status() == 409
    expect team.set_role(team.lead, "team-reviewer", "lead").status() == 204

    leads = [(team.lead, "team-lead"), (team.reviewer, "team-reviewer")]
    statuses = tasks.map_index(2, i => team.set_role(leads[i].0, leads[i].1, "reviewer").status())
    expect statuses.sorted() == [204, 409]
  })
}

test "what a member proposed or accepted outlasts them" {
  with_server(() => {
    team = new_team()
    claim_id = team.add_claim("a")
    proof_id = team.add_accepted(claim_id, [])
    for name in ["team-researcher", "team-reviewer"] {
      expect team.remove_member(team.lead, name).status() == 204
    }

    expect team.lead.get("{team.path}/claims/{claim_id}").text_at("status") == "established"
    expect team.withdraw(team.lead, proof_id).status() == 204
  })
}

test "a member may leave, and what they did still counts" {
  with_server(() => {
    team = new_team()
    claim_id = team.add_claim("a")
    _ = team.add_accepted(claim_id, [])
    expect team.remove_member(team.researcher, "team-reviewer").status() == 403
    for leaver in [team.reviewer, team.researcher] {
      expect team.leave(leaver).status() == 204
      expect team.leave(leaver).status() == 404
      expect leaver.get("{team.path}/claims").status() == 404
      expect leaver.get("/projects").int_at("items.size") == 0
      expect team.lead.get("{team.path}/claims/{claim_id}").text_at("status") == "established"
    }
  })
}

test "a retry of leaving, under its key, is told that it's been done" {
  with_server(() => {
    team = new_team()
    leaver = team.researcher.with_header("idempotency-key", "k")
    expect team.leave(leaver).status() == 204
    expect_refusal(team.leave(leaver), 409, "already_done")
  })
}

test "the last lead can't leave, nobody sets their own role, and an outsider has none to leave" {
  with_server(() => {
    team = new_team()
    before = team.get("/members").body
    expect team.leave(team.lead).status() == 409
    for role in ["lead", "researcher"] {
      expect team.set_role(team.researcher, "team-researcher", role).status() == 403
    }

    expect team.leave(add_account("out")).status() == 404
    expect team.remove_member(team.researcher, "out").status() == 403
    expect team.get("/members").body == before
  })
}

test "of two leads who leave at once, one stays" {
  with_server(() => {
    team = new_team()
    leads = [team.lead, team.add_member("second", "lead")]
    statuses = tasks.map_index(2, i => team.leave(leads[i]).status())
    expect statuses.sorted() == [204, 409]
  })
}

test "leaving is for one project, and coming back doesn't lift the bar on a wording" {
  with_server(() => {
    (team, other) = (new_team(), new_team("other"))
    expect other.set_role(other.lead, "team-reviewer", "researcher").status() == 204
    id = team.propose(team.add_claim("a"), [])
    team.reword(team.reviewer, 1)
    expect team.leave(team.reviewer).status() == 204
    expect team.reviewer.get("{other.path}/claims").status() == 200

    expect team.set_role(team.lead, "team-reviewer", "lead").status() == 204
    expect_own_wording(team.review_now(team.reviewer, id, "accepted"), 1)
  })
}

test "the admin sees no project that they aren't in" {
  with_server(() => {
    team = new_team()
    expect admin().get("{team.path}/claims").status() == 404
    expect admin().get("/projects").int_at("items.size") == 0
  })
}
