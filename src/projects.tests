import keys
import tasks
import server/scenarios
import ./helpers { add_account, admin, new_team, with_server }

with scenarios
with Keys, keys.KeyChecks = helpers.server_keys()

test "a project is seen by its members, until they're removed" {
  with_server(() => {
    (team, outsider) = (new_team(), add_account("outsider"))
    expect team.researcher.get("/projects").text_at("items.0.title") == "team"
    expect team.researcher.get("{team.path}/members").json_at("items.0")
      == `{"name":"team-lead","role":"lead"}`
    expect outsider.get("/projects").int_at("items.size") == 0
    expect outsider.get("{team.path}/members").status() == 404

    expect team.lead.delete("{team.path}/members/team-researcher").status() == 204
    expect team.researcher.get("{team.path}/members").status() == 404
  })
}

test "only a lead chooses members, from among the accounts" {
  with_server(() => {
    team = new_team()
    expect team.set_role(team.reviewer, "team-reviewer", "lead").status() == 403
    expect team.reviewer.delete("{team.path}/members/team-researcher").status() == 403
    expect team.set_role(team.lead, "nobody", "reviewer").status() == 404
  })
}

test "a project keeps a lead, even if two step down at once" {
  with_server(() => {
    team = new_team()
    expect team.lead.delete("{team.path}/members/team-lead").status() == 409
    expect team.set_role(team.lead, "team-reviewer", "lead").status() == 204

    leads = [(team.lead, "team-lead"), (team.reviewer, "team-reviewer")]
    statuses = tasks.map_index(2, i => team.set_role(leads[i].0, leads[i].1, "reviewer").status())
    expect statuses.sorted() == [204, 409]
  })
}

test "what a member proposed or accepted outlasts them" {
  with_server(() => {
    team = new_team()
    claim_id = team.add_claim("a")
    proof_id = team.add_accepted(claim_id, [])
    for name in ["team-researcher", "team-reviewer"] {
      expect team.lead.delete("{team.path}/members/{name}").status() == 204
    }

    expect team.lead.get("{team.path}/claims/{claim_id}").text_at("status") == "established"
    expect team.lead.delete("{team.path}/proofs/{proof_id}").status() == 204
  })
}

test "the admin sees no project that they aren't in" {
  with_server(() => {
    team = new_team()
    expect admin().get("{team.path}/claims").status() == 404
    expect admin().get("/projects").int_at("items.size") == 0
  })
}
