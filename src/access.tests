import keys
import server/access_test { Customer }
import server/scenarios
import server/test_db
import server/two_worlds
import ./helpers { add_account, new_team, with_server }

with scenarios
with Keys, keys.KeyChecks = helpers.server_keys()

// A member may give up their own seat, but a new role for them would show here.
fn other_seats(project: Str, name: Str, role: Str) -> Sql {
  "select who, role from st_seat where tenant = {project} and not (who = {name} and role = {role})"
}

fn set_up_team(name: Str) -> Customer {
  team = new_team(name)
  spare = add_account("{name}-spare")
  _ = team.set_role(team.lead, "{name}-spare", "lead")
  quitter = team.add_member("{name}-quitter", "reviewer")

  (goal, lemma) = (team.add_goal("{name} goal"), team.add_claim("{name} lemma"))
  last_claim = team.add_goal("{name} open goal")
  team.assume(lemma)
  _ = team.add_accepted(goal, [lemma])
  last_proof = team.propose(goal, [])

  // The test needs these as examples, or it misses a route that changes a title.
  for title in ["{name} draft", "{name} goal"] { _ = team.retitle(team.lead, goal, title) }

  // Likewise for a route that changes an author.
  for author in ["lead", "researcher"] { _ = team.hand_over(team.lead, 1, "{name}-{author}") }

  project = team.path.trim_prefix("/projects/")
  Customer {
    people: [team.lead, team.reviewer, team.researcher],
    refused: [
      (team.researcher, "POST /projects/:project/proofs/:id/reviews"),
      (team.reviewer, "PUT DELETE /projects/:project/members/*"),
      (team.reviewer, "PUT /projects/:project/claims/:id/title"),
      (team.reviewer, "PUT DELETE /projects/:project/assumptions/*"),
      (team.reviewer, "PUT DELETE /projects/:project/goals/*"),
    ],
    never_changes: [
      ([team.researcher], "select * from review"),
      (
        [team.researcher, team.reviewer],
        "select project, id, is_goal, assumed_revision from claim where (is_goal or assumed_revision > 0)",
      ),
      (
        [team.researcher, team.reviewer],
        "select id, title from claim where project = {project} and id <= {last_claim}",
      ),
      (
        [team.reviewer],
        "select id, author from proof where project = {project} and id <= {last_proof}",
      ),
      ([team.researcher], other_seats(project, team.researcher.name, "researcher")),
      ([team.reviewer], other_seats(project, team.reviewer.name, "reviewer")),
    ],
    leavers: [
      (spare, team.lead.new_request("DELETE", "{team.path}/members/{name}-spare", "")),
      (quitter, quitter.new_request("DELETE", "{team.path}/members/{name}-quitter", "")),
    ],
  }
}

// This finds each route by itself, including any that's added later.
test "each route keeps projects apart, and each role to its rights" {
  set_time_limit(10m)
  access_test.run(
    with_server,
    set_up_team,
    [
      :shared_input("PUT /projects/:project/members/:name", "name"),  // A lead may add any account.
      :untested("/accounts/*"),  // Only the admin can call this, as accounts.tests checks.
    ],
    read_rows: test_db.rows,
  )
}

// The test above wouldn't see a leak through a count, an id or a refusal. The outsider has a
// project of their own, in which they go on to add a claim and a proof with the same numbers.
test "nobody outside a project can tell what's in it" {
  set_time_limit(10m)
  two_worlds.run(with_server, worlds => {
    (team, other) = (new_team(), new_team("other"))
    _ = worlds.secretly(owner: team.lead, outsiders: [other.lead], () => {
      goal = team.add_goal("secret goal")
      team.reword(team.researcher, goal)
      team.assume(goal)
      _ = team.add_accepted(goal, [goal])
      team.get("/claims/{goal}")
    })

    theirs = other.add_goal("their goal")
    their_proof = other.add_accepted(theirs, [])

    // The test doesn't find these ids by itself.
    for path in [team.path, other.path] {
      reports = ["", "/wordings", "/tree", "/remaining", "/unlocks", "/plan"]
      worlds.also_get(reports.map(report => "{path}/claims/{theirs}{report}"))
      worlds.also_get(["{path}/proofs/{their_proof}", "{path}/proofs/{their_proof}/reviews"])
    }

    expect team.hand_over(other.lead, their_proof, "other-lead").status() == 404
    expect other.hand_over(other.lead, their_proof, "team-lead").status() == 400
    expect other.hand_over(other.lead, their_proof, "other-lead").status() == 204
    expect team.remove_member(other.lead, "team-reviewer").status() == 404
    expect other.remove_member(other.lead, "other-reviewer").status() == 204
  })
}
