import keys
import server/access_test { Customer }
import server/scenarios
import server/test_db
import ./helpers { add_account, new_team, with_server }

with scenarios
with Keys, keys.KeyChecks = helpers.server_keys()

fn set_up_team(name: Str) -> Customer {
  team = new_team(name)
  spare = add_account("{name}-spare")
  _ = team.set_role(team.lead, "{name}-spare", "lead")

  (goal, lemma) = (team.add_goal("{name} goal"), team.add_claim("{name} lemma"))
  _ = team.add_goal("{name} open goal")
  team.assume(lemma)
  _ = team.add_accepted(goal, [lemma])
  _ = team.propose(goal, [])

  Customer {
    people: [team.lead, team.reviewer, team.researcher],
    refused: [
      (team.researcher, "POST /projects/:project/proofs/:id/reviews"),
      (team.reviewer, "PUT DELETE /projects/:project/members/*"),
      (team.reviewer, "PUT DELETE /projects/:project/assumptions/*"),
      (team.reviewer, "PUT DELETE /projects/:project/goals/*"),
    ],
    never_changes: [
      ([team.researcher], "select * from review"),
      (
        [team.researcher, team.reviewer],
        "select project, id, is_goal, assumed_revision from claim where (is_goal or assumed_revision > 0)",
      ),
    ],
    leavers: [(spare, team.lead.new_request("DELETE", "{team.path}/members/{name}-spare", ""))],
  }
}

// This finds each route by itself, including any that's added later.
test "each route keeps projects apart, and each role to its rights" {
  set_time_limit(10m)
  access_test.run(
    with_server,
    set_up_team,
    [
      :shared_input("PUT /projects/:project/members/:name", "name"),  // A lead may add any account.
      :untested("/accounts/*"),  // Only the admin can call this, as accounts.tests checks.
    ],
    read_rows: test_db.rows,
  )
}
