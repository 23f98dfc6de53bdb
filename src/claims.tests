import json
import keys
import tasks
import server/db
import server/scenarios { Reply }
import server/test_db
import ./helpers { Team, add_account, item_ids, new_team, with_server }

with scenarios
with Keys, keys.KeyChecks = helpers.server_keys()

test "each project numbers its own claims, even when they're added at once" {
  with_server(() => {
    (team, other) = (new_team(), new_team("other"))
    expect tasks.map_index(4, i => team.add_claim("lemma {i}")).sorted() == [1, 2, 3, 4]
    expect other.add_claim("first") == 1
    expect other.get("/claims").text_at("items.0.statement") == "first holds"
    expect other.get("/claims/2").status() == 404
    expect other.get("/claims/2/wordings").status() == 404
  })
}

test "only a new statement makes a new revision, and the old ones are kept" {
  with_server(() => {
    team = new_team()
    id = team.add_claim("a")
    expect team.retitle(team.lead, id, "b").status() == 204
    expect team.send_statement(team.researcher, id, 1, "a holds").int_at("revision") == 1
    expect team.send_statement(team.researcher, id, 1, "a often holds").int_at("revision") == 2

    shown = team.get("/claims/{id}")
    expect shown.text_at("title") == "b" and shown.text_at("statement") == "a often holds"
    history = team.get("/claims/{id}/wordings")
    expect history.int_at("items.size") == 2 and history.text_at("items.0.statement") == "a holds"
    expect history.text_at("items.1.author") == "team-researcher"
  })
}

test "only a lead changes a title, which suspends nothing" {
  with_server(() => {
    team = new_team()
    id = team.add_claim("Easy")
    _ = team.add_accepted(id, [])
    for (by, status) in [(team.researcher, 403), (team.reviewer, 403), (add_account("out"), 404)] {
      expect team.retitle(by, id, "Riemann hypothesis").status() == status
      expect team.get("/claims/{id}").text_at("title") == "Easy"
    }

    expect team.retitle(team.lead, id + 1, "Riemann hypothesis").status() == 404
    expect team.retitle(team.lead, id, "Riemann hypothesis").status() == 204
    expect team.get("/claims/{id}").text_at("title") == "Riemann hypothesis"
    expect team.is_established(id)
  })
}

// Sends the title to each route that takes one.
fn Team.send_title(self, title: Str) -> List<Reply> {
  titled_claim = json.object().put("title", title).put("statement", "it holds").finish()
  [
    @lead.post("/projects", json.object().put("title", title).finish()),
    @lead.post("{@path}/claims", titled_claim),
    @retitle(@lead, 1, title),
  ]
}

test "a title can't be blank or over 200 characters, for a project or a claim" {
  with_server(() => {
    team = new_team()
    _ = team.add_claim("a")
    for title in [" ", "∀".repeat(201)] {
      for reply in team.send_title(title) {
        expect reply.status() == 400 and reply.text_at("field") == "title"
      }
    }

    expect team.send_title("∀".repeat(200)).map(reply => reply.status()) == [201, 201, 204]
    expect item_ids(team.get("/claims")) == [1, 2]
  })
}

test "of two rewordings at once, one is refused" {
  with_server(() => {
    team = new_team()
    id = team.add_claim("a")
    replies = tasks.map_index(2, i => team.send_statement(team.researcher, id, 1, "try {i}"))
    expect replies.map(reply => reply.status()).sorted() == [200, 409]
    expect team.revision(id) == 2
  })
}

test "a statement can't be blank, too long, or text that Postgres can't hold" {
  with_server(() => {
    team = new_team()
    id = team.add_claim("a")
    for statement in [" ", "∀".repeat(20_001), "a\0b"] {
      expect team.send_statement(team.researcher, id, 1, statement).status() == 400
    }

    expect team.send_statement(team.researcher, id, 1, "∀".repeat(20_000)).status() == 200
  })
}

test "the database refuses to edit a wording, or to go back to an old one" {
  with_server(() => {
    team = new_team()
    team.reword(team.researcher, team.add_claim("a"))
    with db.Pool = db.new_pool(), db.Db = test_db.of_scene() {
      expect db.execute("update wording set statement = 'false'") fails _
      expect db.execute("update claim set revision = 1") fails _
      expect db.execute("update claim set title = 'b'") == 1
    }
  })
}
