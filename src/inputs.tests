import keys
import server/scenarios { Reply, anonymous }
import ./helpers { Team, add_account, new_team, with_server }

with scenarios
with Keys, keys.KeyChecks = helpers.server_keys()

// There are three claims. Proof 1 is of 1 from 2, and proof 2 is of 3 from nothing.
fn with_project(scene: fn(Team)) {
  with_server(() => {
    team = new_team()
    (a, b, c) = (team.add_claim("a"), team.add_claim("b"), team.add_claim("c"))
    _ = (team.add_accepted(a, [b]), team.add_accepted(c, []))
    scene(team)
  })
}

fn expect_unknown(reply: Reply, name: Str) {
  expect reply.status() == 400 and reply.text_at("code") == "unknown_parameter"
  expect reply.text_at("error").starts_with("{name}: ")
}

fn ids(reply: Reply) -> List<Int> {
  List.filled_by(reply.int_at("items.size"), at => reply.int_at("items.{at}.id"))
}

test "a filter that doesn't exist is refused, by name" {
  with_project(team => {
    for (path, name) in [
      ("/proofs?status=accepted", "status"),
      ("/proofs?use=2", "use"),
      ("/proofs?uses=2&status=accepted", "status"),
      ("/claims?status=established", "status"),
      ("/claims?uses=2", "uses"),
      ("/ranking?after=1", "after"),
      ("/plan?limit=1", "limit"),
      ("/proofs/1?x=1", "x"),
    ] {
      expect_unknown(team.get(path), name)
    }

    expect_unknown(team.lead.get("/projects?title=t"), "title")
  })
}

test "the filters that exist work, and a stranger's refusal comes first" {
  with_project(team => {
    expect ids(team.get("/proofs?uses=2")) == [1]
    expect ids(team.get("/proofs?proves=1&uses=2&limit=5")) == [1]
    first = team.get("/claims?limit=2")
    expect ids(first) == [1, 2] and ids(team.get("/claims?after={first.text_at("next")}")) == [3]
    expect team.get("/ranking?limit=1").int_at("items.size") == 1

    expect add_account("out").get("{team.path}/proofs?status=accepted").status() == 404
    expect anonymous().get("{team.path}/proofs?status=accepted").status() == 401
    expect anonymous().get("/healthz?x=1").status() == 200
  })
}
