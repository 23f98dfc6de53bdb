import keys
import server/scenarios { Reply, anonymous }
import ./helpers { Team, add_account, expect_refusal, item_ids, new_team, with_server }

with scenarios
with Keys, keys.KeyChecks = helpers.server_keys()

// There are three claims. Proof 1 is of 1 from 2, and proof 2 is of 3 from nothing.
fn with_project(scene: fn(Team)) {
  with_server(() => {
    team = new_team()
    (a, b, c) = (team.add_claim("a"), team.add_claim("b"), team.add_claim("c"))
    _ = (team.add_accepted(a, [b]), team.add_accepted(c, []))
    scene(team)
  })
}

fn expect_unknown(reply: Reply, name: Str) {
  expect_refusal(reply, 400, "unknown_parameter")
  expect reply.text_at("error").starts_with("{name}: ")
}

test "a filter that doesn't exist is refused, by name" {
  with_project(team => {
    for (path, name) in [
      ("/proofs?status=accepted", "status"),
      ("/proofs?use=2", "use"),
      ("/proofs?uses=2&status=accepted", "status"),
      ("/claims?status=established", "status"),
      ("/claims?uses=2", "uses"),
      ("/ranking?after=1", "after"),
      ("/plan?limit=1", "limit"),
      ("/proofs/1?x=1", "x"),
    ] {
      expect_unknown(team.get(path), name)
    }

    expect_unknown(team.lead.get("/projects?title=t"), "title")
  })
}

test "the filters that exist work, and a stranger's refusal comes first" {
  with_project(team => {
    expect item_ids(team.get("/proofs?uses=2")) == [1]
    expect item_ids(team.get("/proofs?proves=1&uses=2&limit=5")) == [1]
    first = team.get("/claims?limit=2")
    expect item_ids(first) == [1, 2]
      and item_ids(team.get("/claims?after={first.text_at("next")}")) == [3]
    expect team.get("/ranking?limit=1").int_at("items.size") == 1

    expect add_account("out").get("{team.path}/proofs?status=accepted").status() == 404
    expect anonymous().get("{team.path}/proofs?status=accepted").status() == 401
    expect anonymous().get("/healthz?x=1").status() == 200
  })
}

// What README.md says that each read takes.
fn taken_by(route: Str) -> List<Text> {
  match route.trim_prefix("/projects/:project") {
    "/proofs" => ["proves", "uses", "after", "limit"]
    "/projects" | "/members" | "/claims" | "/goals" => ["after", "limit"]
    "/claims/:id/wordings" | "/proofs/:id/reviews" => ["after", "limit"]
    "/ranking" => ["limit"]
    else => []
  }
}

// This finds each route by itself, including any that's added later. Claim 3 and proof 3 exist.
fn Team.each_read(self, check: fn(Str, [Text])) {
  _ = @add_accepted(3, [])
  reads = scenarios.served_routes()
    .filter(((method, route)) => { method == "GET" and route.starts_with("/projects") })

  expect reads.size >= 15
  for (_, route) in reads {
    check(route.replace("/projects/:project", @path).replace(":id", "3"), taken_by(route))
  }
}

test "every read of a project takes just its own parameters, and tells a stranger nothing" {
  with_project(team => {
    out = add_account("out")
    team.each_read((path, taken) => {
      for name in ["proves", "uses", "after", "limit", "status", "id", "project", "Limit"] {
        asked = "{path}?{name}={if name == "after" { "" } else { "1" }}"
        reply = team.researcher.get(asked)
        if taken.has(name) { expect reply.status() == 200 } else { expect_unknown(reply, name) }
        expect anonymous().get(asked).status() == 401
        if path != "/projects" {
          refusal = out.get(asked)
          expect refusal.status() == 404 and refusal.body == out.get(path).body
        }
      }
    })
  })
}

test "an unknown parameter is refused however it's written, and whatever is beside it" {
  with_project(team => team.each_read((path, taken) => {
    for (query, name) in [
      ("x", "x"),
      ("x=", "x"),
      ("&x=1&x=2&", "x"),
      ("limit%5B%5D=1", "limit[]"),
      ("limit+=1", "limit "),
      ("%22%C3%A9%0A=1", "\"é\n"),
      ("%FF=1", "\u{fffd}"),
      ("{taken.map(each => "{each}=junk&").join("")}x=1", "x"),
    ] {
      expect_unknown(team.researcher.get("{path}?{query}"), name)
    }

    expect_refusal(team.researcher.get("{path}?=1"), 400, "unknown_parameter")
    expect team.researcher.get("{path}?&").status() == 200
  }))
}

test "an unknown parameter is refused before a missing proof" {
  with_project(team => expect_unknown(team.get("/proofs/3?x=1"), "x"))
}

test "an outsider, and then an unknown parameter, are refused before a body that's too large" {
  with_project(team => {
    (path, body) = ("{team.path}{each("/claims", "/plan")}", "x".repeat(2_000_000))
    expect add_account("out").call("GET", "{path}?x=1", body).status() == 404
    expect_unknown(team.lead.call("GET", "{path}?x=1", body), "x")
    expect team.lead.call("GET", path, body).status() == 413
  })
}

test "a parameter's name may be escaped, and a write ignores its query" {
  with_project(team => {
    expect item_ids(team.get("/proofs?%75ses=2")) == [1]
    expect team.lead.put("{team.path}/goals/1?x=1", "").status() == 204
  })
}
