import json
import keys
import server/scenarios
import ./helpers { expect_refusal, item_ids, new_team, team_with_claims, with_server }

with scenarios
with Keys, keys.KeyChecks = helpers.server_keys()

test "a tree goes down to assumptions, and takes another proof when one is suspended" {
  with_server(() => {
    team = new_team()
    (top, a, b) = (team.add_claim("top"), team.add_claim("a"), team.add_claim("b"))
    expect_refusal(team.get("/claims/{top}/tree"), 409, "open")
    for id in [0, 4] { expect team.get("/claims/{id}/tree").status() == 404 }

    _ = team.add_accepted(top, [top])
    (by_a, by_b) = (team.add_accepted(top, [a]), team.add_accepted(top, [b]))
    team.assume(a)
    tree = team.get("/claims/{top}/tree")
    expect tree.json_at("assumes") == json.encode([a]) and tree.int_at("steps.size") == 2
    expect tree.json_at("steps.0") == `{"id":2,"title":"a","revision":1,"proof":null,"uses":[]}`
    expect tree.int_at("steps.1.proof") == by_a

    team.assume(b)
    team.reword(team.researcher, a)
    other = team.get("/claims/{top}/tree")
    expect other.json_at("assumes") == json.encode([b]) and other.int_at("steps.1.proof") == by_b

    _ = team.add_accepted(b, [])
    expect team.get("/claims/{top}/tree").json_at("assumes") == "[]"
  })
}

test "an unfinished proof of an axiom doesn't bring back an assumption that's been proved" {
  with_server(() => {
    team = new_team()
    (axiom, lemma, idea) =
      (team.add_claim("axiom"), team.add_claim("lemma"), team.add_claim("idea"))
    goal = team.add_goal("goal")
    for id in [axiom, lemma] { team.assume(id) }
    _ = (team.add_accepted(goal, [lemma]), team.add_accepted(lemma, [axiom]))
    expect team.get("/goals").json_at("items.0.assumes") == json.encode([axiom])

    _ = team.add_accepted(axiom, [lemma, idea])
    expect team.get("/goals").json_at("items.0.assumes") == json.encode([axiom])
  })
}

test "two equivalent assumptions are both dropped once one of them is proved" {
  with_server(() => {
    team = new_team()
    (a, b, axiom) = (team.add_claim("a"), team.add_claim("b"), team.add_claim("axiom"))
    for id in [a, b, axiom] { team.assume(id) }
    _ = (team.add_accepted(a, [b]), team.add_accepted(b, [a]), team.add_accepted(a, [axiom]))
    for id in [a, b] {
      expect team.get("/claims/{id}/tree").json_at("assumes") == json.encode([axiom])
    }
  })
}

test "a goal shows what each of its accepted proofs still lacks, and what it assumes" {
  with_server(() => {
    team = new_team()
    (goal, a, b) = (team.add_goal("goal"), team.add_claim("a"), team.add_claim("b"))
    (axiom, idea) = (team.add_claim("axiom"), team.add_claim("idea"))
    team.assume(axiom)
    _ = (team.add_accepted(goal, [a, axiom]), team.add_accepted(goal, [a, b]))
    _ = (team.add_accepted(a, [goal]), team.propose(goal, [idea]))

    remaining = team.get("/claims/{goal}/remaining")
    expect remaining.json_at("assumes") == `[{"id":4,"title":"axiom"}]`
    expect remaining.json_at("open.0.attempts")
      == `[{"proof":1,"missing":[2]},{"proof":2,"missing":[2,3]}]`
    expect remaining.json_at("open.2") == `{"id":3,"title":"b","attempts":[]}`
    expect team.get("/goals").json_at("items")
      == `[{"id":1,"title":"goal","status":"open","assumes":[4],"open":[1,2,3]}]`

    // Once one proof is complete, what the other lacks no longer matters.
    _ = team.add_accepted(a, [])
    expect team.get("/goals").json_at("items")
      == `[{"id":1,"title":"goal","status":"established","assumes":[4],"open":[]}]`
    expect team.get("/claims/6/remaining").status() == 404
  })
}

test "a lemma's count is the goals that it finishes alone" {
  with_server(() => {
    team = new_team()
    (first, second, third) =
      (team.add_goal("first"), team.add_goal("second"), team.add_goal("third"))
    (key, half) = (team.add_claim("key"), team.add_claim("half"))
    _ = (team.add_accepted(first, [key]), team.add_accepted(second, [first, key]))
    _ = (team.add_accepted(third, [key, half]), team.propose(third, [half]))

    ranking = team.get("/ranking")
    expect ranking.json_at("items.0") == `{"id":4,"title":"key","unlocks":2}`
    expect ranking.json_at("items.1") == `{"id":1,"title":"first","unlocks":1}`
    expect ranking.json_at("items.4") == `{"id":5,"title":"half","unlocks":0}`
    expect team.get("/ranking?limit=2").int_at("items.size") == 2
    expect team.get("/claims/{key}/unlocks").json_at("goals") == json.encode([first, second])

    _ = team.add_accepted(key, [])
    expect team.is_established(first) and team.is_established(second)
    expect team.get("/ranking").json_at("items")
      == `[{"id":3,"title":"third","unlocks":1},{"id":5,"title":"half","unlocks":1}]`
    expect team.get("/claims/{key}/unlocks").json_at("goals") == "[]"
  })
}

test "the ranking's limit is any number from 1 up" {
  with_server(() => {
    team = team_with_claims(3)
    team.make_goal(2)
    ranking = team.get("/ranking?limit=1000")
    expect item_ids(ranking) == [2, 1, 3]
    for at, count in [1, 0, 0] { expect ranking.int_at("items.{at}.unlocks") == count }
    for limit in ["0", "x"] { expect team.get("/ranking?limit={limit}").status() == 400 }
  })
}

test "an id that's far out of range gets 404" {
  with_server(() => {
    team = new_team()
    _ = team.propose(team.add_claim("a"), [])
    for id in [Int.min_value(), Int.max_value()] {
      for report in ["", "/tree", "/remaining", "/unlocks", "/wordings", "/plan"] {
        expect team.get("/claims/{id}{report}").status() == 404
      }

      expect team.get("/proofs/{id}").status() == 404
    }
  })
}
