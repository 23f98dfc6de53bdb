import json
import keys
import server/scenarios
import ./helpers { new_team, with_server }

with scenarios
with Keys, keys.KeyChecks = helpers.server_keys()

test "a tree goes down to assumptions, and takes another proof when one is suspended" {
  with_server(() => {
    team = new_team()
    (top, a, b) = (team.add_claim("top"), team.add_claim("a"), team.add_claim("b"))
    expect team.get("/claims/{top}/tree").text_at("code") == "open"
    for id in [0, 4] { expect team.get("/claims/{id}/tree").status() == 404 }

    _ = team.add_accepted(top, [top])
    (by_a, by_b) = (team.add_accepted(top, [a]), team.add_accepted(top, [b]))
    team.assume(a)
    tree = team.get("/claims/{top}/tree")
    expect tree.json_at("assumes") == json.encode([a]) and tree.int_at("steps.size") == 2
    expect tree.json_at("steps.0") == `{"id":2,"title":"a","revision":1,"proof":null,"uses":[]}`
    expect tree.int_at("steps.1.proof") == by_a

    team.assume(b)
    team.reword(a)
    other = team.get("/claims/{top}/tree")
    expect other.json_at("assumes") == json.encode([b]) and other.int_at("steps.1.proof") == by_b

    _ = team.add_accepted(b, [])
    expect team.get("/claims/{top}/tree").json_at("assumes") == "[]"
  })
}
