import keys
import server/scenarios
import ./helpers { new_team, with_server }

with scenarios
with Keys, keys.KeyChecks = helpers.server_keys()

test "only a lead declares assumptions and goals" {
  with_server(() => {
    team = new_team()
    id = team.add_claim("a")
    for (list, flag, body) in [
      ("assumptions", "is_assumed", `{"revision":1}`),
      ("goals", "is_goal", ""),
    ] {
      path = "{team.path}/{list}/{id}"
      expect team.reviewer.put(path, body).status() == 403
      expect team.lead.put("{path}0", body).status() == 404
      expect team.lead.put(path, body).status() == 204
      expect team.reviewer.delete(path).status() == 403
      expect team.get("/claims/{id}").json_at(flag) == "true"
      expect team.lead.delete(path).status() == 204
      expect team.get("/claims/{id}").json_at(flag) == "false"
    }
  })
}

test "a cycle is only established while an assumption supports it" {
  with_server(() => {
    team = new_team()
    (a, b, base) = (team.add_claim("a"), team.add_claim("b"), team.add_claim("base"))
    _ = (team.add_accepted(a, [b]), team.add_accepted(b, [a]))
    way_in = team.propose(a, [base])
    team.assume(base)
    expect not team.is_established(a) and not team.is_established(b)

    team.accept(way_in)
    expect team.is_established(a) and team.is_established(b)

    expect team.lead.delete("{team.path}/assumptions/{base}").status() == 204
    expect not team.is_established(a) and not team.is_established(b)
  })
}

test "rewording a lemma reopens what needed it, but not a claim with another proof" {
  with_server(() => {
    team = new_team()
    (lemma, needy, sturdy) =
      (team.add_claim("lemma"), team.add_claim("needy"), team.add_claim("sturdy"))
    _ = (team.add_accepted(lemma, []), team.add_accepted(needy, [lemma]))
    _ = (team.add_accepted(sturdy, [lemma]), team.add_accepted(sturdy, []))
    expect team.is_established(needy)

    team.reword(team.researcher, lemma)
    expect not team.is_established(lemma) and not team.is_established(needy)
    expect team.is_established(sturdy)

    // The new wording may be weaker, so proving it isn't enough for the proofs that used the old.
    _ = team.add_accepted(lemma, [])
    expect team.is_established(lemma) and not team.is_established(needy)
  })
}

test "an assumption only covers the wording that the lead read" {
  with_server(() => {
    team = new_team()
    id = team.add_claim("a")
    team.assume(id)
    team.reword(team.researcher, id)
    expect team.lead.put("{team.path}/assumptions/{id}", `{"revision":1}`).status() == 409
    expect not team.is_established(id)
    team.assume(id)
    expect team.is_established(id)
  })
}
