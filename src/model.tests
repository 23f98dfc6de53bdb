// Runs generated histories on the real server, and on a model that's written from the spec's words
// and shares no code with it. The model stores suspensions, where the server works them out.
import json
import keys
import server/scenarios { kill, start }
import ./helpers { Team, new_team, with_server }

with scenarios
with Keys, keys.KeyChecks = helpers.server_keys()

const claim_count = 4
const goals = [1, 2, 3]

type Id = Int where 1 <= it <= claim_count
type Uses = Set<Id> where it.size <= 2

// A u8 picks one of the proofs so far.
type Action =
  | propose(Id, Uses)
  | propose_and_accept(Id, Uses)
  | accept(u8)
  | reject(u8)
  | withdraw(u8)
  | reword(Id)
  | assume(Id)
  | stop_assuming(Id)
  | crash

type Actions = List<Action> where it.size <= 12

data ModelProof { proves: Int, uses: List<Int>, counts: Bool = false, is_withdrawn: Bool = false }
data Model { proofs: List<ModelProof> = [], assumed: Set<Int> = Set() }

fn Model.established(self) -> Set<Int> {
  var known = copy @assumed
  for _ in 0..claim_count {
    for each in @proofs {
      if each.counts and each.uses.all(id => known.has(id)) { known.add(each.proves) }
    }
  }

  known
}

fn Model.apply(edit self, team: Team, action: Action) {
  match action {
    :propose(id, uses) => {
      @proofs.push(ModelProof { proves: id, uses: uses.map(used => Int(used)).sorted() })
      expect team.propose(id, @proofs[@proofs.size - 1].uses) == @proofs.size
    }
    :propose_and_accept(id, uses) => {
      @apply(team, :propose(id, uses))
      @review(team, @proofs.size - 1, "accepted")
    }
    :accept(pick) => if @proofs.size > 0 { @review(team, pick % @proofs.size, "accepted") }
    :reject(pick) => if @proofs.size > 0 { @review(team, pick % @proofs.size, "rejected") }
    :withdraw(pick) => if @proofs.size > 0 {
      at = pick % @proofs.size
      expect team.researcher.delete("{team.path}/proofs/{at + 1}").status() == 204
      @proofs[at].counts = false
      @proofs[at].is_withdrawn = true
    }
    :reword(id) => {
      team.reword(id)
      _ = @assumed.swap_remove(id)
      for edit each in @proofs {
        if each.proves == id or each.uses.has(id) { each.counts = false }
      }
    }
    :assume(id) => {
      team.assume(id)
      @assumed.add(id)
    }
    :stop_assuming(id) => {
      expect team.lead.delete("{team.path}/assumptions/{id}").status() == 204
      _ = @assumed.swap_remove(id)
    }
    :crash => {
      kill()
      start([])
    }
  }
}

fn Model.review(edit self, team: Team, at: Int, verdict: Str) {
  status = team.review(team.reviewer, at + 1, verdict, team.version(at + 1)).status()
  expect status == if @proofs[at].is_withdrawn { 409 } else { 201 }
  if status == 201 { @proofs[at].counts = verdict == "accepted" }
}

fn Model.check_statuses(self, team: Team) {
  (known, listed) = (@established(), team.get("/claims"))
  for id in 1..=claim_count {
    expect (listed.text_at("items.{id - 1}.status") == "established") == known.has(id)
  }
}

fn Model.check_tree(self, team: Team, id: Int) {
  tree = team.get("/claims/{id}/tree")
  var shown = List<Int>(), leaves = List<Int>()
  for at in 0..tree.int_at("steps.size") {
    step = tree.int_at("steps.{at}.id")
    if tree.json_at("steps.{at}.proof").to_int() is some(number) {
      source = @proofs[number - 1]
      expect source.counts and source.proves == step and source.uses.all(used => shown.has(used))
      expect tree.json_at("steps.{at}.uses") == json.encode(source.uses)
    } else {
      expect @assumed.has(step)
      leaves.push(step)
    }

    shown.push(step)
  }

  expect shown.last() == id and tree.json_at("assumes") == json.encode(leaves.sorted())
  if goals.has(id) {
    expect team.get("/goals").json_at("items.{id - 1}.assumes") == tree.json_at("assumes")
  }
}

// Really accepts each ranked lemma, counts the goals that it finished, and takes it back.
fn Model.check_ranking(edit self, team: Team) {
  (known, ranking) = (@established(), team.get("/ranking"))
  expect ranking.int_at("items.size") == claim_count - known.size
  for at in 0..ranking.int_at("items.size") {
    id = Id(ranking.int_at("items.{at}.id"))
    promised = team.get("/claims/{id}/unlocks").json_at("goals")
    @apply(team, :propose_and_accept(id, Set()))
    finished = goals.filter(goal => not known.has(goal) and team.is_established(goal))
    expect ranking.int_at("items.{at}.unlocks") == finished.size
    expect promised == json.encode(finished)
    @review(team, @proofs.size - 1, "rejected")
  }
}

test "the server agrees with a model of the spec" (actions: Actions) {
  set_time_limit(5m)
  with_server(() => {
    team = new_team()
    for id in 1..=claim_count {
      expect id == if goals.has(id) { team.add_goal("goal") } else { team.add_claim("lemma") }
    }

    var model = Model {}
    for action in actions {
      model.apply(team, action)
      model.check_statuses(team)
    }

    for id in model.established() { model.check_tree(team, id) }
    model.check_ranking(team)
  })
}
