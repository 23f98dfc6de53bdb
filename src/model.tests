// Runs generated histories on the real server, and on a model that's written from the spec's words
// and shares no code with it. The model stores suspensions, where the server works them out.
import json
import keys
import random
import server/scenarios { TestClient, kill, start }
import ./helpers { Team, expect_own_wording, new_team, with_server }
import ./logic { Rule }
import ./planning { Entry, Plan }
import ./sketch { Sketch, rule }

with scenarios
with Keys, keys.KeyChecks = helpers.server_keys()

// A Pick chooses one of the claims or proofs so far.
type Pick = u8
type Uses = List<Pick> where it.size <= 3
type Person = researcher | reviewer | lead
type Verdict = accepted | rejected

type Action =
  | add_claim
  | propose(Person, Pick, Uses)
  | propose_and_accept(Pick, Uses)
  | review(Person, Pick, Verdict)
  | accept_old_version(Pick)
  | withdraw(Person, Pick)
  | hand_over(Person, Pick, Person)
  | reword(Person, Pick)
  | resend_statement(Person, Pick)
  | retitle(Person, Pick)
  | assume(Pick)
  | stop_assuming(Pick)
  | add_goal(Pick)
  | remove_goal(Pick)
  | leave_and_return(Person)
  | crash

data ModelProof {
  proves: Int,
  uses: List<Int>,
  proposer: Person,
  author: Person,
  status: Text = "proposed",
  reworders: Map<Int, Person> = Map(),  // Who last reworded each claim, since it was proposed.
  versions: List<Int> = [],             // Each that the server has shown.
  has_changed: Bool = true,             // Since it last showed one.
}

fn ModelProof.counts(self) -> Bool { @status == "accepted" }

fn ModelProof.is_own(self, person: Person) -> Bool { person == @proposer or person == @author }

fn ModelProof.rule(self) -> Rule { rule(@proves - 1, @uses.map(id => Size(id - 1))) }

data Model {
  team: Team,
  claim_count: Int = 0,
  titles: Map<Int, Text> = Map(),
  goals: Set<Int> = Set(),
  assumed: Set<Int> = Set(),
  proofs: List<ModelProof> = [],
}

// ## What the spec says

fn Model.established(self) -> Set<Int> {
  var known = copy @assumed
  for _ in 0..@claim_count {
    for each in @proofs {
      if each.counts() and each.uses.all(id => known.has(id)) { known.add(each.proves) }
    }
  }

  known
}

// The claim, and all that's used by an accepted proof of an open claim among them.
fn Model.waited_for(self, id: Int) -> List<Int> {
  known = @established()
  var found = Set.of([id])
  for _ in 0..@claim_count {
    for each in @proofs {
      if each.counts() and found.has(each.proves) and not known.has(each.proves) {
        found.extend(each.uses)
      }
    }
  }

  found.keys().sorted()
}

// The numbers of the proofs that await review.
fn Model.waiting(self) -> List<Int> {
  List
    .filled_by(@proofs.size, at => at + 1)
    .filter(number => @proofs[number - 1].status is "proposed" | "suspended")
}

// ## Acting on both

fn Model.client(self, person: Person) -> TestClient {
  match person {
    :researcher => @team.researcher
    :reviewer => @team.reviewer
    :lead => @team.lead
  }
}

fn Model.claim_id(self, pick: Pick) -> Int { pick % @claim_count + 1 }

fn Model.title(self, id: Int) -> Text { copy @titles.get(id) else panic("each claim has one") }

fn Model.apply(edit self, action: Action) {
  path = copy @team.path
  match action {
    :add_claim => {
      @claim_count += 1
      @titles[@claim_count] = "c{@claim_count}"
      expect @team.add_claim(@title(@claim_count)) == @claim_count
    }
    :propose(author, pick, picks) => {
      uses = Set.of(picks.map(used => @claim_id(used))).keys()
      body = @team.proof_body(@claim_id(pick), uses)
      @proofs.push(ModelProof {
        proves: @claim_id(pick),
        uses: uses.sorted(),
        proposer: author,
        author,
      })

      expect @client(author).post("{path}/proofs", body).int_at("id") == @proofs.size
    }
    :propose_and_accept(pick, picks) => {
      @apply(:propose(:researcher, pick, picks))
      @review(:reviewer, @proofs.size - 1, :accepted)
    }
    :review(by, pick, verdict) => if @proofs.size > 0 { @review(by, pick % @proofs.size, verdict) }
    :accept_old_version(pick) => if @proofs.size > 0 { @accept_old_versions(pick % @proofs.size) }
    :withdraw(by, pick) => if @proofs.size > 0 {
      at = pick % @proofs.size
      may = by == @proofs[at].author or by is :lead
      expect @team.withdraw(@client(by), at + 1).status() == if may { 204 } else { 403 }
      if may { @proofs[at].status = "withdrawn" }
    }
    :hand_over(by, pick, to) => if @proofs.size > 0 { @hand_over(by, pick % @proofs.size, to) }
    :reword(by, pick) => {
      id = @claim_id(pick)
      @team.reword(@client(by), id)
      _ = @assumed.swap_remove(id)
      for edit each in @proofs {
        if each.proves != id and not each.uses.has(id) { continue }
        each.has_changed = true
        each.reworders[id] = by
        if each.status is "proposed" | "accepted" { each.status = "suspended" }
      }
    }
    :resend_statement(by, pick) => {
      id = @claim_id(pick)
      shown = @team.get("/claims/{id}")
      (revision, statement) = (shown.int_at("revision"), shown.text_at("statement"))
      expect @team.send_statement(@client(by), id, revision, statement).int_at("revision")
        == revision
    }
    :retitle(by, pick) => {
      id = @claim_id(pick)
      title = "{@title(id)}'"
      expect @team.retitle(@client(by), id, title).status() == if by is :lead { 204 } else { 403 }
      if by is :lead { @titles[id] = title }
    }
    :assume(pick) => {
      @team.assume(@claim_id(pick))
      @assumed.add(@claim_id(pick))
    }
    :stop_assuming(pick) => {
      expect @team.lead.delete("{path}/assumptions/{@claim_id(pick)}").status() == 204
      _ = @assumed.swap_remove(@claim_id(pick))
    }
    :add_goal(pick) => {
      @team.make_goal(@claim_id(pick))
      @goals.add(@claim_id(pick))
    }
    :remove_goal(pick) => {
      expect @team.lead.delete("{path}/goals/{@claim_id(pick)}").status() == 204
      _ = @goals.swap_remove(@claim_id(pick))
    }
    :leave_and_return(by) => {
      leaver = @client(by)
      expect @team.leave(leaver).status() == if by is :lead { 409 } else { 204 }
      expect leaver.get("{path}/claims").status() == if by is :lead { 200 } else { 404 }
      expect @team.set_role(@team.lead, leaver.name, by.name).status() == 204
    }
    :crash => {
      kill()
      start([])
    }
  }
}

fn Model.hand_over(edit self, by: Person, at: Int, to: Person) {
  status = @team.hand_over(@client(by), at + 1, @client(to).name).status()
  edit handed = @proofs[at]
  if by is not :lead and by != handed.author {
    expect status == 403
  } else if handed.status == "withdrawn" {
    expect status == 409
  } else {
    expect status == 204
    handed.author = to
  }

  expect @team.get("/proofs/{at + 1}").text_at("proposer") == @client(@proofs[at].proposer).name
}

fn Model.review(edit self, by: Person, at: Int, verdict: Verdict) {
  reply = @team.review_now(@client(by), at + 1, verdict.name)
  edit reviewed = @proofs[at]
  own_wordings = reviewed.reworders.filter((_, writer) => writer == by).keys()
  if by is :researcher or by == reviewed.author or (verdict is :accepted and reviewed.is_own(by)) {
    expect reply.status() == 403 and not reply.contains("own_wording")
  } else if reviewed.status == "withdrawn" {
    expect reply.status() == 409
  } else if verdict is :accepted and own_wordings.min() is some(lowest) {
    expect_own_wording(reply, lowest)
  } else {
    expect reply.status() == 201
    reviewed.status = verdict.name
    reviewed.has_changed = true
  }
}

fn Model.accept_old_versions(self, at: Int) {
  stale = @proofs[at]
  by: Person = if stale.is_own(:lead) { :reviewer } else { :lead }
  refusal = if stale.is_own(by) { 403 } else { 409 }
  for version in stale.versions[..stale.versions.size - 1] {
    expect @team.review(@client(by), at + 1, "accepted", version).status() == refusal
  }
}

// ## Comparing them

fn Model.status(self, id: Int) -> Text {
  if @established().has(id) { "established" } else { "open" }
}

fn Model.check_lists(edit self) {
  claims = @team.get("/claims")
  expect claims.int_at("items.size") == @claim_count
  for id in 1..=@claim_count {
    expect claims.text_at("items.{id - 1}.title") == @title(id)
    expect claims.text_at("items.{id - 1}.status") == @status(id)
    expect claims.json_at("items.{id - 1}.is_assumed") == "{@assumed.has(id)}"
    expect claims.json_at("items.{id - 1}.is_goal") == "{@goals.has(id)}"
  }

  proofs = @team.get("/proofs")
  expect proofs.int_at("items.size") == @proofs.size
  for at, each in @proofs {
    expect proofs.text_at("items.{at}.author") == @client(each.author).name
    expect proofs.text_at("items.{at}.proposer") == @client(each.proposer).name
  }

  for at, edit each in @proofs {
    expect proofs.text_at("items.{at}.status") == each.status

    // A review or a rewording gives it a version that it's never had, and nothing else changes
    // that.
    version = proofs.int_at("items.{at}.version")
    expect if each.has_changed {
      not each.versions.has(version)
    } else {
      each.versions.last() == version
    }

    each.versions.push_unique(version)
    each.has_changed = false
  }
}

// Returns what the tree assumes.
fn Model.check_tree(self, id: Int) -> List<Int> {
  tree = @team.get("/claims/{id}/tree")
  var shown = List<Int>(), leaves = List<Int>()
  for at in 0..tree.int_at("steps.size") {
    step = tree.int_at("steps.{at}.id")
    if tree.json_at("steps.{at}.proof").to_int() is some(number) {
      source = @proofs[number - 1]
      expect source.counts() and source.proves == step and source.uses.all(used => shown.has(used))
      expect tree.json_at("steps.{at}.uses") == json.encode(source.uses)
    } else {
      expect @assumed.has(step)
      leaves.push(step)
    }

    shown.push(step)
  }

  expect shown.last() == id and tree.json_at("assumes") == json.encode(leaves.sorted())
  leaves
}

fn Model.titled(self, id: Int) -> Text { "\"id\":{id},\"title\":\"{@title(id)}\"" }

fn Model.open_claim_json(self, id: Int) -> Text {
  known = @established()
  var attempts = List<Text>()
  for at, each in @proofs {
    if not each.counts() or each.proves != id { continue }
    missing = each.uses.filter(used => not known.has(used))
    attempts.push(json.object().put("proof", at + 1).put("missing", missing).finish())
  }

  "\{{@titled(id)},\"attempts\":[{attempts.join(",")}]\}"
}

// Compares each claim's tree and what remains of it, and the list of goals.
fn Model.check_reports(self) {
  known = @established()
  var leaves = Map<Int, List<Int>>(), goals = List<Text>()
  for id in known { leaves[id] = @check_tree(id) }
  for id in 1..=@claim_count {
    beneath = @waited_for(id)
    open = beneath.filter(each => not known.has(each))
    assumes = Set.of(beneath.flat_map(each => copy leaves.get(each) else [])).keys().sorted()
    if not known.has(id) { expect @team.get("/claims/{id}/tree").status() == 409 }

    remaining = @team.get("/claims/{id}/remaining")
    expect remaining.text_at("status") == @status(id)
    expect remaining.json_at("assumes")
      == "[{assumes.map(each => "\{{@titled(each)}\}").join(",")}]"
    expect remaining.json_at("open") == "[{open.map(each => @open_claim_json(each)).join(",")}]"
    if @goals.has(id) {
      goals.push(
        json.object()
          .put("id", id)
          .put("title", @title(id))
          .put("status", @status(id))
          .put("assumes", assumes)
          .put("open", open)
          .finish()
      )
    }
  }

  expect @team.get("/goals").json_at("items") == "[{goals.join(",")}]"
}

// Really accepts each ranked lemma, counts the goals that it finished, and takes it back.
fn Model.check_ranking(edit self) {
  (known, ranking) = (@established(), @team.get("/ranking"))
  expect ranking.int_at("items.size") == @claim_count - known.size
  for at in 0..ranking.int_at("items.size") {
    id = ranking.int_at("items.{at}.id")
    promised = @team.get("/claims/{id}/unlocks").json_at("goals")
    @apply(:propose_and_accept(Pick(id - 1), []))
    finished =
      @goals.keys().sorted().filter(goal => not known.has(goal) and @team.is_established(goal))
    expect ranking.int_at("items.{at}.unlocks") == finished.size
    expect promised == json.encode(finished)
    @review(:reviewer, @proofs.size - 1, :rejected)
  }
}

// Checks that the plan at this path is one that README.md allows, and returns it. A sketch numbers
// its claims and its waiting proofs from 0.
fn Model.check_plan(self, path: Str, targets: [Int]) -> Plan {
  waiting = @waiting()
  project = Sketch {
    size: @claim_count,
    accepted: @proofs.filter(each => each.counts()).map(each => each.rule()),
    waiting: waiting.map(number => @proofs[number - 1].rule()),
    assumed: @assumed.map(id => Size(id - 1)),
  }

  reply = @team.get(path)
  var plan = Plan { prove: [], review: [], assumes: [] }
  for at in 0..reply.int_at("prove.size") {
    id = reply.int_at("prove.{at}.id")
    expect reply.text_at("prove.{at}.title") == @title(id)
    expect reply.json_at("prove.{at}.circular") == "{project.circular_gaps().has(id - 1)}"
    plan.prove.push(Entry { index: id - 1, blocks: reply.int_at("prove.{at}.blocks") })
  }

  for at in 0..reply.int_at("review.size") {
    number = reply.int_at("review.{at}.proof")
    source = @proofs[number - 1]
    expect reply.int_at("review.{at}.proves") == source.proves
    expect reply.text_at("review.{at}.title") == @title(source.proves)
    expect reply.text_at("review.{at}.status") == source.status
    index = waiting.find(number) else panic("proof {number} isn't waiting")
    plan.review.push(Entry { index, blocks: reply.int_at("review.{at}.blocks") })
  }

  for at in 0..reply.int_at("assumes.size") {
    id = reply.int_at("assumes.{at}.id")
    expect reply.text_at("assumes.{at}.title") == @title(id)
    plan.assumes.push(Entry { index: id - 1, blocks: reply.int_at("assumes.{at}.blocks") })
  }

  project.expect_allows(targets.map(id => Size(id - 1)), plan)
  plan
}

fn Model.check_plans(self) {
  for id in 1..=@claim_count { _ = @check_plan("/claims/{id}/plan", [id]) }
  _ = @check_plan("/plan", @goals.keys())
}

// Really does the plan's tasks, and stops allowing each assumption that it doesn't list.
fn Model.follow_plan(edit self) {
  (plan, waiting) = (@check_plan("/plan", @goals.keys()), @waiting())
  newcomer = @team.add_member("newcomer", "reviewer")
  for entry in plan.prove { @apply(:propose_and_accept(Pick(entry.index), [])) }
  for entry in plan.review {
    expect @team.review_now(newcomer, waiting[entry.index], "accepted").status() == 201
    @proofs[waiting[entry.index] - 1].status = "accepted"
  }

  for id in @assumed.keys() {
    if not plan.assumes.any(entry => entry.index == id - 1) { @apply(:stop_assuming(Pick(id - 1))) }
  }

  for goal in @goals { expect @team.is_established(goal) }
  after = @check_plan("/plan", @goals.keys())
  expect after.prove.is_empty() and after.review.is_empty()
}

// ## Histories

// A project with four claims, of which three are goals.
fn Model.new(take team: Team) -> Model {
  var model = Model { team }
  for _ in 0..4 { model.apply(:add_claim) }
  for pick in [0, 1, 2] { model.apply(:add_goal(Pick(pick))) }
  model
}

// The same three people, each in another role.
fn second_project(first: Team) -> Team {
  id = first.researcher.post("/projects", `{"title":"second"}`).text_at("id")
  team = Team {
    path: "/projects/{id}",
    lead: first.researcher,
    reviewer: first.lead,
    researcher: first.reviewer,
  }

  expect team.set_role(team.lead, "team-lead", "reviewer").status() == 204
  expect team.set_role(team.lead, "team-reviewer", "researcher").status() == 204
  team
}

type Project = first | second

fn check_history(history: [(Project, Action)]) {
  with_server(() => {
    team = new_team()
    var models = [Model.new(copy team), Model.new(second_project(team))]
    for at, (project, action) in history {
      models[Int(project)].apply(action)
      for edit model in models { model.check_lists() }
      if at % 8 == 7 { models[Int(project)].check_plans() }
      if at % 4 == 3 { models[Int(project)].check_reports() }
    }

    for edit model in models {
      model.check_plans()
      model.check_reports()
      model.check_ranking()
      model.follow_plan()
    }
  })
}

type History = List<(Project, Action)> where it.size <= 12

test "the server agrees with a model of the spec" (history: History) {
  set_time_limit(5m)
  check_history(history)
}

// Most actions build on the project, so that it grows chains, cycles and competing proofs.
fn likely_action(edit rng: random.Rng) -> Action {
  (pick, by) = (Pick(rng.below(256)), Person.all[rng.below(3)])
  var uses = List<Pick>()
  for _ in 0..[0, 1, 1, 1, 1, 1, 2, 2, 2, 2, 3, 3][rng.below(12)] {
    uses.push(Pick(rng.below(256)))
  }

  match rng.below(46) {
    0..=4 => :add_claim
    5..=7 => :propose(by, pick, uses)
    8..=18 => :propose_and_accept(pick, uses)
    19..=23 => :review(by, pick, :accepted)
    24 | 25 => :review(by, pick, :rejected)
    26 => :accept_old_version(pick)
    27 | 28 => :withdraw(by, pick)
    29..=31 => :reword(by, pick)
    32..=34 => :assume(pick)
    35 => :stop_assuming(pick)
    36 | 37 => :add_goal(pick)
    38 => :remove_goal(pick)
    39 => :resend_statement(by, pick)
    40 => :retitle(by, pick)
    41 => :leave_and_return(by)
    42..=44 => :hand_over(by, pick, Person.all[rng.below(3)])
    else => :crash
  }
}

test "the server agrees with the model through long histories" {
  set_time_limit(5m)
  var rng = random.new(u64(each(0..8))), history = List<(Project, Action)>()
  for _ in 0..80 {
    history.push((if rng.below(4) == 0 { :second } else { :first }, likely_action(edit rng)))
  }

  check_history(history)
}

// A few proofs of the same claims are reworded and reviewed over and over, by everyone.
test "the server agrees with the model on who may accept a reworded proof" {
  set_time_limit(5m)
  var rng = random.new(u64(each(0..4))), history = List<(Project, Action)>()
  for at in 0..60 {
    (pick, by) = (Pick(rng.below(256)), Person.all[rng.below(3)])
    action: Action = match rng.below(8) {
      _ if at % 20 == 0 => :propose(by, pick, [Pick(rng.below(256)), Pick(rng.below(256))])
      0..=2 => :reword(by, pick)
      3 => :resend_statement(by, pick)
      4 => :review(by, pick, :rejected)
      else => :review(by, pick, :accepted)
    }

    history.push((:first, action))
  }

  check_history(history)
}

test "the server agrees with the model on who may do what with a proof that changes hands" {
  set_time_limit(5m)
  var rng = random.new(u64(each(0..4))), history = List<(Project, Action)>()
  for at in 0..60 {
    (pick, by) = (Pick(rng.below(256)), Person.all[rng.below(3)])
    action: Action = match rng.below(16) {
      _ if at % 15 == 0 => :propose(by, pick, [Pick(rng.below(256))])
      0..=6 => :hand_over(by, pick, Person.all[rng.below(3)])
      7 => :withdraw(by, pick)
      8 => :reword(by, pick)
      9 => :accept_old_version(pick)
      10 => :review(by, pick, :rejected)
      else => :review(by, pick, :accepted)
    }

    history.push((:first, action))
  }

  check_history(history)
}
