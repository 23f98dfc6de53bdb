// What the scenes share. A scene runs the real server beside an empty database, on a simulated
// network and clock. A helper that returns a Reply only sends its request, and leaves the test to
// judge it. Any other fails the scene unless its request succeeds.
import json
import keys { FakeKeys }
import server/db { Schema }
import server/scenarios { Reply, TestClient, as_user }
import server/test_db
import ./database
import ./main
import ./standing { Citation }

const admin_token: Str = "the admin's token for tests"

// The test database accepts any client, so its password is empty.
pub fn server_keys() -> FakeKeys {
  FakeKeys.with_keys([("DATABASE_URL", "".bytes), ("ADMIN_TOKEN", admin_token.bytes)])
}

pub fn with_server(scene: fn()) { test_db.run(main.main, database.Migrations.steps, scene) }

fn with_token(name: Str, token: Str) -> TestClient {
  as_user(name).with_header("authorization", "Bearer {token}")
}

pub fn admin() -> TestClient { with_token("admin", admin_token) }

pub fn add_account(name: Str) -> TestClient {
  with_token(name, admin().post("/accounts/{name}/token", "").text_at("token"))
}

pub fn expect_refusal(reply: Reply, status: Int, code: Str) {
  expect reply.status() == status and reply.text_at("code") == code
}

pub fn expect_own_wording(reply: Reply, claim_id: Int) {
  expect_refusal(reply, 403, "own_wording")
  expect reply.text_at("error").contains("claim {claim_id} ")
}

pub fn item_ids(list: Reply) -> List<Int> {
  expect list.status() == 200
  List.filled_by(list.int_at("items.size"), at => list.int_at("items.{at}.id"))
}

// A project with a member in each role. Their names begin with the project's title.
pub data Team { path: Text, lead: TestClient, reviewer: TestClient, researcher: TestClient }

pub fn new_team(title: Str = "team") -> Team {
  lead = add_account("{title}-lead")
  id = lead.post("/projects", json.object().put("title", title).finish()).text_at("id")
  team = Team {
    path: "/projects/{id}",
    lead,
    reviewer: add_account("{title}-reviewer"),
    researcher: add_account("{title}-researcher"),
  }

  for role in ["reviewer", "researcher"] {
    expect team.set_role(team.lead, "{title}-{role}", role).status() == 204
  }

  team
}

// Their titles are "c1", "c2" and so on.
pub fn team_with_claims(count: Int) -> Team {
  team = new_team()
  for id in 1..=count { expect team.add_claim("c{id}") == id }
  team
}

pub fn Team.set_role(self, by: TestClient, name: Str, role: Str) -> Reply {
  by.put("{@path}/members/{name}", json.object().put("role", role).finish())
}

pub fn Team.add_member(self, name: Str, role: Str) -> TestClient {
  added = add_account(name)
  expect @set_role(@lead, name, role).status() == 204
  added
}

pub fn Team.remove_member(self, by: TestClient, name: Str) -> Reply {
  by.delete("{@path}/members/{name}")
}

pub fn Team.leave(self, member: TestClient) -> Reply { @remove_member(member, member.name) }

pub fn Team.get(self, path: Str) -> Reply { @researcher.get("{@path}{path}") }

pub fn Team.add_claim(self, title: Str) -> Int {
  body = json.object().put("title", title).put("statement", "{title} holds").finish()
  @researcher.post("{@path}/claims", body).int_at("id")
}

pub fn Team.retitle(self, by: TestClient, id: Int, title: Str) -> Reply {
  by.put("{@path}/claims/{id}/title", json.object().put("title", title).finish())
}

pub fn Team.revision(self, id: Int) -> Int { @get("/claims/{id}").int_at("revision") }

pub fn Team.send_statement(self, by: TestClient, id: Int, revision: Int, statement: Str) -> Reply {
  body = json.object().put("revision", revision).put("statement", statement).finish()
  by.put("{@path}/claims/{id}/statement", body)
}

// Gives the claim a new wording, for a test that doesn't care which.
pub fn Team.reword(self, by: TestClient, id: Int) {
  revision = @revision(id)
  expect @send_statement(by, id, revision, "what follows wording {revision}").status() == 200
}

fn Team.cite(self, id: Int) -> Citation { Citation { id, revision: @revision(id) } }

pub fn Team.proof_body(self, proves: Int, uses: [Int]) -> Text {
  json.object()
    .put("proves", @cite(proves))
    .put("uses", uses.map(id => @cite(id)))
    .put("argument", "{@researcher.name} says so")
    .finish()
}

pub fn Team.propose(self, proves: Int, uses: [Int]) -> Int {
  @researcher.post("{@path}/proofs", @proof_body(proves, uses)).int_at("id")
}

pub fn Team.proof_status(self, id: Int) -> Text { @get("/proofs/{id}").text_at("status") }

pub fn Team.version(self, id: Int) -> Int { @get("/proofs/{id}").int_at("version") }

pub fn Team.author(self, id: Int) -> Text { @get("/proofs/{id}").text_at("author") }

pub fn Team.withdraw(self, by: TestClient, id: Int) -> Reply { by.delete("{@path}/proofs/{id}") }

pub fn Team.hand_over(self, by: TestClient, id: Int, name: Str) -> Reply {
  by.put("{@path}/proofs/{id}/author", json.object().put("name", name).finish())
}

pub fn Team.review(self, by: TestClient, id: Int, verdict: Str, version: Int) -> Reply {
  body = json.object().put("verdict", verdict).put("version", version).finish()
  by.post("{@path}/proofs/{id}/reviews", body)
}

pub fn Team.review_now(self, by: TestClient, id: Int, verdict: Str) -> Reply {
  @review(by, id, verdict, @version(id))
}

pub fn Team.accept(self, id: Int) {
  expect @review_now(@reviewer, id, "accepted").status() == 201
}

pub fn Team.add_accepted(self, proves: Int, uses: [Int]) -> Int {
  id = @propose(proves, uses)
  @accept(id)
  id
}

pub fn Team.assume(self, id: Int) {
  body = json.object().put("revision", @revision(id)).finish()
  expect @lead.put("{@path}/assumptions/{id}", body).status() == 204
}

pub fn Team.make_goal(self, id: Int) { expect @lead.put("{@path}/goals/{id}", "").status() == 204 }

pub fn Team.add_goal(self, title: Str) -> Int {
  id = @add_claim(title)
  @make_goal(id)
  id
}

pub fn Team.is_established(self, id: Int) -> Bool {
  @get("/claims/{id}").text_at("status") == "established"
}

// Writes a plan with each entry's `blocks` in parentheses, as in "prove 2 (1); review 1 (1)".
pub fn Team.plan(self, path: Str = "/claims/1/plan") -> Text {
  reply = @get(path)
  var lists = List<Text>()
  for (list, key) in [("prove", "id"), ("review", "proof"), ("assumes", "id")] {
    var entries = List<Text>()
    for at in 0..reply.int_at("{list}.size") {
      entry = "{reply.int_at("{list}.{at}.{key}")} ({reply.int_at("{list}.{at}.blocks")})"
      is_circular = list == "prove" and reply.json_at("prove.{at}.circular") != "false"
      entries.push(if is_circular { "{entry} circular" } else { entry })
    }

    if not entries.is_empty() { lists.push("{list} {entries.join(", ")}") }
  }

  lists.join("; ")
}
