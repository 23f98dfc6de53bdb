// No route breaks the database's rules, so these tests send it statements of their own.
import keys
import sql
import server/scenarios
import server/test_db
import ./helpers { Team, add_account, expect_refusal, new_team, with_server }
import ./main

with scenarios
with Keys, keys.KeyChecks = helpers.server_keys()

// Sends the statements in one transaction, and returns "saved" or why they weren't.
fn outcome_of(statements: [Sql]) -> Text {
  with db.Pool = db.new_pool(), db.Db = test_db.of_scene() {
    db.transaction(tx => {
      for statement in statements { tx.execute(db.unchecked(copy statement)) }
      "saved"
    }) catch e {
      "{e.detail()}"
    }
  }
}

fn expect_breaks(rule: Str, statements: [Sql]) { expect outcome_of(statements).contains(rule) }

// Eve writes one for each claim.
fn new_wordings(revision: Int) -> Sql {
  """
    insert into wording (project, claim_id, revision, statement, author)
    select project, id, {revision}, 'something else', 'eve' from claim
    """
}

// Eve proposes a proof of claim 1.
fn new_proof(id: Int, use_count: Int, revision: Int = 1, proposed_revision: Int = 1) -> Sql {
  """
    insert into proof
      (project, id, claim_id, revision, proposed_revision, use_count, argument, proposer, author)
    select project.id, {id}, 1, {revision}, {proposed_revision}, {use_count}, 'so', 'eve', 'eve'
    from project
    """
}

fn new_premise(proof_id: Int, claim_id: Int, revision: Int = 1, proposed_revision: Int = 1) -> Sql {
  """
    insert into premise (project, proof_id, claim_id, revision, proposed_revision)
    select id, {proof_id}, {claim_id}, {revision}, {proposed_revision} from project
    """
}

fn acceptance(number: Int, version: Int, reviewer: Str) -> Sql {
  """
    insert into review (project, proof_id, number, version, verdict, reviewer, comment)
    select project, id, {number}, {version}, 'accepted', {reviewer}, '' from proof
    """
}

test "an assumption can't name a future wording, or outlast a rewording" {
  with_server(() => {
    team = new_team()
    team.assume(team.add_claim("a"))
    expect_breaks("assumed_wording_exists", ["update claim set assumed_revision = 2"])
    expect_breaks("rewording_ends_assumption", [
      new_wordings(revision: 2),
      "update claim set revision = 2, assumed_revision = 2",
    ])
  })
}

test "a claim is at its latest wording, which can't be swapped for another" {
  with_server(() => {
    _ = new_team().add_claim("a")
    expect_breaks("claim_is_at_its_latest_wording", [new_wordings(revision: 2)])
    expect_breaks("claim_is_at_its_latest_wording", ["update claim set revision = 2"])
    expect_breaks("wording_is_kept", ["delete from wording", new_wordings(revision: 1)])
  })
}

// Proof 1 is of claim 1, uses claim 2, and has had one review.
fn team_with_accepted_proof() -> Team {
  team = new_team()
  _ = team.add_accepted(team.add_claim("a"), [team.add_claim("b")])
  team
}

test "only a review brings a suspended proof back, or changes the verdict on it" {
  with_server(() => {
    team = team_with_accepted_proof()
    for id in [1, 2] { team.reword(team.researcher, id) }
    expect_breaks("proof_is_as_reviewed", ["update proof set revision = 2"])
    expect_breaks("proof_is_as_reviewed", ["update premise set revision = 2"])
    expect_breaks("proof_is_as_reviewed", ["update proof set decision = 'rejected'"])
  })
}

fn second_review(version: Int, reviewer: Str) -> Sql { acceptance(2, version, reviewer) }

const counted: Sql = "update proof set review_count = 2"

// Counts the second review, and moves the proof to the present wordings.
const renewed: List<Sql> = [
  counted,
  "update proof set revision = (select revision from claim where id = 1)",
  "update premise set revision = (select revision from claim where id = 2)",
]

test "a review is a reviewer's, and of the wordings as they are when it's saved" {
  with_server(() => {
    team = team_with_accepted_proof()
    stale = team.version(1)
    team.reword(team.researcher, each(1, 2))
    fresh = team.version(1)
    expect_breaks("review_is_of_present_wordings", [second_review(stale, "team-lead"), counted])
    expect_breaks("review_is_of_present_wordings", [second_review(fresh, "team-lead")])
    expect_breaks("proof_is_as_reviewed", renewed + [second_review(stale, "team-lead")])
    expect_breaks("review_is_by_a_reviewer", renewed + [second_review(fresh, "admin")])
  })
}

test "no acceptance is for a wording that its reviewer wrote and its proposer didn't cite" {
  with_server(() => {
    team = team_with_accepted_proof()
    team.reword(team.lead, each(1, 2))
    accepted = renewed + [second_review(team.version(1), "team-lead")]
    expect_breaks("acceptance_has_a_second_person", accepted)
  })
}

test "no proof is accepted by its proposer, whoever its author is" {
  with_server(() => {
    _ = new_team().add_claim("a")
    expect_breaks("not_accepted_by_its_proposer", [
      """
        insert into proof (project, id, claim_id, revision, proposed_revision, use_count, argument,
          proposer, author, decision, review_count)
        select project, 1, 1, 1, 1, 0, 'so',
          'team-lead', 'eve', 'accepted', 1
        from claim
        """,
      acceptance(number: 1, version: 1, reviewer: "team-lead"),
    ])
  })
}

test "an acceptance outlasts a handover to its reviewer, who can't then give another" {
  with_server(() => {
    team = team_with_accepted_proof()
    expect outcome_of(["update proof set author = 'team-reviewer'"]) == "saved"
    expect team.proof_status(1) == "accepted"
    again = [second_review(team.version(1), "team-reviewer"), counted]
    expect_breaks("acceptance_is_not_by_the_author", again)
  })
}

test "a proof only goes to a member of its own project, and not once it's withdrawn" {
  with_server(() => {
    (team, _) = (team_with_accepted_proof(), new_team("other"))
    expect_breaks("proof_is_handed_to_a_member", ["update proof set author = 'other-lead'"])
    expect team.withdraw(team.researcher, 1).status() == 204
    expect_breaks("proof_is_handed_to_a_member", ["update proof set author = 'team-lead'"])
  })
}

// The rules take a count of 0 to mean that a proof has had no review.
test "a proof has no verdict without a review that it counts" {
  with_server(() => {
    team = new_team()
    _ = team.propose(team.add_claim("a"), [])
    expect_breaks("review_is_counted", [
      acceptance(number: 0, version: 99, reviewer: "team-reviewer"),
      "update proof set decision = 'accepted'",
    ])
    expect_breaks("verdict_has_a_review", ["update proof set decision = 'rejected'"])
  })
}

test "a withdrawal is final, even of a proof that was accepted" {
  with_server(() => {
    team = team_with_accepted_proof()
    _ = team.propose(1, [])
    for id in [1, 2] { expect team.withdraw(team.researcher, id).status() == 204 }

    expect_breaks("withdrawal_is_final", ["update proof set decision = 'accepted' where id = 1"])
    expect_breaks("withdrawal_is_final", ["update proof set decision = 'proposed' where id = 2"])
    expect_breaks("proof_is_kept", ["delete from proof where id = 2"])
  })
}

test "a proof keeps its argument, its claims and its reviews" {
  with_server(() => {
    team = team_with_accepted_proof()
    expect team.review(team.lead, 1, "rejected", team.version(1)).status() == 201
    _ = team.propose(1, [2])
    cases: List<(Text, Sql)> = [
      ("proof_keeps_its_content", "update proof set argument = 'something else'"),
      ("proof_keeps_its_content", "update proof set claim_id = 2"),
      (
        "proof_keeps_its_content",
        "update proof set decision = 'accepted', review_count = 1 where id = 1",
      ),
      ("proposer_is_final", "update proof set proposer = 'eve'"),
      ("premise_only_moves_forward", "update premise set claim_id = 1"),
      ("proof_has_its_premises", new_premise(proof_id: 2, claim_id: 1)),
      ("proof_has_its_premises", new_proof(id: 3, use_count: 1)),
      ("review_is_final", "update review set version = version + 1 where number = 1"),
      ("review_is_kept", "delete from review where number = 1"),
    ]

    for (rule, statement) in cases { expect_breaks(rule, [statement]) }
    expect_breaks("premise_is_kept", [
      "delete from premise where proof_id = 1",
      new_premise(proof_id: 1, claim_id: 1),
    ])
  })
}

test "a proof keeps the revisions that it was proposed for, which can't be future ones" {
  with_server(() => {
    team = team_with_accepted_proof()
    for id in [1, 2] { team.reword(team.researcher, id) }
    team.accept(1)
    expect_breaks("proof_citation_is_final", ["update proof set proposed_revision = 2"])
    expect_breaks("premise_citation_is_final", ["update premise set proposed_revision = 2"])
    expect_breaks("proof_cited_a_wording", [
      new_proof(id: 2, use_count: 0, revision: 2, proposed_revision: 3),
    ])
    expect_breaks("premise_cited_a_wording", [
      new_proof(id: 2, use_count: 1, revision: 2, proposed_revision: 2),
      new_premise(proof_id: 2, claim_id: 2, revision: 2, proposed_revision: 3),
    ])
  })
}

// ## Upgrades

const first_release_step_count = 13

// Starts the server on a database that the first release left with these rows, which it migrates.
fn with_upgraded_server(old_rows: Sql, scene: fn()) {
  test_db.run(main.main, Migrations.steps[..first_release_step_count], inserts: [old_rows], scene)
}

// Bo has reworded both claims, and then accepted Ann's proof. Bo has since reworded claim 2 again.
test "an older proof keeps its verdict, and was proposed for the revisions that it records" {
  old_rows: Sql = """
    insert into account (name) values ('ann'), ('bo');
    insert into st_seat (tenant, who, role) values ('p', 'ann', 'lead'), ('p', 'bo', 'reviewer');
    insert into project (id, title) values ('p', 'old');
    insert into claim (project, id, title, revision)
      values ('p', 1, 'a', 2), ('p', 2, 'b', 4);
    insert into wording (project, claim_id, revision, statement, author)
      select project, id, generate_series(1, revision), 'so', 'bo' from claim;
    insert into proof (project, id, claim_id, revision, use_count, argument, author)
      values ('p', 1, 1, 2, 1, 'clearly', 'ann');
    insert into premise (project, proof_id, claim_id, revision)
      values ('p', 1, 2, 3);
    insert into review (project, proof_id, number, verdict, reviewer, comment)
      values ('p', 1, 1, 'accepted', 'bo', '');
    update proof set decision = 'accepted', review_count = 1
    """

  with_upgraded_server(old_rows, () => {
    expect test_db.rows("select decision, proposed_revision from proof")
      == [[some("accepted"), some("2")]]
    expect test_db.rows("select proposed_revision from premise") == [[some("3")]]
    expect test_db.rows("select proposer, author from proof") == [[some("ann"), some("ann")]]
  })
}

test "reviews from before versions were saved keep their effect" {
  old_rows: Sql = """
    insert into account (name) values ('ann'), ('bo');
    insert into st_seat (tenant, who, role) values ('p', 'ann', 'lead');
    insert into project (id, title) values ('p', 'old');
    insert into claim (project, id, title, revision)
      values ('p', 1, 'a', 1), ('p', 2, 'b', 3);
    insert into wording (project, claim_id, revision, statement, author)
      select project, id, generate_series(1, revision), 'so', 'ann' from claim;
    insert into proof (project, id, claim_id, revision, use_count, argument, author)
      values ('p', 1, 1, 1, 1, 'clearly', 'ann');
    insert into premise (project, proof_id, claim_id, revision)
      values ('p', 1, 2, 2);
    insert into review (project, proof_id, number, verdict, reviewer, comment)
      values ('p', 1, 1, 'rejected', 'bo', ''), ('p', 1, 2, 'accepted', 'bo', '');
    update proof set decision = 'accepted', review_count = 2
    """

  with_upgraded_server(old_rows, () => {
    expect test_db.rows("select coalesce(version, 0) from review order by number")
      == [[some("0")], [some("4")]]
    expect test_db.rows("select decision from proof") == [[some("accepted")]]
  })
}

test "an older proof can be handed over, and its first author still can't accept it" {
  old_rows: Sql = """
    insert into account (name) values ('ann'), ('bo');
    insert into st_seat (tenant, who, role)
      values ('tenant:0123456789abcdef0123456789abcdef', 'ann', 'lead');
    insert into project (id, title) select tenant, 'old' from st_seat;
    insert into st_seat (tenant, who, role) select id, 'bo', 'reviewer' from project;
    insert into claim (project, id, title, revision)
      select id, 1, 'a', 1 from project;
    insert into wording (project, claim_id, revision, statement, author)
      select id, 1, 1, 'so', 'ann' from project;
    insert into proof (project, id, claim_id, revision, use_count, argument, author)
      select id, 1, 1, 1, 0, 'clearly', 'ann' from project;
    insert into review (project, proof_id, number, verdict, reviewer, comment)
      select id, 1, 1, 'accepted', 'bo', '' from project;
    update proof set decision = 'accepted', review_count = 1
    """

  with_upgraded_server(old_rows, () => {
    (ann, bo) = (add_account("ann"), add_account("bo"))
    path = "/projects/{ann.get("/projects").text_at("items.0.id")}"
    team = Team { path, lead: ann, reviewer: bo, researcher: bo }
    expect team.hand_over(ann, 1, "bo").status() == 204
    expect team.author(1) == "bo" and team.is_established(1)
    expect team.get("/proofs/1").text_at("proposer") == "ann"
    expect_refusal(team.review_now(ann, 1, "accepted"), 403, "own_proof")
  })
}

test "no token is stored for the admin, and one from an older build is dropped" {
  old_rows: Sql = """
    update account set token_hash = 'old';
    insert into account (name, token_hash) values ('ann', 'hers')
    """

  with_upgraded_server(old_rows, () => {
    expect test_db.rows("select name from account where token_hash is not null") == [[some("ann")]]
    expect_breaks("admin_has_no_stored_token", [
      "update account set token_hash = 'new' where name = 'admin'",
    ])
  })
}
