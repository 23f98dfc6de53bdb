// No route breaks the database's rules, so these tests send it statements of their own.
import keys
import sql
import server/scenarios
import server/test_db
import ./helpers { Team, add_account, expect_refusal, new_team, with_server }
import ./main

with scenarios
with Keys, keys.KeyChecks = helpers.server_keys()

// Sends the statements in one transaction, and returns "saved" or why they weren't.
fn outcome_of(statements: [Sql]) -> Text {
  with db.Pool = db.new_pool(), db.Db = test_db.of_scene() {
    db.transaction(tx => {
      for statement in statements { tx.execute(db.unchecked(copy statement)) }
      "saved"
    }) catch e {
      "{e.detail()}"
    }
  }
}

fn expect_refused(rule: Str, statements: [Sql]) { expect outcome_of(statements).contains(rule) }

const second_wordings: Sql = "insert into wording select project, id, 2, 'more', 'eve' from claim"

test "an assumption can't name a future wording, or outlast a rewording" {
  with_server(() => {
    team = new_team()
    team.assume(team.add_claim("a"))
    expect_refused("assumed_wording_exists", ["update claim set assumed_revision = 2"])
    expect_refused("rewording_ends_assumption", [
      second_wordings,
      "update claim set revision = 2, assumed_revision = 2",
    ])
  })
}

test "a claim is at its latest wording, which can't be swapped for another" {
  with_server(() => {
    _ = new_team().add_claim("a")
    expect_refused("claim_is_at_its_latest_wording", [second_wordings])
    expect_refused("claim_is_at_its_latest_wording", ["update claim set revision = 2"])
    expect_refused("wording_is_kept", [
      "delete from wording",
      "insert into wording select project, id, 1, 'false', 'eve' from claim",
    ])
  })
}

// Proof 1 is of claim 1, uses claim 2, and has had one review.
fn team_with_accepted_proof() -> Team {
  team = new_team()
  _ = team.add_accepted(team.add_claim("a"), [team.add_claim("b")])
  team
}

test "only a review brings a suspended proof back, or changes the verdict on it" {
  with_server(() => {
    team = team_with_accepted_proof()
    for id in [1, 2] { team.reword(team.researcher, id) }
    expect_refused("proof_is_as_reviewed", ["update proof set revision = 2"])
    expect_refused("proof_is_as_reviewed", ["update premise set revision = 2"])
    expect_refused("proof_is_as_reviewed", ["update proof set decision = 'rejected'"])
  })
}

fn second_review(version: Int, reviewer: Str) -> Sql {
  """
    insert into review (project, proof_id, number, version, verdict, reviewer, comment)
    select project, id, 2, {version}, 'accepted', {reviewer}, '' from proof
    """
}

const counted: Sql = "update proof set review_count = 2"

// Counts the second review, and moves the proof to the present wordings.
const renewed: List<Sql> = [
  counted,
  "update proof set revision = (select revision from claim where id = 1)",
  "update premise set revision = (select revision from claim where id = 2)",
]

test "a review is a reviewer's, and of the wordings as they are when it's saved" {
  with_server(() => {
    team = team_with_accepted_proof()
    stale = team.version(1)
    team.reword(team.researcher, each(1, 2))
    fresh = team.version(1)
    expect_refused("review_is_of_present_wordings", [second_review(stale, "team-lead"), counted])
    expect_refused("review_is_of_present_wordings", [second_review(fresh, "team-lead")])
    expect_refused("proof_is_as_reviewed", renewed + [second_review(stale, "team-lead")])
    expect_refused("review_is_by_a_reviewer", renewed + [second_review(fresh, "admin")])
  })
}

test "no acceptance is for a wording that its reviewer wrote and its author didn't cite" {
  with_server(() => {
    team = team_with_accepted_proof()
    team.reword(team.lead, each(1, 2))
    accepted = renewed + [second_review(team.version(1), "team-lead")]
    expect_refused("acceptance_has_a_second_person", accepted)
  })
}

test "no proof is accepted by its proposer, whoever its author is" {
  with_server(() => {
    _ = new_team().add_claim("a")
    expect_refused("not_accepted_by_its_proposer", [
      "insert into proof select project, 1, 1, 1, 0, 'so', 'eve', 'accepted', 1, 1, 'team-lead' from claim",
      """
        insert into review (project, proof_id, number, version, verdict, reviewer, comment)
        select project, id, 1, 1, 'accepted', proposer, '' from proof
        """,
    ])
  })
}

test "an acceptance outlasts a handover to its reviewer, who can't then give another" {
  with_server(() => {
    team = team_with_accepted_proof()
    expect outcome_of(["update proof set author = 'team-reviewer'"]) == "saved"
    expect team.proof_status(1) == "accepted"
    again = [second_review(team.version(1), "team-reviewer"), counted]
    expect_refused("acceptance_is_not_by_the_author", again)
  })
}

test "a proof only goes to a member of its own project, and not once it's withdrawn" {
  with_server(() => {
    (team, _) = (team_with_accepted_proof(), new_team("other"))
    expect_refused("proof_is_handed_to_a_member", ["update proof set author = 'other-lead'"])
    expect team.withdraw(team.researcher, 1).status() == 204
    expect_refused("proof_is_handed_to_a_member", ["update proof set author = 'team-lead'"])
  })
}

// The rules take a count of 0 to mean that a proof has had no review.
test "a proof has no verdict without a review that it counts" {
  with_server(() => {
    team = new_team()
    _ = team.propose(team.add_claim("a"), [])
    expect_refused("review_is_counted", [
      """
        insert into review (project, proof_id, number, version, verdict, reviewer, comment)
        select project, id, 0, 99, 'accepted', 'team-reviewer', '' from proof
        """,
      "update proof set decision = 'accepted'",
    ])
    expect_refused("verdict_has_a_review", ["update proof set decision = 'rejected'"])
  })
}

test "a withdrawal is final, even of a proof that was accepted" {
  with_server(() => {
    team = team_with_accepted_proof()
    _ = team.propose(1, [])
    for id in [1, 2] { expect team.withdraw(team.researcher, id).status() == 204 }

    expect_refused("withdrawal_is_final", ["update proof set decision = 'accepted' where id = 1"])
    expect_refused("withdrawal_is_final", ["update proof set decision = 'proposed' where id = 2"])
    expect_refused("proof_is_kept", ["delete from proof where id = 2"])
  })
}

test "a proof keeps its argument, its claims and its reviews" {
  with_server(() => {
    team = team_with_accepted_proof()
    expect team.review(team.lead, 1, "rejected", team.version(1)).status() == 201
    _ = team.propose(1, [2])
    cases: List<(Text, Sql)> = [
      ("proof_keeps_its_content", "update proof set argument = 'something else'"),
      ("proof_keeps_its_content", "update proof set claim_id = 2"),
      (
        "proof_keeps_its_content",
        "update proof set decision = 'accepted', review_count = 1 where id = 1",
      ),
      ("proposer_is_final", "update proof set proposer = 'eve'"),
      ("premise_only_moves_forward", "update premise set claim_id = 1"),
      (
        "proof_has_its_premises",
        "insert into premise select project, 2, 1, 1, 1 from claim where id = 1",
      ),
      (
        "proof_has_its_premises",
        "insert into proof select project, 3, 1, 1, 1, 'so', 'eve', 'proposed', 0, 1, 'eve' from claim where id = 1",
      ),
      ("review_is_final", "update review set version = version + 1 where number = 1"),
      ("review_is_kept", "delete from review where number = 1"),
    ]

    for (rule, statement) in cases { expect_refused(rule, [statement]) }
    expect_refused("premise_is_kept", [
      "delete from premise where proof_id = 1",
      "insert into premise select project, 1, 1, 1, 1 from claim where id = 1",
    ])
  })
}

test "a proof keeps the revisions that it was proposed for, which can't be future ones" {
  with_server(() => {
    team = team_with_accepted_proof()
    for id in [1, 2] { team.reword(team.researcher, id) }
    team.accept(1)
    expect_refused("proof_citation_is_final", ["update proof set proposed_revision = 2"])
    expect_refused("premise_citation_is_final", ["update premise set proposed_revision = 2"])
    expect_refused("proof_cited_a_wording", [
      "insert into proof select project, 2, 1, 2, 0, 'so', 'eve', 'proposed', 0, 3, 'eve' from proof",
    ])
    expect_refused("premise_cited_a_wording", [
      "insert into proof select project, 2, 1, 2, 1, 'so', 'eve', 'proposed', 0, 2, 'eve' from proof",
      "insert into premise select project, 2, 2, 2, 3 from premise",
    ])
  })
}

// Bo has reworded both claims, and then accepted Ann's proof. Bo has since reworded claim 2 again.
test "an older proof keeps its verdict, and was proposed for the revisions that it records" {
  old_rows: List<Sql> = [
    """
      insert into account values ('ann', null), ('bo', null);
      insert into st_seat (tenant, who, role) values ('p', 'ann', 'lead'), ('p', 'bo', 'reviewer');
      insert into project values ('p', 'old');
      insert into claim values ('p', 1, 'a', 2), ('p', 2, 'b', 4);
      insert into wording select project, id, generate_series(1, revision), 'so', 'bo' from claim;
      insert into proof values ('p', 1, 1, 2, 1, 'clearly', 'ann');
      insert into premise values ('p', 1, 2, 3);
      insert into review values ('p', 1, 1, 'accepted', 'bo', '');
      update proof set decision = 'accepted', review_count = 1
      """,
  ]

  test_db.run(main.main, Migrations.steps[..13], inserts: old_rows, () => {
    expect test_db.rows("select decision, proposed_revision from proof")
      == [[some("accepted"), some("2")]]
    expect test_db.rows("select proposed_revision from premise") == [[some("3")]]
    expect test_db.rows("select proposer, author from proof") == [[some("ann"), some("ann")]]
  })
}

test "reviews from before versions were saved keep their effect" {
  old_rows: List<Sql> = [
    """
      insert into account values ('ann', null), ('bo', null);
      insert into st_seat (tenant, who, role) values ('p', 'ann', 'lead');
      insert into project values ('p', 'old');
      insert into claim values ('p', 1, 'a', 1), ('p', 2, 'b', 3);
      insert into wording select project, id, generate_series(1, revision), 'so', 'ann' from claim;
      insert into proof values ('p', 1, 1, 1, 1, 'clearly', 'ann');
      insert into premise values ('p', 1, 2, 2);
      insert into review values ('p', 1, 1, 'rejected', 'bo', ''), ('p', 1, 2, 'accepted', 'bo', '');
      update proof set decision = 'accepted', review_count = 2
      """,
  ]

  // The first release had 13 steps.
  test_db.run(main.main, Migrations.steps[..13], inserts: old_rows, () => {
    expect test_db.rows("select coalesce(version, 0) from review order by number")
      == [[some("0")], [some("4")]]
    expect test_db.rows("select decision from proof") == [[some("accepted")]]
  })
}

test "an older proof can be handed over, and its first author still can't accept it" {
  old_rows: List<Sql> = [
    """
      insert into account values ('ann', null), ('bo', null);
      insert into st_seat (tenant, who, role)
        values ('tenant:0123456789abcdef0123456789abcdef', 'ann', 'lead');
      insert into project select tenant, 'old' from st_seat;
      insert into st_seat (tenant, who, role) select id, 'bo', 'reviewer' from project;
      insert into claim select id, 1, 'a', 1 from project;
      insert into wording select id, 1, 1, 'so', 'ann' from project;
      insert into proof select id, 1, 1, 1, 0, 'clearly', 'ann' from project;
      insert into review select id, 1, 1, 'accepted', 'bo', '' from project;
      update proof set decision = 'accepted', review_count = 1
      """,
  ]

  test_db.run(main.main, Migrations.steps[..13], inserts: old_rows, () => {
    (ann, bo) = (add_account("ann"), add_account("bo"))
    path = "/projects/{ann.get("/projects").text_at("items.0.id")}"
    team = Team { path, lead: ann, reviewer: bo, researcher: bo }
    expect team.hand_over(ann, 1, "bo").status() == 204
    expect team.author(1) == "bo" and team.is_established(1)
    expect team.get("/proofs/1").text_at("proposer") == "ann"
    expect_refusal(team.review_now(ann, 1, "accepted"), 403, "own_proof")
  })
}

test "no token is stored for the admin, and one from an older build is dropped" {
  old_rows: List<Sql> = [
    "update account set token_hash = 'old'; insert into account values ('ann', 'hers')",
  ]

  test_db.run(main.main, Migrations.steps[..13], inserts: old_rows, () => {
    expect test_db.rows("select name from account where token_hash is not null") == [[some("ann")]]
    expect_refused("admin_has_no_stored_token", [
      "update account set token_hash = 'new' where name = 'admin'",
    ])
  })
}
