// The migrations, in the order that they run. The tests check every statement in the program
// against them. database/rules.stet has the rules that hold today, and these are today's tables:
//
//   account  name, token_hash
//   project  id, title
//   st_seat  n, tenant, who, role. It's the library's table of members, and a tenant is a project.
//   claim    project, id, title, revision, assumed_revision, is_goal
//   wording  project, claim_id, revision, statement, author, written_at
//   proof    project, id, claim_id, revision, proposed_revision, use_count, argument, proposer,
//            author, decision, review_count
//   premise  project, proof_id, claim_id, revision, proposed_revision
//   review   project, proof_id, number, version, verdict, reviewer, comment, reviewed_at
//
// A proof and each of its premises refer to a wording. `proposed_revision` is the one that its
// proposer cited, and can't be above `revision`, which is the one that it was last reviewed for.

import server/db
import server/db_rules
import server/idempotency_sql
import server/owned

part database/rules

pub type Migrations {}

// At startup the server runs any of these that it hasn't run before. To change a table, add a step
// at the end, and never edit one that has run. For a rule that spans rows, such as a total, add a
// step from server/db_rules to database/rules.stet, and list it here.
pub Migrations is db.Schema {
  steps = [
    // Another app has another id, so neither starts on the other's database.
    db.app_id("60fb2d7c88796291"),
    idempotency_sql.create_table,
    db.step(
      "create_account",
      """
        create table account (name text primary key, token_hash bytea unique);
        insert into account (name) values ('admin')
        """,
    ),
    owned.create_memberships_table,
    db.step(
      "create_project",
      """
        create table project (id text primary key, title text not null);
        alter table st_seat add foreign key (who) references account
        """,
    ),
    project_has_a_lead,
    db.step(
      "create_claim",
      """
        create table claim (
          project text not null references project,
          id bigint not null check (id >= 1),
          title text not null,
          revision bigint not null check (revision >= 1),
          primary key (project, id));
        create table wording (
          project text not null,
          claim_id bigint not null,
          revision bigint not null,
          statement text not null,
          author text not null,
          written_at timestamptz not null default now(),
          primary key (project, claim_id, revision),
          foreign key (project, claim_id) references claim)
        """,
    ),
    wording_is_final,
    revision_never_falls,
    db.step(
      "create_proof",
      """
        create table proof (
          project text not null,
          id bigint not null,
          claim_id bigint not null,
          revision bigint not null,
          use_count integer not null,
          argument text not null,
          author text not null,
          decision text not null default 'proposed',
          primary key (project, id),
          foreign key (project, claim_id, revision) references wording);
        create index proof_by_claim on proof (project, claim_id);
        create table premise (
          project text not null,
          proof_id bigint not null,
          claim_id bigint not null,
          revision bigint not null,
          primary key (project, proof_id, claim_id),
          foreign key (project, proof_id) references proof,
          foreign key (project, claim_id, revision) references wording);
        create index premise_by_claim on premise (project, claim_id)
        """,
    ),
    db.step(
      "create_review",
      """
        alter table proof add review_count bigint not null default 0;
        create table review (
          project text not null,
          proof_id bigint not null,
          number bigint not null,
          verdict text not null,
          reviewer text not null,
          comment text not null,
          reviewed_at timestamptz not null default now(),
          primary key (project, proof_id, number),
          foreign key (project, proof_id) references proof)
        """,
    ),
    dropped_accepted_by_someone_else,
    db.step(
      "add_declarations",
      "alter table claim add assumed_revision bigint, add is_goal boolean not null default false",
    ),
    check_assumed_revision,
    rewording_ends_assumption,
    claim_is_at_its_latest_wording,
    wording_is_kept,

    // `version` is the one that the reviewer sent, as in standing.stet. It's only null for an old
    // review that another had already replaced. An older build doesn't save it, so can't review.
    db.step(
      "add_review_version",
      """
        alter table review add version bigint;
        update review set version = review.number - 1 + proof.revision + (
          select coalesce(sum(premise.revision), 0) from premise
          where premise.project = proof.project and premise.proof_id = proof.id)
        from proof
        where proof.project = review.project and proof.id = review.proof_id
          and proof.review_count = review.number
        """,
    ).block_rollback(),
    proof_is_as_reviewed,
    review_is_of_present_wordings,
    review_is_by_a_reviewer,
    withdrawal_is_final,
    dropped_proof_only_moves_forward,
    premise_only_moves_forward,
    proof_has_its_premises,
    review_is_final,
    proof_is_kept,
    premise_is_kept,
    review_is_kept,
    check_admin_token,
    check_review_number,
    check_unreviewed_proof,

    // An older proof is given the revisions that it records now. A table can't be altered while the
    // rules are waiting to check its rows, so `set constraints` has them do that first.
    db.step(
      "add_proof_proposed_revision",
      """
        alter table proof add proposed_revision bigint;
        update proof set proposed_revision = revision;
        set constraints all immediate;
        alter table proof alter proposed_revision set not null,
          add constraint proof_cited_a_wording check (proposed_revision between 1 and revision)
        """,
    ).block_rollback(),
    db.step(
      "add_premise_proposed_revision",
      """
        alter table premise add proposed_revision bigint;
        update premise set proposed_revision = revision;
        set constraints all immediate;
        alter table premise alter proposed_revision set not null,
          add constraint premise_cited_a_wording check (proposed_revision between 1 and revision)
        """,
    ),
    proof_citation_is_final,
    premise_citation_is_final,
    acceptance_has_a_second_person,

    // No older proof has changed hands, so its author proposed it.
    db.step(
      "add_proof_proposer",
      """
        alter table proof add proposer text;
        update proof set proposer = author;
        set constraints all immediate;
        alter table proof alter proposer set not null
        """,
    ).block_rollback(),
    proposer_is_final,
    not_accepted_by_its_proposer,
    proof_is_handed_to_a_member,
    proof_keeps_its_content,
    db_rules.drop("proof_only_moves_forward"),
    acceptance_is_not_by_the_author,
    db_rules.drop("accepted_by_someone_else"),
  ]
}

// ## Rules that no longer hold
// Later steps drop these. They're only here because a step that has run can't be removed.

// `not_accepted_by_its_proposer` and `acceptance_is_not_by_the_author` replaced this.
const dropped_accepted_by_someone_else = db_rules.always(
  "accepted_by_someone_else",
  "proof",
  """
    decision <> 'accepted' or exists (
      select 1 from review
      where project = proof.project and proof_id = proof.id and number = proof.review_count
        and verdict = 'accepted' and reviewer <> proof.author)
    """,
)

// `proof_keeps_its_content` replaced this, and lets the author change.
const dropped_proof_only_moves_forward = db_rules.on_update(
  "proof_only_moves_forward",
  "proof",
  """
    new.project = old.project and new.id = old.id and new.claim_id = old.claim_id
      and new.use_count = old.use_count and new.argument = old.argument and new.author = old.author
      and new.revision >= old.revision and new.review_count >= old.review_count
    """,
)
