// The tables. The tests check every statement in the program against them.
import server/db
import server/db_rules
import server/idempotency_sql
import server/owned

pub type Migrations {}

// At startup the server runs any of these that it hasn't run before. To change a table, add a step
// at the end, and never edit one that has run. For a rule that spans rows, such as a total, add a
// step from server/db_rules.
pub Migrations is db.Schema {
  steps = [
    // Another app has another id, so neither starts on the other's database.
    db.app_id("60fb2d7c88796291"),
    idempotency_sql.create_table,
    db.step(
      "create_account",
      """
        create table account (name text primary key, token_hash bytea unique);
        insert into account (name) values ('admin')
        """,
    ),
    owned.create_memberships_table,
    db.step(
      "create_project",
      """
        create table project (id text primary key, title text not null);
        alter table st_seat add foreign key (who) references account
        """,
    ),
    db_rules.always(
      "project_has_a_lead",
      "project",
      "exists (select 1 from st_seat where tenant = project.id and role = 'lead')",
      message: "A project needs a lead.",
    ),
    db.step(
      "create_claim",
      """
        create table claim (
          project text not null references project,
          id bigint not null check (id >= 1),
          title text not null,
          revision bigint not null check (revision >= 1),
          primary key (project, id));
        create table wording (
          project text not null,
          claim_id bigint not null,
          revision bigint not null,
          statement text not null,
          author text not null,
          written_at timestamptz not null default now(),
          primary key (project, claim_id, revision),
          foreign key (project, claim_id) references claim)
        """,
    ),
    db_rules.on_update("wording_is_final", "wording", "false"),
    db_rules.on_update("revision_never_falls", "claim", "new.revision >= old.revision"),
    db.step(
      "create_proof",
      """
        create table proof (
          project text not null,
          id bigint not null,
          claim_id bigint not null,
          revision bigint not null,
          use_count integer not null,
          argument text not null,
          author text not null,
          decision text not null default 'proposed',
          primary key (project, id),
          foreign key (project, claim_id, revision) references wording);
        create index proof_by_claim on proof (project, claim_id);
        create table premise (
          project text not null,
          proof_id bigint not null,
          claim_id bigint not null,
          revision bigint not null,
          primary key (project, proof_id, claim_id),
          foreign key (project, proof_id) references proof,
          foreign key (project, claim_id, revision) references wording);
        create index premise_by_claim on premise (project, claim_id)
        """,
    ),
    db.step(
      "create_review",
      """
        alter table proof add review_count bigint not null default 0;
        create table review (
          project text not null,
          proof_id bigint not null,
          number bigint not null,
          verdict text not null,
          reviewer text not null,
          comment text not null,
          reviewed_at timestamptz not null default now(),
          primary key (project, proof_id, number),
          foreign key (project, proof_id) references proof)
        """,
    ),
    db_rules.always(
      "accepted_by_someone_else",
      "proof",
      """
        decision <> 'accepted' or exists (
          select 1 from review
          where project = proof.project and proof_id = proof.id and number = proof.review_count
            and verdict = 'accepted' and reviewer <> proof.author)
        """,
    ),
    db.step(
      "add_declarations",
      "alter table claim add assumed_revision bigint, add is_goal boolean not null default false",
    ),

    // ## An assumption is for a wording that its lead could read

    db.step(
      "check_assumed_revision",
      "alter table claim add constraint assumed_wording_exists check (assumed_revision between 1 and revision)",
    ),
    db_rules.on_update(
      "rewording_ends_assumption",
      "claim",
      "new.revision = old.revision or new.assumed_revision is distinct from new.revision",
    ),

    // Proofs refer to wordings, so this keeps them from naming a future revision too.
    db_rules.always(
      "claim_is_at_its_latest_wording",
      "claim",
      "revision = (select max(revision) from wording where project = claim.project and claim_id = claim.id)",
    ),
    db_rules.on_delete("wording_is_kept", "wording", "false"),

    // ## A proof's revisions are those that its latest reviewer read

    // `version` is the one that the reviewer sent, as in standing.stet. It's only null for an old
    // review that another had already replaced. An older build doesn't save it, so can't review.
    db.step(
      "add_review_version",
      """
        alter table review add version bigint;
        update review set version = review.number - 1 + proof.revision + (
          select coalesce(sum(premise.revision), 0) from premise
          where premise.project = proof.project and premise.proof_id = proof.id)
        from proof
        where proof.project = review.project and proof.id = review.proof_id
          and proof.review_count = review.number
        """,
    ).block_rollback(),
    db_rules.always(
      "proof_is_as_reviewed",
      "proof",
      """
        review_count = 0 or exists (
          select 1 from review
          where project = proof.project and proof_id = proof.id and number = proof.review_count
            and proof.decision in (verdict, 'withdrawn')
            and version = number - 1 + proof.revision + (
              select coalesce(sum(revision), 0) from premise
              where project = proof.project and proof_id = proof.id))
        """,
    ),

    // With the rule above, this refuses a review whose version is out of date when it commits.
    db_rules.on_insert(
      "review_is_of_present_wordings",
      "review",
      """
        exists (
          select 1 from proof join claim on claim.project = proof.project and claim.id = proof.claim_id
          where proof.project = new.project and proof.id = new.proof_id
            and proof.review_count = new.number and proof.decision = new.verdict
            and proof.revision = claim.revision)
        and not exists (
          select 1 from premise
          where premise.project = new.project and premise.proof_id = new.proof_id
            and premise.revision <> (
              select revision from claim where project = premise.project and id = premise.claim_id))
        """,
    ),
    db_rules.on_insert(
      "review_is_by_a_reviewer",
      "review",
      """
        exists (
          select 1 from st_seat
          where tenant = new.project and who = new.reviewer and role in ('reviewer', 'lead'))
        """,
    ),

    // ## What's been proposed, reviewed or withdrawn stays so

    db_rules.on_update(
      "withdrawal_is_final",
      "proof",
      "old.decision <> 'withdrawn' or new.decision = 'withdrawn'",
    ),
    db_rules.on_update(
      "proof_only_moves_forward",
      "proof",
      """
        new.project = old.project and new.id = old.id and new.claim_id = old.claim_id
          and new.use_count = old.use_count and new.argument = old.argument and new.author = old.author
          and new.revision >= old.revision and new.review_count >= old.review_count
        """,
    ),
    db_rules.on_update(
      "premise_only_moves_forward",
      "premise",
      """
        new.project = old.project and new.proof_id = old.proof_id and new.claim_id = old.claim_id
          and new.revision >= old.revision
        """,
    ),

    // A proof that had lost its premises would establish its claim outright.
    db_rules.always(
      "proof_has_its_premises",
      "proof",
      "use_count = (select count(*) from premise where project = proof.project and proof_id = proof.id)",
    ),
    db_rules.on_update("review_is_final", "review", "false"),
    db_rules.on_delete("proof_is_kept", "proof", "false"),
    db_rules.on_delete("premise_is_kept", "premise", "false"),
    db_rules.on_delete("review_is_kept", "review", "false"),

    // ## An account has one token, and the admin's is a setting

    db.step(
      "check_admin_token",
      """
        update account set token_hash = null where name = 'admin';
        alter table account add constraint admin_has_no_stored_token
          check (name <> 'admin' or token_hash is null)
        """,
    ),

    // ## A count of 0 reviews, which `proof_is_as_reviewed` lets off, means that there's no verdict

    db.step(
      "check_review_number",
      "alter table review add constraint review_is_counted check (number >= 1)",
    ),
    db.step(
      "check_unreviewed_proof",
      """
        alter table proof add constraint verdict_has_a_review
          check (review_count >= 1 or decision in ('proposed', 'withdrawn'))
        """,
    ),

    // ## A proof keeps the revisions that its proposer cited, which no review moves

    // An older proof is given those that it records now. A table can't be altered while the rules
    // are waiting to check its rows, so `set constraints` has them do that first.
    db.step(
      "add_proof_proposed_revision",
      """
        alter table proof add proposed_revision bigint;
        update proof set proposed_revision = revision;
        set constraints all immediate;
        alter table proof alter proposed_revision set not null,
          add constraint proof_cited_a_wording check (proposed_revision between 1 and revision)
        """,
    ).block_rollback(),
    db.step(
      "add_premise_proposed_revision",
      """
        alter table premise add proposed_revision bigint;
        update premise set proposed_revision = revision;
        set constraints all immediate;
        alter table premise alter proposed_revision set not null,
          add constraint premise_cited_a_wording check (proposed_revision between 1 and revision)
        """,
    ),
    db_rules.on_update(
      "proof_citation_is_final",
      "proof",
      "new.proposed_revision = old.proposed_revision",
    ),
    db_rules.on_update(
      "premise_citation_is_final",
      "premise",
      "new.proposed_revision = old.proposed_revision",
    ),

    // Each wording that a new acceptance is for was cited by the proof's proposer, or written by
    // someone other than the reviewer. By `review_is_of_present_wordings`, those are the wordings
    // that the proof and its premises record.
    db_rules.on_insert(
      "acceptance_has_a_second_person",
      "review",
      """
        new.verdict <> 'accepted' or not exists (
          select 1 from proof
          where proof.project = new.project and proof.id = new.proof_id
            and proof.revision <> proof.proposed_revision and new.reviewer = (
              select author from wording
              where project = proof.project and claim_id = proof.claim_id and revision = proof.revision))
        and not exists (
          select 1 from premise
          where premise.project = new.project and premise.proof_id = new.proof_id
            and premise.revision <> premise.proposed_revision and new.reviewer = (
              select author from wording
              where project = premise.project and claim_id = premise.claim_id and revision = premise.revision))
        """,
    ),

    // ## A proof keeps its proposer, who can never accept it

    // No older proof has changed hands, so its author proposed it.
    db.step(
      "add_proof_proposer",
      """
        alter table proof add proposer text;
        update proof set proposer = author;
        set constraints all immediate;
        alter table proof alter proposer set not null
        """,
    ).block_rollback(),
    db_rules.on_update("proposer_is_final", "proof", "new.proposer = old.proposer"),
    db_rules.always(
      "not_accepted_by_its_proposer",
      "proof",
      """
        decision <> 'accepted' or exists (
          select 1 from review
          where project = proof.project and proof_id = proof.id and number = proof.review_count
            and verdict = 'accepted' and reviewer <> proof.proposer)
        """,
    ),

    // ## A proof that isn't withdrawn can be handed over, to a present member

    db_rules.on_update(
      "proof_is_handed_to_a_member",
      "proof",
      """
        new.author = old.author or (old.decision <> 'withdrawn' and exists (
          select 1 from st_seat where tenant = new.project and who = new.author))
        """,
    ),

    // This is `proof_only_moves_forward`, without the author.
    db_rules.on_update(
      "proof_keeps_its_content",
      "proof",
      """
        new.project = old.project and new.id = old.id and new.claim_id = old.claim_id
          and new.use_count = old.use_count and new.argument = old.argument
          and new.revision >= old.revision and new.review_count >= old.review_count
        """,
    ),
    db_rules.drop("proof_only_moves_forward"),

    // An acceptance stands if the proof is later handed to its reviewer. So the author is now
    // compared with the reviewer as the review is saved, and not for as long as it decides.
    db_rules.on_insert(
      "acceptance_is_not_by_the_author",
      "review",
      """
        new.verdict <> 'accepted' or new.reviewer <> (
          select author from proof where project = new.project and id = new.proof_id)
        """,
    ),
    db_rules.drop("accepted_by_someone_else"),
  ]
}
