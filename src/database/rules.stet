// The rules that the database checks today, whichever route or program writes to it. Each is a
// step in database.stet, so it can't be edited. To change one, drop it and add another, and move
// the old one to the end of that file.
part of database

// ## Accounts and members

// The admin's token is a setting.
const check_admin_token = db.step(
  "check_admin_token",
  """
    update account set token_hash = null where name = 'admin';
    alter table account add constraint admin_has_no_stored_token
      check (name <> 'admin' or token_hash is null)
    """,
)

const project_has_a_lead = db_rules.always(
  "project_has_a_lead",
  "project",
  "exists (select 1 from st_seat where tenant = project.id and role = 'lead')",
  message: "A project needs a lead.",
)

// ## A claim is at its latest wording, and keeps them all

// Proofs refer to wordings, so this keeps them from naming a future revision too.
const claim_is_at_its_latest_wording = db_rules.always(
  "claim_is_at_its_latest_wording",
  "claim",
  "revision = (select max(revision) from wording where project = claim.project and claim_id = claim.id)",
)

const revision_never_falls =
  db_rules.on_update("revision_never_falls", "claim", "new.revision >= old.revision")

const wording_is_final = db_rules.on_update("wording_is_final", "wording", "false")

const wording_is_kept = db_rules.on_delete("wording_is_kept", "wording", "false")

// ## An assumption is for a wording that its lead could read

const check_assumed_revision = db.step(
  "check_assumed_revision",
  "alter table claim add constraint assumed_wording_exists check (assumed_revision between 1 and revision)",
)

const rewording_ends_assumption = db_rules.on_update(
  "rewording_ends_assumption",
  "claim",
  "new.revision = old.revision or new.assumed_revision is distinct from new.revision",
)

// ## What's been proposed, reviewed or withdrawn stays so

const proof_keeps_its_content = db_rules.on_update(
  "proof_keeps_its_content",
  "proof",
  """
    new.project = old.project and new.id = old.id and new.claim_id = old.claim_id
      and new.use_count = old.use_count and new.argument = old.argument
      and new.revision >= old.revision and new.review_count >= old.review_count
    """,
)

const proposer_is_final =
  db_rules.on_update("proposer_is_final", "proof", "new.proposer = old.proposer")

// No review moves the revisions that a proof's proposer cited.
const proof_citation_is_final = db_rules.on_update(
  "proof_citation_is_final",
  "proof",
  "new.proposed_revision = old.proposed_revision",
)

// A proof that had lost its premises would establish its claim outright.
const proof_has_its_premises = db_rules.always(
  "proof_has_its_premises",
  "proof",
  "use_count = (select count(*) from premise where project = proof.project and proof_id = proof.id)",
)

const premise_only_moves_forward = db_rules.on_update(
  "premise_only_moves_forward",
  "premise",
  """
    new.project = old.project and new.proof_id = old.proof_id and new.claim_id = old.claim_id
      and new.revision >= old.revision
    """,
)

const premise_citation_is_final = db_rules.on_update(
  "premise_citation_is_final",
  "premise",
  "new.proposed_revision = old.proposed_revision",
)

const withdrawal_is_final = db_rules.on_update(
  "withdrawal_is_final",
  "proof",
  "old.decision <> 'withdrawn' or new.decision = 'withdrawn'",
)

const review_is_final = db_rules.on_update("review_is_final", "review", "false")

const proof_is_kept = db_rules.on_delete("proof_is_kept", "proof", "false")

const premise_is_kept = db_rules.on_delete("premise_is_kept", "premise", "false")

const review_is_kept = db_rules.on_delete("review_is_kept", "review", "false")

// ## A proof has its latest review's verdict, for the revisions that its reviewer read

const proof_is_as_reviewed = db_rules.always(
  "proof_is_as_reviewed",
  "proof",
  """
    review_count = 0 or exists (
      select 1 from review
      where project = proof.project and proof_id = proof.id and number = proof.review_count
        and proof.decision in (verdict, 'withdrawn')
        and version = number - 1 + proof.revision + (
          select coalesce(sum(revision), 0) from premise
          where project = proof.project and proof_id = proof.id))
    """,
)

// With the rule above, this refuses a review whose version is out of date when it commits.
const review_is_of_present_wordings = db_rules.on_insert(
  "review_is_of_present_wordings",
  "review",
  """
    exists (
      select 1 from proof join claim on claim.project = proof.project and claim.id = proof.claim_id
      where proof.project = new.project and proof.id = new.proof_id
        and proof.review_count = new.number and proof.decision = new.verdict
        and proof.revision = claim.revision)
    and not exists (
      select 1 from premise
      where premise.project = new.project and premise.proof_id = new.proof_id
        and premise.revision <> (
          select revision from claim where project = premise.project and id = premise.claim_id))
    """,
)

// A count of 0 reviews, which `proof_is_as_reviewed` lets off, means that there's no verdict.
const check_unreviewed_proof = db.step(
  "check_unreviewed_proof",
  """
    alter table proof add constraint verdict_has_a_review
      check (review_count >= 1 or decision in ('proposed', 'withdrawn'))
    """,
)

const check_review_number = db.step(
  "check_review_number",
  "alter table review add constraint review_is_counted check (number >= 1)",
)

// ## Who may accept a proof

const review_is_by_a_reviewer = db_rules.on_insert(
  "review_is_by_a_reviewer",
  "review",
  """
    exists (
      select 1 from st_seat
      where tenant = new.project and who = new.reviewer and role in ('reviewer', 'lead'))
    """,
)

const not_accepted_by_its_proposer = db_rules.always(
  "not_accepted_by_its_proposer",
  "proof",
  """
    decision <> 'accepted' or exists (
      select 1 from review
      where project = proof.project and proof_id = proof.id and number = proof.review_count
        and verdict = 'accepted' and reviewer <> proof.proposer)
    """,
)

// An acceptance stands if the proof is later handed to its reviewer. So the author is only compared
// with the reviewer as the review is saved.
const acceptance_is_not_by_the_author = db_rules.on_insert(
  "acceptance_is_not_by_the_author",
  "review",
  """
    new.verdict <> 'accepted' or new.reviewer <> (
      select author from proof where project = new.project and id = new.proof_id)
    """,
)

// Each wording that a new acceptance is for was cited by the proof's proposer, or written by
// someone other than the reviewer. By `review_is_of_present_wordings`, those are the wordings
// that the proof and its premises record.
const acceptance_has_a_second_person = db_rules.on_insert(
  "acceptance_has_a_second_person",
  "review",
  """
    new.verdict <> 'accepted' or not exists (
      select 1 from proof
      where proof.project = new.project and proof.id = new.proof_id
        and proof.revision <> proof.proposed_revision and new.reviewer = (
          select author from wording
          where project = proof.project and claim_id = proof.claim_id and revision = proof.revision))
    and not exists (
      select 1 from premise
      where premise.project = new.project and premise.proof_id = new.proof_id
        and premise.revision <> premise.proposed_revision and new.reviewer = (
          select author from wording
          where project = premise.project and claim_id = premise.claim_id and revision = premise.revision))
    """,
)

// ## A proof that isn't withdrawn can be handed over, to a present member

const proof_is_handed_to_a_member = db_rules.on_update(
  "proof_is_handed_to_a_member",
  "proof",
  """
    new.author = old.author or (old.decision <> 'withdrawn' and exists (
      select 1 from st_seat where tenant = new.project and who = new.author))
    """,
)
