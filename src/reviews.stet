// Reviewers accept or reject other members' proofs. The latest review decides.
import error
import json { Json }
import sql { Row }
import server/db { Page, Tx }
import server/http { Created }
import server/verbs { Verbs }
import ./access { Member, ReviewTables }
import ./inputs { Paging }
import ./proofs
import ./reads
import ./standing { Proof, Revisions, Verdict }
import ./stored

pub fn add_routes(edit router: http.Router<Text>) {
  router.change("POST /projects/:project/proofs/:id/reviews", review)
  reads.query(edit router, "GET /projects/:project/proofs/:id/reviews", list_reviews)
}

type Comment = Text where it.char_count() <= 20_000

// `version` is the proof's, as the reviewer read it.
data NewReview is Json { verdict: Verdict, version: Int, comment: Comment = "" }
data Reviewed is Json { number: Int }

fn review(reviewer: Member, edit tx: Tx, id: Int, new: NewReview) -> Created<Reviewed> {
  claim if succeeds and new.verdict is :accepted {
    any must_have_second_person(_, name) returned _ { name == reviewer.name }
  }

  // Nobody accepts their own proof, whether they wrote it or were handed it.
  claim if succeeds and new.verdict is :accepted {
    any stored.proof_row(_, _, read_id) returned accepted {
      read_id == id and reviewer.name != accepted.proposer and reviewer.name != accepted.author
    }
  }

  row = stored.proof_row(reviewer, edit tx, id)
  tables = access.to_review(reviewer, new.verdict, author: row.author, proposer: row.proposer)
  proof = stored.whole_proof(reviewer, edit tx, row)
  present = stored.revisions(reviewer, edit tx)
  must_be_reviewable(proof, present, new.version)
  reviewed = save_review(reviewer, edit tx, tables, proof, proof_only(present), new)

  // This refusal comes after every other, even the database's of a comment that it can't hold.
  // Failing rolls the review back.
  if new.verdict is :accepted {
    must_have_second_person(reviewed_wordings(reviewer, edit tx, id), reviewer.name)
  }

  Created(reviewed)
}

spec fn is_reviewable(proof: Proof, present: Revisions, version: Int) -> Bool {
  proof.decision is not :withdrawn and version == proof.exact_version(present)
}

fn must_be_reviewable(proof: Proof, present: Revisions, version: Int) {
  claim succeeds == is_reviewable(proof, present, version)

  proofs.must_not_be_withdrawn(proof.decision)
  if version != proof.version(present) {
    fail error.conflict("it was reviewed, or a claim was reworded, since then", code: "changed")
  }
}

fn save_review(
  reviewer: Member,
  edit tx: Tx,
  tables: ReviewTables,
  proof: Proof,
  present: ProofOnly<Revisions>,
  new: NewReview,
) -> Reviewed {
  proved require is_reviewable(proof, present, new.version)

  (id, number) = (proof.id, proof.review_count + 1)
  tx.execute("""
    insert into {tables.reviews} (proof_id, number, version, verdict, reviewer, comment)
    values ({id}, {number}, {new.version}, {new.verdict}, {reviewer.name}, {new.comment})
    """)

  // The verdict is about the present wordings, so accepting a suspended proof brings it back.
  claims = access.claims(reviewer)
  tx.must_change("""
    update {tables.proofs} set decision = {new.verdict.decision}, review_count = {number},
      revision = (select claim.revision from {claims} where claim.id = proof.claim_id)
    where id = {id}
    """)

  tx.execute("""
    update {tables.premises}
    set revision = (select claim.revision from {claims} where claim.id = premise.claim_id)
    where proof_id = {id}
    """)

  Reviewed { number }
}

// The wording that a proof was last reviewed for, of a claim that it proves or uses.
data ReviewedWording is Row { claim_id: Int, revision: Int, proposed_revision: Int, writer: Text }

fn reviewed_wordings(member: Member, edit tx: Tx, id: Int) -> List<ReviewedWording> {
  tx.all<ReviewedWording>("""
    select cited.*, (
      select wording.author from {access.wordings(member)}
      where wording.claim_id = cited.claim_id and wording.revision = cited.revision) as writer
    from (
      select claim_id, revision, proposed_revision from {access.proofs(member)} where id = {id}
      union all
      select claim_id, revision, proposed_revision from {access.premises(member)} where proof_id = {id}
    ) cited
    """)
}

fn must_have_second_person(wordings: [ReviewedWording], reviewer: Str) {
  // Each wording was cited by the proof's proposer, or written by someone other than the reviewer.
  claim succeeds == every each in wordings {
    each.revision == each.proposed_revision or each.writer != reviewer
  }

  own = wordings.filter(each => each.writer == reviewer and each.revision != each.proposed_revision)
  if own.map(each => each.claim_id).min() is some(lowest) {
    fail error.forbidden(
      "you reworded claim {lowest} after this proof was proposed",
      code: "own_wording",
    )
  }
}

data Review is Json, Row {
  number: Int,
  verdict: Verdict,
  reviewer: Text,
  comment: Text,
  reviewed_at: Moment,
}

fn list_reviews(member: Member, edit tx: Tx, id: Int, paging: Paging) -> Page<Review> {
  _ = stored.proof_row(member, edit tx, id)
  tx.page<Review>(access.reviews(member).where("proof_id = {id}"), "number", paging.page())
}
