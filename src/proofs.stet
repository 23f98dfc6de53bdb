// Members propose proofs, and say which claims each uses. A claim may have any number of them.
import error
import json { Json }
import sql { Row }
import server/db { Page, Tx }
import server/http { Created }
import server/row
import server/verbs { Verbs }
import ./access { Member }
import ./claims
import ./inputs { Paging }
import ./reads
import ./standing { Citation, Decision, Proof, ProofStatus, Revisions }
import ./stored

pub fn add_routes(edit router: http.Router<Text>) {
  router.change("POST /projects/:project/proofs", propose)
  reads.query(edit router, "GET /projects/:project/proofs", list_proofs)
  reads.query(edit router, "GET /projects/:project/proofs/:id", show_proof)
  router.change("DELETE /projects/:project/proofs/:id", withdraw)
  router.change("PUT /projects/:project/proofs/:id/author", hand_over)
}

// These bound the work of a ranking, which may follow every use for every open claim. Withdrawn
// proofs don't count.
const max_proofs = 25_000
const max_uses = 100_000

type Argument = Text
  where not it.is_blank() and it.char_count() <= 50_000, "must be 1 to 50,000 characters"

data NewProof is Json { proves: Citation, uses: List<Citation>, argument: Argument }
data Proposed is Json { id: Int }
data Premise is Row { proof_id: Int, claim_id: Int, revision: Int, proposed_revision: Int }

fn propose(member: Member, edit tx: Tx, new: NewProof) -> Created<Proposed> {
  error.check(
    Set.of(new.uses.map(used => used.id)).size == new.uses.size,
    "a claim is listed twice",
    code: "repeated_claim",
  )

  present = stored.revisions(member, edit tx)
  for cited in [new.proves] + new.uses {
    revision = present.of(cited.id)
      else fail error.bad_request("there's no claim {cited.id}", code: "unknown_claim")
    claims.must_be_current(cited, revision)
  }

  must_have_room(member, edit tx, new.uses.size)
  id = row.required(tx.one<Int>("select coalesce(max(id), 0) + 1 from {access.proofs(member)}"))
  tx.execute("""
    insert into {access.proofs_to_add(member)}
      (id, claim_id, revision, proposed_revision, use_count, argument, proposer, author)
    values ({id}, {new.proves.id}, {new.proves.revision}, {new.proves.revision}, {new.uses.size},
      {new.argument}, {member.name}, {member.name})
    """)

  premises = new.uses.map(used => Premise {
    proof_id: id,
    claim_id: used.id,
    revision: used.revision,
    proposed_revision: used.revision,
  })

  _ = tx.insert_all(access.premises_to_add(member), premises)
  Created(Proposed { id })
}

data Usage is Row { proofs: Int, uses: Int }

fn must_have_room(member: Member, edit tx: Tx, new_uses: Int) {
  usage = row.required(tx.one<Usage>("""
    select count(*) as proofs, coalesce(sum(use_count), 0) as uses
    from {access.proofs(member)} where decision <> 'withdrawn'
    """))
  if usage.proofs >= max_proofs or usage.uses + new_uses > max_uses {
    fail error.conflict(
      "a project can have {max_proofs} proofs, with {max_uses} uses between them",
      code: "over_quota",
    )
  }
}

// `revision` is the wording that the proof was written or last reviewed for.
data CitationView is Json { id: Int, revision: Int, current_revision: Int }

fn citation_view(cited: Citation, present: Revisions) -> CitationView {
  CitationView { id: cited.id, revision: cited.revision, current_revision: present.of_cited(cited) }
}

data ProofView is Json {
  id: Int,
  status: ProofStatus,
  version: Int,
  author: Text,
  proposer: Text,
  proves: CitationView,
  uses: List<CitationView>,
  argument: Text? = none,  // A list leaves this out.
}

fn proof_view(proof: Proof, present: Revisions) -> ProofView {
  ProofView {
    id: proof.id,
    status: proof.status(present),
    version: proof.version(present),
    author: proof.author,
    proposer: proof.proposer,
    proves: citation_view(proof.proves, present),
    uses: proof.uses.map(used => citation_view(used, present)),
  }
}

data Filter is http.Query { proves: Int? = none, uses: Int? = none }

data Matched is Row { id: Int }

// This mustn't be a join or an `in`. Postgres takes a project that it hasn't analyzed to have one
// row in each table, and would compare every pair. It can only intersect by sorting or hashing.
fn matching(member: Member, filter: Filter) -> sql.Rows<Matched> {
  var proofs = access.proofs(member)
  if filter.proves is some(id) { proofs = proofs.where("claim_id = {id}") }
  used = filter.uses else return "select id from {proofs}"
  """
    select id from {proofs}
    intersect select proof_id from {access.premises(member)} where claim_id = {used}
    """
}

fn list_proofs(member: Member, edit tx: Tx, filter: Filter, paging: Paging) -> Page<ProofView> {
  page = tx.page<Matched>(matching(member, filter), "id", paging.page())
  proofs = stored.page_of_proofs(member, edit tx, page.items.map(matched => matched.id))
  present = stored.revisions(member, edit tx)
  Page { items: proofs.map(proof => proof_view(proof, present)), next: page.next }
}

fn show_proof(member: Member, edit tx: Tx, id: Int) -> ProofView {
  proof = stored.whole_proof(member, edit tx, stored.proof_row(member, edit tx, id))
  argument =
    row.required(tx.one<Text>("select argument from {access.proofs(member)} where id = {id}"))
  ProofView { ..proof_view(proof, stored.revisions(member, edit tx)), argument }
}

fn withdraw(member: Member, edit tx: Tx, id: Int) {
  author = stored.proof_row(member, edit tx, id).author
  proofs = access.proofs_for_author_or_lead(member, author)
  tx.must_change("update {proofs} set decision = {Decision.withdrawn} where id = {id}")
}

// A withdrawal is final, so the proof can't then be reviewed or handed over.
pub fn must_not_be_withdrawn(decision: Decision) {
  if decision is :withdrawn { fail error.conflict("it was withdrawn", code: "withdrawn") }
}

data NewAuthor is Json { name: Text }

fn hand_over(member: Member, edit tx: Tx, id: Int, new: NewAuthor) {
  proof_row = stored.proof_row(member, edit tx, id)
  proofs = access.proofs_for_author_or_lead(member, proof_row.author)
  must_not_be_withdrawn(proof_row.decision)
  error.check(has_member(member, edit tx, new.name), "that isn't a member", code: "not_a_member")
  tx.must_change("update {proofs} set author = {new.name} where id = {id}")
}

fn has_member(member: Member, edit tx: Tx, name: Str) -> Bool {
  if name.contains("\0") { return false }  // Postgres can't hold that, or be asked about it.
  tx.one<Text>("select who from {access.seats(member)} where who = {name}") is not none
}
