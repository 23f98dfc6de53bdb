// Reads a project's rows into the plain values that its rules are about.
import error
import sql { Row }
import server/db { Tx }
import ./access { Member }
import ./analysis { Analysis, Outlook }
import ./standing { Citation, Claim, Decision, Proof, Revisions }

pub fn revisions(member: Member, edit tx: Tx) -> Revisions {
  Revisions { by_claim: tx.all<Int>("select revision from {access.claims(member)} order by id") }
}

// ## Proofs

// A proof whose uses haven't been read. It can have thousands, so a route only reads them once it
// needs them, and then gives up the row for a whole Proof.
pub data ProofRow is Row {
  id: Int,
  claim_id: Int,
  revision: Int,
  decision: Decision,
  review_count: Int,
  proposer: Text,
  author: Text,
}

fn proof_rows(member: Member) -> sql.Rows<ProofRow> {
  """
    select id, claim_id, revision, decision, review_count, proposer, author
    from {access.proofs(member)}
    """
}

pub fn proof_row(member: Member, edit tx: Tx, id: Int) -> ProofRow {
  error.found(tx.find<ProofRow>(proof_rows(member), id))
}

pub fn whole_proof(member: Member, edit tx: Tx, take row: ProofRow) -> Proof {
  uses = uses_by_proof(member, edit tx, [row.id], :page)
  row.into_proof(uses)
}

// Returns them in the order of their ids.
pub fn page_of_proofs(member: Member, edit tx: Tx, ids: List<Int>) -> List<Proof> {
  read_proofs(member, edit tx, proof_rows(member).where("id = any({ids})"), :page)
}

fn ProofRow.into_proof(take self, uses: Map<Int, List<Citation>>) -> Proof {
  Proof {
    id: @id,
    proposer: @proposer,
    author: @author,
    decision: @decision,
    review_count: @review_count,
    proves: Citation { id: @claim_id, revision: @revision },
    uses: copy uses.get(@id) else [],  // A proof may use no claims.
  }
}

// Whether a read is of at most a page of proofs, or may be of all that a project has.
type Extent = page | project

fn read_proofs(
  member: Member,
  edit tx: Tx,
  wanted: sql.Rows<ProofRow>,
  extent: Extent,
) -> List<Proof> {
  rows = tx.all<ProofRow>("select * from {wanted} wanted order by id")
  uses = uses_by_proof(member, edit tx, rows.map(row => row.id), extent)
  var proofs = List<Proof>()
  for row in take rows { proofs.push(row.into_proof(uses)) }
  proofs
}

data UsesRow is Row { proof_id: Int, ids: List<Int>, revisions: List<Int> }

fn uses_by_proof(
  member: Member,
  edit tx: Tx,
  proof_ids: List<Int>,
  extent: Extent,
) -> Map<Int, List<Citation>> {
  // Postgres only hashes a long list of ids if it plans the statement for that list. A plan that it
  // has kept may search the whole list for each premise. This lasts until the snapshot ends.
  if extent is :project {
    _ = tx.one<Text>("select set_config('plan_cache_mode', 'force_custom_plan', true)")
  }

  var uses = Map<Int, List<Citation>>()
  for row in tx.all<UsesRow>("""
    select proof_id, array_agg(claim_id order by claim_id) as ids,
      array_agg(revision order by claim_id) as revisions
    from {access.premises(member)} where proof_id = any({proof_ids}) group by proof_id
    """) {
    uses[row.proof_id] =
      List.filled_by(row.ids.size, at => Citation { id: row.ids[at], revision: row.revisions[at] })
  }

  uses
}

// ## A whole project

fn all_claims(member: Member, edit tx: Tx) -> List<Claim> {
  tx.all<Claim>("select * from {access.claims(member)} order by id")
}

pub fn analyzed(member: Member, edit tx: Tx) -> Analysis {
  accepted = proof_rows(member).where("decision = {Decision.accepted}")
  Analysis.of(all_claims(member, edit tx), read_proofs(member, edit tx, accepted, :project))
}

pub fn outlook(member: Member, edit tx: Tx) -> Outlook {
  live = proof_rows(member).where("decision in ({Decision.accepted}, {Decision.proposed})")
  Outlook.of(all_claims(member, edit tx), read_proofs(member, edit tx, live, :project))
}
