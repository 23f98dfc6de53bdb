// Reads a project's rows into the plain values that its rules are about.
import error
import sql { Row }
import server/db { Tx }
import ./access { Member }
import ./analysis { Analysis, Outlook }
import ./standing { Citation, Claim, Decision, Proof, Revisions }

pub fn revisions(member: Member, edit tx: Tx) -> Revisions {
  Revisions { by_claim: tx.all<Int>("select revision from {access.claims(member)} order by id") }
}

pub data ProofRow is Row {
  id: Int,
  claim_id: Int,
  revision: Int,
  decision: Decision,
  review_count: Int,
  proposer: Text,
  author: Text,
}

pub fn proof_rows(member: Member) -> sql.Rows<ProofRow> {
  """
    select id, claim_id, revision, decision, review_count, proposer, author
    from {access.proofs(member)}
    """
}

pub fn proof_row(member: Member, edit tx: Tx, id: Int) -> ProofRow {
  error.found(tx.find<ProofRow>(proof_rows(member), id))
}

data UsesRow is Row { proof_id: Int, ids: List<Int>, revisions: List<Int> }

// Returns the proof for each row, in the same order.
pub fn with_uses(member: Member, edit tx: Tx, rows: [ProofRow]) -> List<Proof> {
  var uses = Map<Int, List<Citation>>()
  for found in tx.all<UsesRow>("""
    select proof_id, array_agg(claim_id order by claim_id) as ids,
      array_agg(revision order by claim_id) as revisions
    from {access.premises(member)} where proof_id = any({rows.map(row => row.id)}) group by proof_id
    """) {
    uses[found.proof_id] = List.filled_by(found.ids.size, at => Citation {
      id: found.ids[at],
      revision: found.revisions[at],
    })
  }

  rows.map(row => Proof {
    id: row.id,
    decision: row.decision,
    review_count: row.review_count,
    proves: Citation { id: row.claim_id, revision: row.revision },
    uses: copy uses.get(row.id) else [],  // A proof may use no claims.
  })
}

fn all_claims(member: Member, edit tx: Tx) -> List<Claim> {
  tx.all<Claim>("select * from {access.claims(member)} order by id")
}

fn all_proofs(member: Member, edit tx: Tx, rows: sql.Rows<ProofRow>) -> List<Proof> {
  // Postgres only hashes a long list of ids if it plans the statement for that list. A plan that it
  // has kept may search the whole list for each premise. This lasts until the snapshot ends.
  _ = tx.one<Text>("select set_config('plan_cache_mode', 'force_custom_plan', true)")
  with_uses(member, edit tx, tx.all<ProofRow>("select * from {rows} found order by id"))
}

pub fn analyzed(member: Member, edit tx: Tx) -> Analysis {
  accepted = proof_rows(member).where("decision = {Decision.accepted}")
  Analysis.of(all_claims(member, edit tx), all_proofs(member, edit tx, accepted))
}

pub fn outlook(member: Member, edit tx: Tx) -> Outlook {
  live = proof_rows(member).where("decision in ({Decision.accepted}, {Decision.proposed})")
  Outlook.of(all_claims(member, edit tx), all_proofs(member, edit tx, live))
}
