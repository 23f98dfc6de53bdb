// Reads a project's rows into the plain values that its rules are about.
import error
import sql { Row }
import server/db { Tx }
import ./access { Member }
import ./analysis { Analysis }
import ./standing { Citation, Claim, Decision, Proof, Revisions }

pub fn revisions(member: Member, edit tx: Tx) -> Revisions {
  Revisions { by_claim: tx.all<Int>("select revision from {access.claims(member)} order by id") }
}

pub data ProofRow is Row {
  id: Int,
  claim_id: Int,
  revision: Int,
  decision: Decision,
  review_count: Int,
  author: Text,
}

pub fn proof_rows(member: Member) -> sql.Rows<ProofRow> {
  "select id, claim_id, revision, decision, review_count, author from {access.proofs(member)}"
}

pub fn proof_row(member: Member, edit tx: Tx, id: Int) -> ProofRow {
  error.found(tx.find<ProofRow>(proof_rows(member), id))
}

data UsesRow is Row { proof_id: Int, ids: List<Int>, revisions: List<Int> }

// Returns the proof for each row, in the same order.
pub fn with_uses(member: Member, edit tx: Tx, rows: [ProofRow]) -> List<Proof> {
  var uses = Map<Int, List<Citation>>()
  for found in tx.all<UsesRow>("""
    select proof_id, array_agg(claim_id order by claim_id) as ids,
      array_agg(revision order by claim_id) as revisions
    from {access.premises(member)} where proof_id = any({rows.map(row => row.id)}) group by proof_id
    """) {
    uses[found.proof_id] = List.filled_by(found.ids.size, at => Citation {
      id: found.ids[at],
      revision: found.revisions[at],
    })
  }

  rows.map(row => Proof {
    id: row.id,
    decision: row.decision,
    review_count: row.review_count,
    proves: Citation { id: row.claim_id, revision: row.revision },
    uses: copy uses.get(row.id) else [],  // A proof may use no claims.
  })
}

pub fn analyzed(member: Member, edit tx: Tx) -> Analysis {
  claims = tx.all<Claim>("select * from {access.claims(member)} order by id")
  accepted = tx.all<ProofRow>(
    "select * from {proof_rows(member)} accepted where decision = {Decision.accepted} order by id"
  )

  Analysis.of(claims, with_uses(member, edit tx, accepted))
}
