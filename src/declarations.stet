// The lead declares which claims may be assumed, and which are the goals.
import error
import json { Json }
import server/db { Tx }
import server/http
import server/verbs { Verbs }
import ./access { Member }
import ./claims
import ./standing { Citation }

pub fn add_routes(edit router: http.Router<Text>) {
  router.change("PUT /projects/:project/assumptions/:id", assume)
  router.change("DELETE /projects/:project/assumptions/:id", stop_assuming)
  router.change("PUT /projects/:project/goals/:id", add_goal)
  router.change("DELETE /projects/:project/goals/:id", remove_goal)
}

// The wording that the lead has read, and allows.
data Allowed is Json { revision: Int }

fn assume(lead: Member, edit tx: Tx, id: Int, allowed: Allowed) {
  rows = access.claims_for_lead(lead)
  present = error.found(tx.find<Citation>(rows, id))
  claims.must_be_current(Citation { id, revision: allowed.revision }, present.revision)
  tx.must_change("update {rows} set assumed_revision = {allowed.revision} where id = {id}")
}

fn stop_assuming(lead: Member, edit tx: Tx, id: Int) {
  tx.must_change(
    "update {access.claims_for_lead(lead)} set assumed_revision = null where id = {id}"
  )
}

fn add_goal(lead: Member, edit tx: Tx, id: Int) {
  tx.must_change("update {access.claims_for_lead(lead)} set is_goal = true where id = {id}")
}

fn remove_goal(lead: Member, edit tx: Tx, id: Int) {
  tx.must_change("update {access.claims_for_lead(lead)} set is_goal = false where id = {id}")
}
