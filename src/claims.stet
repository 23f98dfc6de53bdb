// A claim is a lemma or a theorem. A project's claims are numbered from 1 and never deleted, and so
// are the wordings of each, whose numbers are its revisions.
import error
import json { Json }
import sql { Row }
import server/db { Page, Tx }
import server/http { Created }
import server/row
import server/verbs { Verbs }
import ./access { Member }
import ./analysis { Analysis, ClaimStatus }
import ./inputs { Paging, Title }
import ./reads
import ./standing { Citation }
import ./stored

pub fn add_routes(edit router: http.Router<Text>) {
  router.change("POST /projects/:project/claims", add_claim)
  reads.query(edit router, "GET /projects/:project/claims", list_claims)
  reads.query(edit router, "GET /projects/:project/claims/:id", show_claim)
  router.change("PUT /projects/:project/claims/:id/title", retitle)
  router.change("PUT /projects/:project/claims/:id/statement", reword)
  reads.query(edit router, "GET /projects/:project/claims/:id/wordings", list_wordings)
}

const max_claims = 10_000

type Statement = Text
  where not it.is_blank() and it.char_count() <= 20_000, "must be 1 to 20,000 characters"

// Refuses a request that was written for any wording but the present one.
pub fn must_be_current(cited: Citation, revision: Int) {
  if cited.revision != revision {
    fail error.conflict("claim {cited.id} is now at revision {revision}", code: "reworded")
  }
}

data NewClaim is Json { title: Title, statement: Statement }

fn add_claim(member: Member, edit tx: Tx, new: NewClaim) -> Created<Citation> {
  count = row.required(tx.one<Int>("select coalesce(max(id), 0) from {access.claims(member)}"))
  if count >= max_claims {
    fail error.conflict("a project can have {max_claims} claims", code: "over_quota")
  }

  added = Citation { id: count + 1, revision: 1 }
  tx.execute(access.insert_claim(member, added, new.title))
  add_wording(member, edit tx, added, new.statement)
  Created(added)
}

fn add_wording(member: Member, edit tx: Tx, wording: Citation, statement: Str) {
  tx.execute("""
    insert into {access.wordings(member)} (claim_id, revision, statement, author)
    values ({wording.id}, {wording.revision}, {statement}, {member.name})
    """)
}

data Worded is Row { id: Int, revision: Int, statement: Text }

// The subquery finds each wording by its key. In a project that Postgres hasn't analyzed, a join
// would go through all of them for each claim.
fn worded_claims(member: Member) -> sql.Rows<Worded> {
  """
    select claim.id, claim.revision, (
      select wording.statement from {access.wordings(member)}
      where wording.claim_id = claim.id and wording.revision = claim.revision) as statement
    from {access.claims(member)}
    """
}

data ClaimView is Json {
  id: Int,
  title: Text,
  statement: Text,
  revision: Int,
  status: ClaimStatus,
  is_assumed: Bool,
  is_goal: Bool,
}

fn Worded.view(self, project: Analysis) -> ClaimView {
  declared = project.find(@id) else panic("both were read from one snapshot")
  ClaimView {
    id: @id,
    title: declared.title,
    statement: @statement,
    revision: @revision,
    status: project.status(@id),
    is_assumed: declared.is_assumed(),
    is_goal: declared.is_goal,
  }
}

fn list_claims(member: Member, edit tx: Tx, paging: Paging) -> Page<ClaimView> {
  page = tx.page<Worded>(worded_claims(member), "id", paging.page())
  project = stored.analyzed(member, edit tx)
  Page { items: page.items.map(worded => worded.view(project)), next: page.next }
}

fn show_claim(member: Member, edit tx: Tx, id: Int) -> ClaimView {
  worded = error.found(tx.find<Worded>(worded_claims(member), id))
  worded.view(stored.analyzed(member, edit tx))
}

data NewTitle is Json { title: Title }

// No proof depends on a title. But reports show nothing else of a claim, so it takes a lead.
fn retitle(lead: Member, edit tx: Tx, id: Int, new: NewTitle) {
  tx.must_change("update {access.claims_for_lead(lead)} set title = {new.title} where id = {id}")
}

// `revision` is the one that's being replaced.
data Rewording is Json { revision: Int, statement: Statement }

fn reword(member: Member, edit tx: Tx, id: Int, new: Rewording) -> Citation {
  present = error.found(tx.find<Worded>(worded_claims(member), id))
  must_be_current(Citation { id, revision: new.revision }, present.revision)
  if new.statement == present.statement { return Citation { id, revision: present.revision } }

  next = Citation { id, revision: present.revision + 1 }
  add_wording(member, edit tx, next, new.statement)
  tx.must_change(access.update_revision(member, next))
  next
}

data Wording is Json, Row { revision: Int, statement: Text, author: Text, written_at: Moment }

fn list_wordings(member: Member, edit tx: Tx, id: Int, paging: Paging) -> Page<Wording> {
  _ = error.found(tx.find<Citation>(access.claims(member), id))
  tx.page<Wording>(access.wordings(member).where("claim_id = {id}"), "revision", paging.page())
}
