// Who is calling, and which rows they may reach. A statement takes each table from one of these
// functions, and the library adds the owner's condition, so a handler can't forget it.

import error
import json { Json }
import keys
import sql { Row }
import server/auth
import server/db { Tx }
import server/http { SignedIn, Staff }
import server/owned
import server/row_ids
import server/tables { Admits, OfTenant }
import server/verbs
import ./standing { Citation, Verdict }

// ## Accounts
// A caller's id is their account's name. The one member of staff is the admin, whose account the
// first migration adds.

pub const admin_name: Str = "admin"
const user_rank = 0
pub const admin_rank = 1

pub type Accounts {}
pub data Account is Row { name: Text }

Accounts is tables.Unowned {
  name = "account"
  Public = Account
}

// The admin's token is a setting. Every other is stored, as its hash.
pub fn sign_in(request: http.SignInRequest, admin_token: keys.Key) -> auth.SignIn<Text> {
  verified = auth.verify_key("ADMIN_TOKEN", request.bearer(), admin_token) catch e {
    return auth.key_unavailable(e)
  }

  if verified is not none {
    return auth.by_proof_lookup(verified, _ => :found(copy admin_name, admin_rank))
  }

  auth.by_hash(request.bearer(), hash => {
    account = Accounts.whole().find_by_token<Account>("token_hash", hash) else return :unknown
    :found(account.name, user_rank)
  })
}

pub fn accounts_for_admin(admin: Staff<Text>) -> sql.Writable<Accounts, sql.Everyone> {
  Accounts.whole().for_staff(admin)
}

pub fn accounts() -> sql.Rows<Account> { Accounts.readable() }

// ## Members
// Each role may do all that the ones before it may.

pub type Role = researcher | reviewer | lead
pub Role is Json
pub Role is Row

data Membership is Row { role: Role }
pub type Seats = tables.Seats<Membership>

// A caller who belongs to the project in the path. Anyone else gets 404.
pub check Member { project: owned.Tenant, pub name: Text, role: Role }

data InProject { project: Text }

pub Member is verbs.Caller<Text> {
  checks = ["member"]

  fn admit(take by: SignedIn<Text>, given: InProject, edit tx: Tx) -> Member {
    (project, membership) = Seats.admit_in(edit tx, by.owner(), given.project)
    Member { project, name: by.id, role: membership.role }
  }

  fn rank(self) -> Int { Int(@role) }
}

fn Member.must_be(self, least: Role) {
  claim succeeds == match least {
    :researcher => true
    :reviewer => @role is :reviewer | :lead
    :lead => @role is :lead
  }

  if Int(@role) < Int(least) { fail error.forbidden("that takes the role of {least}") }
}

pub fn seats(member: Member) -> sql.Rows<Seats> { Seats.readable(member.project) }

pub fn seats_for_lead(member: Member) -> sql.Writable<Seats> {
  claim if succeeds { member.role is :lead }

  member.must_be(:lead)
  Seats.writable(member.project)
}

// Anyone may leave. They get a statement, since a Writable would let them set their own role too.
pub fn delete_seat(member: Member, name: Str) -> sql.Statement {
  claim succeeds == (name == member.name or member.role is :lead)

  if name != member.name { member.must_be(:lead) }
  "delete from {Seats.writable(member.project)} where who = {name}"
}

// ## Projects

pub type Projects {}

Projects is tables.OfTenant {
  name = "project"
  tenant_column = "id"
}

pub Projects is row_ids.Table {
  fn column() -> row_ids.Column { Projects.whole().ids_in("id") }
}

// Makes the caller the lead of a new project, and returns the place for its row.
pub fn found_project(edit tx: Tx, founder: SignedIn<Text>) -> sql.Writable<Projects> {
  Projects.writable(owned.create_tenant(edit tx, founder.owner(), Role.lead.name))
}

pub fn projects_of(user: SignedIn<Text>) -> sql.Rows<Projects> {
  Projects.readable_in(Seats.tenants_of(user.owner()))
}

// ## Claims
// Any member may add or reword one. Only a lead retitles it, or makes it an assumption or a goal.

pub type Claims {}

Claims is tables.OfTenant {
  name = "claim"
  tenant_column = "project"
}

pub type Wordings {}

Wordings is tables.OfTenant {
  name = "wording"
  tenant_column = "project"
}

pub fn claims(member: Member) -> sql.Rows<Claims> { Claims.readable(member.project) }

// These are the two writes to a claim that any member may make.
pub fn insert_claim(member: Member, added: Citation, title: Str) -> sql.Statement {
  """
    insert into {Claims.writable(member.project)} (id, title, revision)
    values ({added.id}, {title}, {added.revision})
    """
}

pub fn update_revision(member: Member, next: Citation) -> sql.Statement {
  "update {Claims.writable(member.project)} set revision = {next.revision} where id = {next.id}"
}

pub fn claims_for_lead(member: Member) -> sql.Writable<Claims> {
  claim if succeeds { member.role is :lead }

  member.must_be(:lead)
  Claims.writable(member.project)
}

pub fn wordings(member: Member) -> sql.Writable<Wordings> { Wordings.writable(member.project) }

// ## Proofs
// What a proof argues, who proposed it, and for which wordings, never change. Its author is whoever
// looks after it now.

pub type Proofs {}

Proofs is tables.OfTenant {
  name = "proof"
  tenant_column = "project"
  fixed = ["claim_id", "proposed_revision", "use_count", "argument", "proposer"]
}

pub type Premises {}

Premises is tables.OfTenant {
  name = "premise"
  tenant_column = "project"
  fixed = ["proof_id", "claim_id", "proposed_revision"]
}

pub fn proofs(member: Member) -> sql.Rows<Proofs> { Proofs.readable(member.project) }

pub fn premises(member: Member) -> sql.Rows<Premises> { Premises.readable(member.project) }

pub fn proofs_to_add(member: Member) -> sql.Writable<Proofs> { Proofs.writable(member.project) }

pub fn premises_to_add(member: Member) -> sql.Writable<Premises> {
  Premises.writable(member.project)
}

// For withdrawing a proof, or handing it over.
pub fn proofs_for_author_or_lead(member: Member, author: Str) -> sql.Writable<Proofs> {
  claim succeeds == (member.name == author or member.role is :lead)

  if author != member.name { member.must_be(:lead) }
  Proofs.writable(member.project)
}

// ## Reviews

pub type Reviews {}

Reviews is tables.OfTenant {
  name = "review"
  tenant_column = "project"
}

pub fn reviews(member: Member) -> sql.Rows<Reviews> { Reviews.readable(member.project) }

pub data ReviewTables {
  reviews: sql.Writable<Reviews>,
  proofs: sql.Writable<Proofs>,
  premises: sql.Writable<Premises>,
}

// Nobody accepts their own proof. That covers its proposer as well as its author, so that a
// reviewer can't give their proof away and then accept it.
pub fn to_review(member: Member, verdict: Verdict, author: Str, proposer: Str) -> ReviewTables {
  claim succeeds
    == (member.role is :reviewer | :lead
      and member.name != author
      and (verdict is :rejected or member.name != proposer))

  member.must_be(:reviewer)
  if member.name == author {
    fail error.forbidden("it's your own proof", code: "own_proof")
  }

  if verdict is :accepted and member.name == proposer {
    fail error.forbidden("you proposed it", code: "own_proof")
  }

  ReviewTables {
    reviews: Reviews.writable(member.project),
    proofs: Proofs.writable(member.project),
    premises: Premises.writable(member.project),
  }
}
