// A project is one large proof. Whoever starts it is its lead, and chooses its members, who may
// leave.
import error
import json { Json }
import sql { Row }
import server/db { Page, Tx }
import server/http { Created, SignedIn }
import server/row
import server/row_ids { Id }
import server/verbs { Verbs }
import ./access { Account, Member, Projects, Role }
import ./inputs { Paging, Title }
import ./reads

pub fn add_routes(edit router: http.Router<Text>) {
  router.change("POST /projects", add_project)
  reads.read(edit router, "GET /projects", list_projects)
  reads.query(edit router, "GET /projects/:project/members", list_members)
  router.change("PUT /projects/:project/members/:name", set_member)
  router.change("DELETE /projects/:project/members/:name", remove_member)
}

data NewProject is Json { title: Title }
data Project is Json, Row { id: Id<Projects>, title: Text }

fn add_project(founder: SignedIn<Text>, edit tx: Tx, new: NewProject) -> Created<Project> {
  projects = access.found_project(edit tx, founder)
  Created(
    row.required(
      tx.execute_one<Project>("insert into {projects} (title) values ({new.title}) returning *")
    )
  )
}

fn list_projects(user: SignedIn<Text>, paging: Paging) -> Page<Project> {
  db.page<Project>(access.projects_of(user), "title, id", paging.page())
}

data Seat is Json, Row { name: Text, role: Role }

fn list_members(member: Member, edit tx: Tx, paging: Paging) -> Page<Seat> {
  seats: sql.Rows<Seat> = "select who as name, role from {access.seats(member)}"
  tx.page<Seat>(seats, "name", paging.page())
}

data NewRole is Json { role: Role }

// Here and in `remove_member`, the database refuses to leave a project with no lead.
fn set_member(lead: Member, edit tx: Tx, name: Str, new: NewRole) {
  seats = access.seats_for_lead(lead)
  if tx.one<Account>("select * from {access.accounts()} where name = {name}") is none {
    fail error.not_found("there's no such account")
  }

  tx.execute("""
    insert into {seats} (who, role) values ({name}, {new.role})
    on conflict (tenant, who) do update set role = excluded.role
    """)
}

fn remove_member(member: Member, edit tx: Tx, name: Str) {
  tx.must_change(access.delete_seat(member, name))
}
