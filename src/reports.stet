// The routes that say where a project stands.
import error
import server/db { Page, Tx }
import server/http
import server/verbs { Verbs }
import ./access { Member }
import ./analysis { Remaining, Summary, Tree }
import ./inputs { Paging }
import ./standing { Citation }
import ./stored

pub fn add_routes(edit router: http.Router<Text>) {
  router.query("GET /projects/:project/claims/:id/tree", show_tree)
  router.query("GET /projects/:project/claims/:id/remaining", show_remaining)
  router.query("GET /projects/:project/goals", list_goals)
}

fn show_tree(member: Member, edit tx: Tx, id: Int) -> Tree {
  project = stored.analyzed(member, edit tx)
  _ = error.found(project.find(id))
  project.tree(id) else fail error.conflict("that claim isn't established", code: "open")
}

fn show_remaining(member: Member, edit tx: Tx, id: Int) -> Remaining {
  project = stored.analyzed(member, edit tx)
  _ = error.found(project.find(id))
  project.remaining(id)
}

fn list_goals(member: Member, edit tx: Tx, paging: Paging) -> Page<Summary> {
  page = tx.page<Citation>(access.claims(member).where("is_goal"), "id", paging.page())
  project = stored.analyzed(member, edit tx)
  Page { items: project.summaries(page.items.map(goal => goal.id)), next: page.next }
}
