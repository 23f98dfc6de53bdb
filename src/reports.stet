// The routes that say where a project stands.
import error
import json { Json }
import server/db { Page, Tx }
import server/http
import ./access { Member }
import ./analysis { PlanView, Ranked, Remaining, Summary, Tree }
import ./inputs { Paging }
import ./reads
import ./standing { Citation }
import ./stored

pub fn add_routes(edit router: http.Router<Text>) {
  reads.query(edit router, "GET /projects/:project/claims/:id/tree", show_tree)
  reads.query(edit router, "GET /projects/:project/claims/:id/remaining", show_remaining)
  reads.query(edit router, "GET /projects/:project/claims/:id/unlocks", show_unlocks)
  router.with(http.Options { time_limit: 2m }, slow => {
    reads.read(edit slow, "GET /projects/:project/goals", list_goals)
    reads.read(edit slow, "GET /projects/:project/ranking", show_ranking)
    reads.read(edit slow, "GET /projects/:project/claims/:id/plan", show_claim_plan)
    reads.read(edit slow, "GET /projects/:project/plan", show_plan)
  })
}

fn show_tree(member: Member, edit tx: Tx, id: Int) -> Tree {
  project = stored.analyzed(member, edit tx)
  _ = error.found(project.find(id))
  project.tree(id) else fail error.conflict("that claim isn't established", code: "open")
}

fn show_remaining(member: Member, edit tx: Tx, id: Int) -> Remaining {
  project = stored.analyzed(member, edit tx)
  _ = error.found(project.find(id))
  project.remaining(id)
}

// Each goal on a page can have every claim beneath it, so this is worked out as the ranking is.
fn list_goals(member: Member, request: http.Request, paging: Paging) -> Page<Summary> {
  (page, project) = db.snapshot(tx => {
    goals = tx.page<Citation>(access.claims(member).where("is_goal"), "id", paging.page())
    (goals, stored.analyzed(member, edit tx))
  })

  ids = page.items.map(goal => goal.id)
  Page { items: request.compute(() => project.summaries(ids)), next: page.next }
}

data Unlocks is Json { goals: List<Int> }

fn show_unlocks(member: Member, edit tx: Tx, id: Int) -> Unlocks {
  project = stored.analyzed(member, edit tx)
  _ = error.found(project.find(id))
  Unlocks { goals: project.unlocked_by(id) }
}

type Limit = Int where it >= 1
data Top is http.Query { limit: Limit? = none }
data Ranking is Json { items: List<Ranked> }

// This tries every open claim, which can take seconds in the largest projects. So it gives back its
// database connection first, and lets other requests run meanwhile.
fn show_ranking(member: Member, request: http.Request, top: Top) -> Ranking {
  project = db.snapshot(tx => stored.analyzed(member, edit tx))
  var items = request.compute(() => project.ranking())
  if top.limit is some(limit) and limit < items.size { items.truncate(limit) }
  Ranking { items }
}

// A plan can take seconds too, so it's worked out in the same way.
fn show_claim_plan(member: Member, request: http.Request, id: Int) -> PlanView {
  outlook = db.snapshot(tx => stored.outlook(member, edit tx))
  _ = error.found(outlook.today.find(id))
  request.compute(() => outlook.plan_for_claim(id))
}

fn show_plan(member: Member, request: http.Request) -> PlanView {
  outlook = db.snapshot(tx => stored.outlook(member, edit tx))
  request.compute(() => outlook.plan_for_goals())
}
