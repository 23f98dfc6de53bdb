// The routes that say where a project stands.
import error
import server/db { Tx }
import server/http
import server/verbs { Verbs }
import ./access { Member }
import ./analysis { Tree }
import ./stored

pub fn add_routes(edit router: http.Router<Text>) {
  router.query("GET /projects/:project/claims/:id/tree", show_tree)
}

fn show_tree(member: Member, edit tx: Tx, id: Int) -> Tree {
  project = stored.analyzed(member, edit tx)
  _ = error.found(project.find(id))
  project.tree(id) else fail error.conflict("that claim isn't established", code: "open")
}
