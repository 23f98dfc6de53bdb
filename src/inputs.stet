// What several routes read from a request.
import error
import url
import server/http
import server/owned

// Reads a list's `after` and `limit` from the query string.
pub type Paging = owned.Wanted<100>

pub type Title = Text
  where not it.is_blank() and it.char_count() <= 200, "must be 1 to 200 characters"

// The query parameters that each read takes. A handler's new one has to be listed here too.
table parameters_of(route: Str) -> [Str] {
  "/projects"                              => ["after", "limit"]
  "/projects/:project/members"             => ["after", "limit"]
  "/projects/:project/claims"              => ["after", "limit"]
  "/projects/:project/claims/:id/wordings" => ["after", "limit"]
  "/projects/:project/proofs"              => ["after", "limit", "proves", "uses"]
  "/projects/:project/proofs/:id/reviews"  => ["after", "limit"]
  "/projects/:project/goals"               => ["after", "limit"]
  "/projects/:project/ranking"             => ["limit"]
  else                                     => []
}

// The library would ignore one, and the caller would take the reply for a filtered list.
pub fn refuse_unknown_parameters(request: http.Request) {
  (_, query) = request.target().cut('?')
  known = parameters_of(request.route())
  for sent in url.parse_query(query else "") {
    if not known.has(sent.name) {
      refusal = error.bad_request("isn't a parameter of this route", code: "unknown_parameter")
      fail error.with_field(refusal, sent.name)
    }
  }
}
