// The two kinds of route that read. They're the library's `query` and `read`, with one more step,
// which refuses a query parameter that the handler doesn't take. package.stet rules out the
// library's own, so a new read can't miss that step.
//
// W is the handler's first parameter, and `..A` stands for those that are read from the request.

import error
import format
import serving
import type_parts
import url
import server/db { ForAdmit, Tx }
import server/http { Input, Reply }
import server/marks
import server/verbs { Caller }

// The handler sees the database as it was at one moment.
pub fn query<W: Caller<Text>, A: record of Input + Parameters, R: Reply>(
  edit router: http.Router<Text>,
  route: Route<W, A>,
  handler: readonly fn(W, edit Tx, ..A) -> R fails error.Error allowing serving.Reads,
) {
  from handler

  add(edit router, route, call => db.snapshot(tx => {
    caller =
      W.Tx.within(edit tx, same => W.admit(call.verified(), call.inputs<W.Given>(), edit same))
    refuse_unknown_parameters(call.request, parameters_of<A>)
    handler(caller, edit tx, ..call.inputs<A>()).respond()
  }))
}

// The handler holds no connection, so it can send one statement, or take a snapshot of its own.
pub fn read<W: Caller<Text>, A: record of Input + Parameters, R: Reply>(
  edit router: http.Router<Text>,
  route: Route<W, A>,
  handler: exposed fn(W, ..A) -> R fails error.Error allowing serving.Traceless and marks.InRead,
) {
  from handler

  add(edit router, route, call => {
    caller = admit_by_itself<W>(call)
    refuse_unknown_parameters(call.request, parameters_of<A>)
    handler(caller, ..call.inputs<A>()).respond()
  })
}

// ## Unknown parameters

// The library would ignore one, and the caller would take the reply for a filtered list. This comes
// after the caller is admitted, so that an outsider gets 404 whatever their query has.
fn refuse_unknown_parameters(request: http.Request, known: [Str]) {
  (_, query_string) = request.target().cut('?')
  for sent in url.parse_query(query_string else "") {
    if not known.has(sent.name) {
      refusal = error.bad_request("isn't a parameter of this route", code: "unknown_parameter")
      fail error.with_field(refusal, sent.name)
    }
  }
}

// The query parameters that one of a handler's inputs reads.
trait Parameters { const names: List<Str> }

every http.Query is Parameters {
  names = format.names_of<Self, http.InQuery>()
}

every other type is Parameters {
  names = []
}

const parameters_of<A: record of Input + Parameters>: List<Str> = {
  var names = List<Str>()
  for _<F> in A { names.extend(F.names) }
  names
}

// ## What the library does for its own routes

fn admit_by_itself<W: Caller<Text>>(call: http.Call<W.By>) -> W {
  W.Tx.by_itself(tx => W.admit(call.verified(), call.inputs<W.Given>(), edit tx))
}

fn add<W: Caller<Text>, A: record of Input + Parameters>(
  edit router: http.Router<Text>,
  route: Route<W, A>,
  answer: exposed fn(
    http.Call<W.By>,
  ) -> http.Response fails error.Error allowing serving.Traceless and marks.InRead and marks.Markup,
) {
  from answer

  router.reads(
    route.planned,
    call => {
      if not call.ran_before_body() { W.enter(call.by, call.request) }
      answer(call)
    },
    // This only runs ahead of a large body, so that these refusals come before a 413.
    before_body: call => {
      W.enter(call.by, call.request)
      if not W.never_refuses {
        _ = admit_by_itself<W>(call)
        refuse_unknown_parameters(call.request, parameters_of<A>)
      }
    },
  )
}

// A method and a path, as in "GET /projects". It doesn't compile unless each `:name` is read.
pub type Route<W: Caller<Text>, A> { planned: read http.Planned<http.Reads, W.By> }

pub Route<W: Caller<Text>, A: record of Input> is FromLiteral<()> {
  fn plan(pieces: [Str], _known: [type_parts.Nothing?]) -> http.Planned<http.Reads, W.By>
      fails type_parts.Refused {
    (inputs, for_caller) = (http.taken_by<A>, http.taken_by<W.Given>)
    http.plan<http.Reads, Text, W.By>(pieces[0], W.checks, inputs, for_caller, W.role)
  }

  fn fill(plan: http.Planned<http.Reads, W.By>, .._holes: ()) -> Route<W, A> {
    Route { planned: plan }
  }
}
