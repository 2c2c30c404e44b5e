// A kind of route for a change whose reply goes out of date, so that a repeat mustn't be given it.
//
// The library's `change_then` would read the rows again for a first request too. That's slower, and
// a caller who lost access just then would get 409 for a change that had been saved.
import error
import json { Json }
import serving
import type_parts
import server/db { Tx }
import server/http { Created, Input, SignedIn }
import server/marks
import server/repeats
import server/row_ids
import server/verbs
import ./access { Member }

// Like `router.change` with `key: :required`, but a repeat gets what `recheck` now makes of the
// first reply.
pub fn change<A: record of Input, T: Json + Owned + row_ids.Searchable>(
  edit router: http.Router<Text>,
  route: Route<A>,
  handler: pure fn(Member, edit Tx, ..A) -> Created<T> fails error.Error allowing marks.InTx,
  recheck: readonly fn(Member, edit Tx, T) -> Created<T> fails error.Error allowing serving.Reads,
) {
  from handler, recheck

  router.writes(route.planned, call => {
    response = verbs.change_once<http.Router<Text>, Member, A, Created<T>, error.Error>(
      call,
      repeats.key_sent(call, :required),
      :required,
      (member, tx) => handler(member, edit tx, ..call.inputs<A>()),
    )
    if not response.is_repeat or response.status != 201 { return response }

    first = json.decode<T>(response.bytes() else panic("a saved reply has a body"))
    db.snapshot(tx => {
      member = access.admit(edit tx, call.verified(), call.sent().param("org"))
      recheck(member, edit tx, first).respond().as_repeat()
    })
  })
}

type Planned = http.Planned<http.Writes, SignedIn<Text>>

// A method and a path under /orgs/:org. It's checked against the handler's inputs, which are A.
pub type Route<A> { planned: read Planned }

pub Route<A: record of Input> is FromLiteral<()> {
  fn plan(pieces: [Str], _known: [type_parts.Nothing?]) -> Planned fails type_parts.Refused {
    var for_caller = http.Takes.new()
    for_caller.add<Text>("org")
    http.plan<http.Writes, Text, SignedIn<Text>>(
      pieces[0],
      Member.checks,
      http.taken_by<A>,
      for_caller,
    )
  }

  fn fill(plan: Planned, .._holes: ()) -> Route<A> { Route { planned: plan } }
}
