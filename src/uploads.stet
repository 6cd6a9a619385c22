// The route that takes a large body. Such a route only reads its body once it's run, so if it were
// run in a turn like the other writes, a slow sender would hold that turn. It takes its own
// instead, between the body and the transaction.
import error
import type_parts
import server/db { Tx }
import server/http { Input, SignedIn }
import server/marks
import server/repeats
import server/row_ids
import server/verbs
import ./access { Researcher, TeamPath }
import ./turns

// This is both the route that `add_route` adds and the one that main tells `InTurn` to pass over.
// So every write takes just one turn.
pub const route = "POST /teams/:team/vocabularies/:name/proposals"

// Like `router.change`, but with a larger body and its own turn.
pub fn add_route<A: record of Input, O: row_ids.Searchable + verbs.Outcome of db.Recorded>(
  edit router: http.Router<Text>,
  handler: pure fn(Researcher, edit Tx, ..A) -> O fails error.Error allowing marks.InTx,
) {
  from handler

  checked: Route<A> = route
  router.with(http.Options { max_body: 16 << 20, body_timeout: 2m }, group => {
    use = group.use_of_keys<O>(:optional)
    group.writes(
      checked.planned,
      call => {
        key = repeats.key_sent(call, use)
        turns.in_turn(call.by.id, call.sent().param("team"), () => {
          verbs.change_once<http.Router<Text>, Researcher, A, O, error.Error>(
            call,
            key,
            use,
            (researcher, tx) => handler(researcher, edit tx, ..call.inputs<A>()),
          )
        })
      },
      // This only spares the upload of someone who'd be refused. The change admits them again.
      before_body: call => db.snapshot(tx => {
        _ = Researcher.admit(call.verified(), call.inputs<TeamPath>(), edit tx)
      }),
    )
  })
}

// An upload's method and path, which are checked against its handler's inputs.
type Route<A> { planned: read http.Planned<http.Writes, SignedIn<Text>> }

Route<A: record of Input> is FromLiteral<()> {
  fn plan(pieces: [Str], _known: [type_parts.Nothing?]) -> http.Planned<http.Writes, SignedIn<Text>>
      fails type_parts.Refused {
    http.plan<http.Writes, Text, SignedIn<Text>>(
      pieces[0],
      Researcher.checks,
      http.taken_by<A>,
      http.taken_by<TeamPath>,
    )
  }

  fn fill(plan: http.Planned<http.Writes, SignedIn<Text>>, .._holes: ()) -> Route<A> {
    Route { planned: plan }
  }
}
