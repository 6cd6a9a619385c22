// A write holds a connection to Postgres while it works, and while it waits there for its team's
// lock. Everyone shares those, so only a few writes are let in, and the rest wait here, where they
// hold none. It's still the database's locks that keep the rules, since other copies have their own
// queues.
//
// A write only asks for its turn once all of it has arrived, so a slow sender never holds one.
import error
import settings
import type_parts
import server/db { Tx }
import server/http { Input, SignedIn }
import server/marks
import server/repeats
import server/row_ids
import server/slots
import server/verbs
import ./access { Researcher, TeamPath }

// How many writes are let in at once. main gives this to the routes.
pub data Limits { per_team: Int, per_person: Int = 2, in_all: Int }

// `max_body` is the server's, for routes that don't raise it.
pub data InTurn { max_body: Size }

pub InTurn is http.Order<Text> {
  fn answer(self, edit arrived: http.Arrived<Text>, steps: http.OrderSteps<Text>) -> http.Response {
    route = arrived.require_route()
    if not (route.writes and route.needs_caller) { return arrived.run(steps, route) }
    person = arrived.caller() else return arrived.run(steps, route)
    team = team_in(arrived.values(route))

    arrived.read_body(steps, @max_body)
    if is_upload(arrived.pattern(route)) { return arrived.run(steps, route) }
    in_turn(person, team, () => arrived.run(steps, route))
  }
}

fn team_in(path_values: [(Str, Str)]) -> Text? {
  (_, id) = try path_values.first_where(((name, _)) => name == "team")
  id
}

fn in_turn(
  person: Str,
  team: Str?,
  write: fn() -> http.Response fails error.Error,
) -> http.Response {
  limits = settings.Given<Limits>.get()

  // Writes that pile up for one team mustn't use up the turns that their sender has for others.
  in_queue("person {person} in {team else ""}", limits.per_team, () => {
    in_queue("person {person}", limits.per_person, () => {
      // An outsider mustn't take a team's turn, or learn by waiting that the team is busy.
      if team is some(id) and access.is_member(person, id) {
        in_queue("team {id}", limits.per_team, () => in_queue("all", limits.in_all, write))
      } else {
        in_queue("all", limits.in_all, write)
      }
    })
  })
}

// The request's time limit ends the wait.
fn in_queue(
  queue: Str,
  at_once: Int,
  write: fn() -> http.Response fails error.Error,
) -> http.Response {
  slots.run_when_free(queue, () => at_once, forever, write)
    else fail error.unavailable("a write's turn didn't come", code: "busy")
}

// ## Uploads

// A route that raises `max_body` only reads its body once it's run. So it can't be run in a turn,
// and has to be added by `change_after_upload`.
fn is_upload(route: Str) -> Bool { route.ends_with("/proposals") }

// Like `router.change`, but takes its own turn, between the body and the transaction.
pub fn change_after_upload<A: record of Input, O: row_ids.Searchable + verbs.Outcome of db.Recorded>(
  edit router: http.Router<Text>,
  route: Route<A>,
  handler: pure fn(Researcher, edit Tx, ..A) -> O fails error.Error allowing marks.InTx,
) {
  from handler

  use = router.use_of_keys<O>(:optional)
  router.writes(
    route.planned,
    call => {
      key = repeats.key_sent(call, use)
      in_turn(call.by.id, call.sent().param("team"), () => {
        verbs.change_once<http.Router<Text>, Researcher, A, O, error.Error>(
          call,
          key,
          use,
          (researcher, tx) => handler(researcher, edit tx, ..call.inputs<A>()),
        )
      })
    },
    // This only spares the upload of someone who'd be refused. The change admits them again.
    before_body: call => db.snapshot(tx => {
      _ = Researcher.admit(call.verified(), call.inputs<TeamPath>(), edit tx)
    }),
  )
}

// An upload's method and path, which are checked against its handler's inputs.
pub type Route<A> { planned: read http.Planned<http.Writes, SignedIn<Text>> }

pub Route<A: record of Input> is FromLiteral<()> {
  fn plan(pieces: [Str], _known: [type_parts.Nothing?]) -> http.Planned<http.Writes, SignedIn<Text>>
      fails type_parts.Refused {
    http.plan<http.Writes, Text, SignedIn<Text>>(
      pieces[0],
      Researcher.checks,
      http.taken_by<A>,
      http.taken_by<TeamPath>,
    )
  }

  fn fill(plan: http.Planned<http.Writes, SignedIn<Text>>, .._holes: ()) -> Route<A> {
    Route { planned: plan }
  }
}
