// A write that waits in Postgres for its team's lock holds a connection, which all teams share. So
// only a few writes of any person or team are let in, and the rest wait here, where they hold none.
// It's still the database's locks that keep the rules, since other copies have their own queues.
import error
import server/http
import server/slots
import ./access

// With two, a slow upload doesn't stop its team, and the tests of races still reach those locks.
const at_once = 2

// `max_body` is the server's, for routes that don't raise it.
pub data InTurn { max_body: Size }

pub InTurn is http.Order<Text> {
  fn answer(self, edit arrived: http.Arrived<Text>, steps: http.OrderSteps<Text>) -> http.Response {
    route = arrived.require_route()
    if not (route.writes and route.needs_caller) { return arrived.run(steps, route) }
    person = arrived.caller() else return arrived.run(steps, route)
    team = team_in(arrived.values(route))

    // A slow sender shouldn't hold a turn. Only a proposal's body is left to be read during one.
    arrived.read_body(steps, @max_body)

    in_turn("person {person}", () => {
      // An outsider mustn't take a team's turn, or learn by waiting that the team is busy.
      if team is some(id) and access.is_member(person, id) {
        in_turn("team {id}", () => arrived.run(steps, route))
      } else {
        arrived.run(steps, route)
      }
    })
  }
}

fn team_in(path_values: [(Str, Str)]) -> Text? {
  (_, id) = try path_values.first_where(((name, _)) => name == "team")
  id
}

// The request's time limit ends the wait.
fn in_turn(queue: Str, write: fn() -> http.Response fails error.Error) -> http.Response {
  slots.run_when_free(queue, () => at_once, forever, write)
    else fail error.unavailable("a write's turn didn't come", code: "busy")
}
