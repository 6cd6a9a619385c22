// A write holds a connection to Postgres while it works, and while it waits there for its team's
// lock. Everyone shares those, so only a few writes are let in, and the rest wait here, where they
// hold none. It's still the database's locks that keep the rules, since other copies have their own
// queues.
//
// A write only asks for its turn once all of it has arrived, so a slow sender never holds one.
import error
import settings
import server/http
import server/slots
import ./access

// How many writes are let in at once. main gives this to the routes.
pub data Limits { per_team: Int, per_person: Int = 2, in_all: Int }

fn limits() -> Limits { settings.Given<Limits>.get() }

// Runs each write in its turn, except for `upload_route`, which takes its own (src/uploads.stet).
// `max_body` is the limit for all the others.
pub data InTurn { max_body: Size, upload_route: Text }

pub InTurn is http.Order<Text> {
  fn answer(self, edit arrived: http.Arrived<Text>, steps: http.OrderSteps<Text>) -> http.Response {
    route = arrived.require_route()
    if not (route.writes and route.needs_caller) { return arrived.run(steps, route) }
    person = arrived.caller() else return arrived.run(steps, route)
    team = team_in(arrived.values(route))

    arrived.read_body(steps, @max_body)
    if "{route.method} {arrived.pattern(route)}" == @upload_route {
      return arrived.run(steps, route)
    }

    in_turn(person, team, () => arrived.run(steps, route))
  }
}

fn team_in(path_values: [(Str, Str)]) -> Text? {
  (_, id) = try path_values.first_where(((name, _)) => name == "team")
  id
}

// A write passes through four queues, and keeps its place in each until it's done. They go from the
// one that fewest people share to the one that everyone does, so a write that's still waiting never
// holds a place that a wider circle needs. For example, if the server's queue came before the
// team's, one busy team could fill it. And since every write takes them in this order, no two can
// wait for each other.
pub fn in_turn(person: Str, team: Str?, write: Write) -> http.Response {
  in_persons_turn(person, team, () => in_teams_turn(person, team, () => in_servers_turn(write)))
}

type Write = fn() -> http.Response fails error.Error

// Writes that pile up for one team mustn't use up the turns that their sender has for others.
fn in_persons_turn(person: Str, team: Str?, write: Write) -> http.Response {
  in_queue("person {person} in {team else ""}", limits().per_team, () => {
    in_queue("person {person}", limits().per_person, write)
  })
}

// An outsider mustn't take a team's turn, or learn by waiting that the team is busy. Telling who is
// one takes a connection, which is another reason for the person's turn to come first.
fn in_teams_turn(person: Str, team: Str?, write: Write) -> http.Response {
  if team is some(id) and access.is_member(person, id) {
    in_queue("team {id}", limits().per_team, write)
  } else {
    write()
  }
}

fn in_servers_turn(write: Write) -> http.Response { in_queue("all", limits().in_all, write) }

// The request's time limit ends the wait.
fn in_queue(queue: Str, at_once: Int, write: Write) -> http.Response {
  slots.run_when_free(queue, () => at_once, forever, write)
    else fail error.unavailable("a write's turn didn't come", code: "busy")
}
