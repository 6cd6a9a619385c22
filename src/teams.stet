// Teams, and who is in them.
import json { Json }
import sql { Row }
import server/db { Page, Tx }
import server/http { Created, SignedIn }
import server/owned
import server/row
import server/row_ids { Id }
import server/verbs { Verbs }
import ./access { Reader, Teammate, Teams }

pub fn add_routes(edit router: http.Router<Text>) {
  router.change("POST /teams", add_team)
  router.query("GET /teams", list_teams)
  router.query("GET /teams/:team/members", list_members)
}

type Paging = owned.Wanted<100>

type TeamName = Text where 1 <= it.char_count() <= 100
data NewTeam is Json { name: TeamName }
data Team is Json, Row { id: Id<Teams>, name: Text }

fn add_team(caller: SignedIn<Text>, edit tx: Tx, new: NewTeam) -> Created<Team> {
  team = access.new_team(edit tx, caller)
  Created(
    row.required(tx.execute_one<Team>("insert into {team} (name) values ({new.name}) returning *"))
  )
}

fn list_teams(caller: SignedIn<Text>, edit tx: Tx, paging: Paging) -> Page<Team> {
  tx.page<Team>(access.teams_of(caller), "name, id", paging.page())
}

fn list_members(reader: Reader, edit tx: Tx, paging: Paging) -> Page<Teammate> {
  tx.page<Teammate>(access.teammates(reader), "name", paging.page())
}
