// Teams, and who is in them.
import error
import json { Json }
import sql { Row }
import server/db { Page, Tx }
import server/http { Created, SignedIn }
import server/owned
import server/row
import server/row_ids { Id }
import server/verbs { Verbs }
import ./access { Owner, Reader, Role, Teammate, Teams }

pub fn add_routes(edit router: http.Router<Text>) {
  router.change("POST /teams", add_team)
  router.query("GET /teams", list_teams)
  router.query("GET /teams/:team/members", list_members)
  router.change("PUT /teams/:team/members/:name", set_role)
  router.change("DELETE /teams/:team/members/:name", remove_member)
}

const max_owned_teams = 100

type Paging = owned.Wanted<100>

type TeamName = Text where 1 <= it.char_count() <= 100
data NewTeam is Json { name: TeamName }
data Team is Json, Row { id: Id<Teams>, name: Text }

fn add_team(caller: SignedIn<Text>, edit tx: Tx, new: NewTeam) -> Created<Team> {
  // There's no team to lock yet, and the caller's other sessions may be making one too.
  tx.lock(caller.owner())
  count = row.required(tx.one<Int>("select count(*) from {access.teams_made_and_owned_by(caller)}"))
  if count >= max_owned_teams {
    fail error.conflict("you own too many teams", code: "over_quota")
  }

  team = access.new_team(edit tx, caller)
  Created(
    row.required(tx.execute_one<Team>("insert into {team} (name) values ({new.name}) returning *"))
  )
}

fn list_teams(caller: SignedIn<Text>, edit tx: Tx, paging: Paging) -> Page<Team> {
  tx.page<Team>(access.teams_of(caller), "name, id", paging.page())
}

fn list_members(reader: Reader, edit tx: Tx, paging: Paging) -> Page<Teammate> {
  tx.page<Teammate>(access.teammates(reader), "name", paging.page())
}

data NewRole is Json { role: Role }

// Adds the person to the team, if they aren't in it.
fn set_role(owner: Owner, edit tx: Tx, name: Str, new: NewRole) {
  person_id = access.person_named(edit tx, name)
  tx.execute("""
    insert into {access.seats(owner)} (who, role) values ({person_id}, {new.role})
    on conflict (tenant, who) do update set role = excluded.role
    """)
  require_an_owner(edit tx, owner)
}

fn remove_member(member: Reader, edit tx: Tx, name: Str) {
  person_id = access.person_named(edit tx, name)
  tx.must_change(access.removal(member, person_id))
  require_an_owner(edit tx, member)
}

// Call this after the change, which is undone if it fails. The team is locked until the commit.
fn require_an_owner<least>(edit tx: Tx, member: access.InTeam<least>) {
  owner = tx.one<Text>(
    "select name from {access.teammates(member)} teammate where role = {Role.owner} limit 1"
  )
  if owner is none {
    fail error.conflict("a team needs an owner", code: "last_owner")
  }
}
