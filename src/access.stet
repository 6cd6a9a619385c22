// Who is calling, and which rows they may reach. A statement takes each table from one of these
// functions, and the library adds the team's condition, so a handler can't forget it.
import error
import json { Json }
import sql { Row }
import server/api_keys_sql
import server/db { Tx }
import server/http { SignedIn }
import server/members_sql
import server/owned
import server/row_ids { Id }
import server/tables { Admits, OfTenant }
import server/verbs

// ## Callers

// From least to most trusted. A reader only looks, a researcher also changes vocabularies, and an
// owner also manages the team.
pub type Role = reader | researcher | owner
pub Role is Json
pub Role is Row

data Membership is Row { role: Role }
pub type Seats = tables.Seats<Membership>

// A member of the team in the path, whose role is at least `least`. Anyone outside the team
// gets 404.
pub check InTeam<least> { team: owned.Tenant, pub readonly caller: SignedIn<Text>, role: Role }

pub type Reader = InTeam<0>
pub type Researcher = InTeam<1>
pub type Owner = InTeam<2>

pub data TeamPath { team: Text }

pub InTeam<least> is verbs.Caller<Text> {
  checks = Role.all.filter(role => Int(role) < least).map(role => role.name)

  fn admit(take by: SignedIn<Text>, given: TeamPath, edit tx: Tx) -> InTeam<least> {
    (team, membership) = Seats.admit_in(edit tx, by.owner(), given.team)
    if Int(membership.role) < least { fail wrong_role() }

    InTeam { team, caller: by, role: membership.role }
  }

  fn rank(self) -> Int { Int(@role) }
}

// This only chooses a write's queue. It's `admit` that lets the write in.
pub fn is_member(person_id: Str, team_id: Str) -> Bool {
  seats = Seats.rows_naming(http.any_owner(person_id))
  db.one<Text>("select role from {seats} where tenant = {team_id}") is not none
}

fn wrong_role() -> error.Error {
  error.forbidden("your role doesn't allow that", code: "wrong_role")
}

// ## Teams and their members

pub type Teams {}

Teams is tables.OfTenant {
  name = "team"
  tenant_column = "id"
}

pub Teams is row_ids.Table {
  fn column() -> row_ids.Column { Teams.whole().ids_in("id") }
}

// Makes a team that the caller owns, and returns its table, for the team's own row.
pub fn new_team(edit tx: Tx, caller: SignedIn<Text>) -> sql.Writable<Teams> {
  team = owned.create_tenant(edit tx, caller.owner(), Role.owner.name)
  tx.must_change("update {Seats.writable(team)} set is_founder = true where who = {caller.id}")
  Teams.writable(team)
}

pub fn teams_of(caller: SignedIn<Text>) -> sql.Rows<Teams> {
  Teams.readable_in(Seats.tenants_of(caller.owner()))
}

pub data Teammate is Json, Row { name: Text, role: Role }

pub fn teammates<least>(member: InTeam<least>) -> sql.Rows<Teammate> {
  """
    select person.name, seat.role from {Seats.readable(member.team)} seat
    join {members_sql.member_names()} person on person.id = seat.who
    """
}

// Everyone's names, to join to the ids in a team's rows. Those outlast a membership.
pub fn people<least>(_member: InTeam<least>) -> sql.Rows<members_sql.MemberName> {
  members_sql.member_names()
}

// Returns the id of whoever signed up with exactly this name.
pub fn person_named(edit tx: Tx, name: Str) -> Text {
  error.found(
    tx.one<Text>("select id from {members_sql.member_names()} person where name = {name}")
  )
}

pub fn seats(owner: Owner) -> sql.Writable<Seats> { Seats.writable(owner.team) }

// An owner may remove anyone, and the others only themselves.
pub fn removal(member: Reader, person_id: Str) -> sql.Statement {
  if member.role is not :owner and member.caller.id != person_id { fail wrong_role() }
  "delete from {Seats.writable(member.team)} where who = {person_id}"
}

// Anyone can make the caller an owner without asking, so this leaves out teams that others made.
pub fn teams_made_and_owned_by(caller: SignedIn<Text>) -> sql.Rows<Seats> {
  Seats.rows_naming(caller.owner()).where("is_founder and role = {Role.owner}")
}

// ## Scripts' keys

// A key is a reader in its team.
pub fn key_rights(owner: Owner) -> api_keys_sql.Rights {
  api_keys_sql.tenant_key_rights(owner.team, Role.reader.name, Role.all.map(role => role.name))
}

pub fn key_holder(owner: Owner) -> owned.Tenant { owner.team }

pub data Maker is Row { id: Text, name: Text, is_in_team: Bool }

// Returns the people who have these ids, whether or not they're still in the team.
pub fn key_makers(owner: Owner, ids: [Text]) -> sql.Rows<Maker> {
  """
    select person.id, person.name, seat.who is not null as is_in_team
    from {people(owner)} person
    left join {Seats.readable(owner.team)} seat on seat.who = person.id
    where person.id = any({ids})
    """
}

// ## Vocabularies

pub type Vocabularies {}

Vocabularies is tables.OfTenant {
  name = "vocabulary"
  tenant_column = "team"
  fixed = ["name"]  // This column is its id (see `VocabularyId`).
}

pub fn vocabularies<least>(member: InTeam<least>) -> sql.Rows<Vocabularies> {
  Vocabularies.readable(member.team)
}

pub fn writable_vocabularies(researcher: Researcher) -> sql.Writable<Vocabularies> {
  Vocabularies.writable(researcher.team)
}

pub fn renamable_vocabularies(owner: Owner) -> sql.Writable<Vocabularies> {
  Vocabularies.writable(owner.team)
}

pub type Aliases {}

Aliases is tables.OfTenant {
  name = "alias"
  tenant_column = "team"
  fixed = ["name", "vocabulary"]
}

pub fn aliases<least>(member: InTeam<least>) -> sql.Rows<Aliases> { Aliases.readable(member.team) }

pub fn writable_aliases(owner: Owner) -> sql.Writable<Aliases> { Aliases.writable(owner.team) }

pub type Proposals {}

Proposals is tables.OfTenant {
  name = "proposal"
  tenant_column = "team"
  fixed = ["vocabulary", "number", "merges", "retracts", "based_on", "proposed_by"]
  may_cross = ["proposed_by", "reviewed_by"]  // They name accounts, which belong to no team.
}

pub fn proposals<least>(member: InTeam<least>) -> sql.Rows<Proposals> {
  Proposals.readable(member.team)
}

pub fn writable_proposals(researcher: Researcher) -> sql.Writable<Proposals> {
  tables.any_owner_references<Proposals>()
  Proposals.writable(researcher.team)
}

// ## Published versions

pub type Versions {}

Versions is tables.OfTenant {
  name = "version"
  tenant_column = "team"
  may_cross = ["author", "approved_by"]  // They name accounts, which belong to no team.
}

pub type Merges {}

Merges is tables.OfTenant {
  name = "merge"
  tenant_column = "team"
  fixed = ["left_token", "right_token", "added_in"]
}

pub fn merges<least>(member: InTeam<least>) -> sql.Rows<Merges> { Merges.readable(member.team) }

pub fn versions(reader: Reader) -> sql.Rows<Versions> { Versions.readable(reader.team) }

pub fn writable_versions(researcher: Researcher) -> sql.Writable<Versions> {
  tables.any_owner_references<Versions>()
  Versions.writable(researcher.team)
}

pub fn writable_merges(researcher: Researcher) -> sql.Writable<Merges> {
  Merges.writable(researcher.team)
}
