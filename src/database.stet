// The tables. Every statement in the program is checked against them.
import server/db
import server/idempotency_sql
import server/members_sql
import server/owned
import server/session_sql

pub type Migrations {}

// At startup the server runs any of these that it hasn't run before. To change a table, add a step
// at the end, and never edit one that has run.
pub Migrations is db.Schema {
  steps = [
    db.app_id("8be35ba6fc13d094"),
    idempotency_sql.create_table,
    members_sql.create_table,
    session_sql.create_table,
    owned.create_memberships_table,
    db.step("create_team", "create table team (id text primary key, name text not null)"),
    db.step(
      "create_vocabulary",
      """
        create table vocabulary (
          team text not null references team,
          name text not null,
          latest_version bigint not null default 0,
          primary key (team, name))
        """,
    ),
    db.step(
      "create_proposal",
      """
        create table proposal (
          team text not null,
          vocabulary text not null,
          number bigint not null,
          merges text not null,
          merge_count bigint not null,
          note text not null,
          proposed_by text not null references st_member,
          proposed_at timestamptz not null default now(),
          status text not null,
          reviewed_by text references st_member,
          reviewed_at timestamptz,
          review_note text,
          primary key (team, vocabulary, number),
          foreign key (team, vocabulary) references vocabulary,
          check ((status = 'open') = (reviewed_by is null)))
        """,
    ),
  ]
}
