// The tables. Every statement in the program is checked against them.
//
// Despite its name, `vocabulary.name` is an id. src/vocabularies.stet says why.
import server/api_keys_sql
import server/db
import server/db_group
import server/db_rules
import server/idempotency_sql
import server/members_sql
import server/owned
import server/session_sql

pub type Migrations {}

// At startup the server runs any of these that it hasn't run before. To change a table, add a step
// at the end, and never edit one that has run.
pub Migrations is db.Schema {
  steps = [
    db.app_id("8be35ba6fc13d094"),
    idempotency_sql.create_table,
    members_sql.create_table,
    session_sql.create_table,
    owned.create_memberships_table,
    db.step("create_team", "create table team (id text primary key, name text not null)"),
    db.step(
      "create_vocabulary",
      """
        create table vocabulary (
          team text not null references team,
          name text not null,
          latest_version bigint not null default 0,
          primary key (team, name))
        """,
    ),
    db.step(
      "create_proposal",
      """
        create table proposal (
          team text not null,
          vocabulary text not null,
          number bigint not null,
          merges text not null,
          merge_count bigint not null,
          note text not null,
          proposed_by text not null references st_member,
          proposed_at timestamptz not null default now(),
          status text not null,
          reviewed_by text references st_member,
          reviewed_at timestamptz,
          review_note text,
          primary key (team, vocabulary, number),
          foreign key (team, vocabulary) references vocabulary,
          check ((status = 'open') = (reviewed_by is null)))
        """,
    ),
    db_group.create_table,  // Only older builds use this.
    db.step(
      "create_version",
      """
        create table version (
          team text not null,
          vocabulary text not null,
          number bigint not null check (number >= 1),
          merge_count bigint not null,
          added bigint not null,
          retracted bigint not null,
          author text not null references st_member,
          note text not null,
          proposal bigint,
          approved_by text references st_member,
          published_at timestamptz not null default now(),
          primary key (team, vocabulary, number),
          unique (team, vocabulary, proposal),
          foreign key (team, vocabulary) references vocabulary,
          foreign key (team, vocabulary, proposal) references proposal)
        """,
    ),

    // Give this table no other index that begins with (team, vocabulary). Until it has statistics,
    // Postgres may use that one to find each row by position, and a large retraction takes minutes.
    db.step(
      "create_merge",
      """
        create table merge (
          team text not null,
          vocabulary text not null,
          position bigint not null,
          left_token text not null,
          right_token text not null,
          added_in bigint not null,
          retracted_in bigint check (retracted_in > added_in),
          primary key (team, vocabulary, position),
          foreign key (team, vocabulary, added_in) references version
            deferrable initially deferred,
          foreign key (team, vocabulary, retracted_in) references version
            deferrable initially deferred)
        """,
    ),
    api_keys_sql.create_table,
    api_keys_sql.membership_foreign_key,

    // The database keeps published versions as they are too, whatever writes to it. A merge can't
    // be slipped into an old version, or out of one, because that version's counts are final.
    db_rules.on_update("version_is_final", "version", "false"),
    db_rules.on_delete("version_is_kept", "version", "false"),
    db_rules.on_delete("merge_is_kept", "merge", "false"),
    db_rules.on_update(
      "merge_is_only_retracted",
      "merge",
      """
        old.retracted_in is null
          and new.team = old.team and new.vocabulary = old.vocabulary
          and new.position = old.position and new.added_in = old.added_in
          and new.left_token = old.left_token and new.right_token = old.right_token
        """,
    ),
    db_rules.always(
      "version_counts_its_merges",
      "version",
      """
        added = (
          select count(*) from merge
          where merge.team = version.team and merge.vocabulary = version.vocabulary
            and merge.added_in = version.number)
        and retracted = (
          select count(*) from merge
          where merge.team = version.team and merge.vocabulary = version.vocabulary
            and merge.retracted_in = version.number)
        """,
    ),

    // A version that was saved out of turn would change when an earlier one was published. Older
    // builds keep these three rules too.
    db_rules.always(
      "versions_are_numbered_in_turn",
      "vocabulary",
      """
        latest_version = (
          select count(*) from version
          where version.team = vocabulary.team and version.vocabulary = vocabulary.name)
        and not exists (
          select 1 from version
          where version.team = vocabulary.team and version.vocabulary = vocabulary.name
            and version.number > vocabulary.latest_version)
        """,
    ).ignorable(),
    db_rules.on_insert(
      "version_size_adds_up",
      "version",
      """
        new.merge_count = new.added - new.retracted + coalesce((
          select earlier.merge_count from version earlier
          where earlier.team = new.team and earlier.vocabulary = new.vocabulary
            and earlier.number = new.number - 1), 0)
        """,
    ).ignorable(),
    db_rules.always(
      "approval_is_a_version",
      "proposal",
      """
        (status = 'approved') = exists (
          select 1 from version
          where version.team = proposal.team and version.vocabulary = proposal.vocabulary
            and version.proposal = proposal.number)
        """,
    ).ignorable(),

    // Nothing says who made the teams from before this step, so they're in nobody's quota.
    db.step(
      "add_seat_is_founder",
      "alter table st_seat add column is_founder boolean not null default false",
    ).ignorable(),

    // This leaves the primary key as the only index that begins with the team, so Postgres uses
    // that to find a version by its number.
    db.step(
      "index_version_by_proposal_first",
      """
        alter table version
          drop constraint version_team_vocabulary_proposal_key,
          add constraint one_version_per_proposal unique (proposal, vocabulary, team)
        """,
    ).ignorable(),

    // With these, nothing reads a vocabulary's past to use its latest version. The first two count
    // a version's merges for the rule above, and the last two find its table. The third is partial,
    // so that Postgres can't take it for a search by position.
    db.step(
      "index_merge_by_addition",
      "create index concurrently if not exists merge_by_addition on merge (added_in, vocabulary, team)",
    ),
    db.step(
      "index_merge_by_retraction",
      "create index concurrently if not exists merge_by_retraction on merge (retracted_in, vocabulary, team)",
    ),
    db.step(
      "index_retracted_merges",
      """
        create index concurrently if not exists retracted_merges
        on merge (vocabulary, team, retracted_in) where retracted_in is not null
        """,
    ),

    // The defaults are those of a proposal that retracts nothing.
    db.step(
      "add_proposal_retracts",
      """
        alter table proposal
          add column retracts text not null default '[]',
          add column retract_count bigint not null default 0,
          add column based_on bigint
        """,
    ),

    // An older build that shares the database would approve a proposal and retract nothing.
    db_rules.on_insert(
      "version_does_what_was_proposed",
      "version",
      """
        new.proposal is null or exists (
          select 1 from proposal
          where proposal.team = new.team and proposal.vocabulary = new.vocabulary
            and proposal.number = new.proposal
            and proposal.merge_count = new.added and proposal.retract_count = new.retracted)
        """,
    ),

    // A vocabulary's `name` is its first, and serves as its id. Each name that it's given later is
    // an alias, and `renamed_to` is the one that it has now.
    db.step(
      "create_alias",
      """
        create table alias (
          team text not null,
          name text not null,
          vocabulary text not null,
          primary key (team, name),
          unique (vocabulary, name, team),
          foreign key (team, vocabulary) references vocabulary)
        """,
    ),
    db.step(
      "add_vocabulary_renamed_to",
      """
        alter table vocabulary
          add column renamed_to text,
          add foreign key (team, name, renamed_to) references alias (team, vocabulary, name)
        """,
    ),

    // An alias always leads to the same vocabulary. An older build that shares the database would
    // take it for a free name.
    db_rules.on_update("alias_is_final", "alias", "false"),
    db_rules.on_delete("alias_is_kept", "alias", "false"),
    db_rules.always(
      "name_has_one_vocabulary",
      "alias",
      """
        not exists (
          select 1 from vocabulary
          where vocabulary.team = alias.team and vocabulary.name = alias.name
            and vocabulary.name <> alias.vocabulary)
        """,
    ),

    // An older build would free the name of a vocabulary that has no proposal, by renaming it.
    db_rules.on_update(
      "first_name_is_final",
      "vocabulary",
      "new.team = old.team and new.name = old.name",
    ),
    db_rules.on_delete("vocabulary_is_kept", "vocabulary", "false"),
  ]
}
