import sql
import server/scenarios
import server/test_db
import ./lab { Lab, new_lab }
import ./main { with_server }
import ./proposals { approval, new_proposal, new_pruning }
import ./retractions { retraction }
import ./versions { downloaded }
import ./vocabularies { new_vocabulary, renamed }

with scenarios

// Sends a statement straight to the scene's database, as another program would.
pub fn send_directly(statement: sql.Statement) {
  with db.Pool = db.new_pool(), db.Db = test_db.of_scene() { _ = db.execute(statement) }
}

fn breaks(rule: Str, statement: sql.Statement) -> Bool {
  send_directly(statement) catch e {
    expect "{e}".contains(rule)
    return true
  }

  false
}

test "the database refuses any other writer's change to a published version" {
  with_server(() => {
    Lab { ann, vocabulary, .. } = new_lab("t+h i+n")
    _ = retraction(ann, vocabulary, "in")

    expect breaks("version_is_final", "update version set note = 'rewritten'")
    expect breaks("a link to another record", "delete from version where number = 2")
    expect breaks("merge_is_kept", "delete from merge where position = 0")
    expect breaks(
      "merge_is_only_retracted",
      "update merge set left_token = '61' where position = 0",
    )
    expect breaks("merge_is_only_retracted", "update merge set position = 2 where position = 0")
    expect breaks(
      "version_counts_its_merges",
      "update merge set retracted_in = 2 where position = 0",
    )
    expect breaks(
      "merge_is_only_retracted",
      "update merge set retracted_in = null where position = 1",
    )
    expect breaks(
      "version_counts_its_merges",
      "insert into merge select team, name, 2, '61', '62', 1 from vocabulary",
    )

    // These refusals don't name a rule.
    expect breaks("it failed", "truncate merge")
    expect breaks("it failed", "truncate version cascade")

    expect downloaded(ann, vocabulary, 1) == "t+h i+n"
    expect downloaded(ann, vocabulary, 2) == "t+h"
  })
}

test "a version can't be swapped for another of its number" {
  with_server(() => {
    Lab { ann, vocabulary, .. } = new_lab("t+h")

    // No foreign key objects to this, since version 1 is there again at the commit.
    expect breaks(
      "version_is_kept",
      """
        with gone as (delete from version returning *)
        insert into version (team, vocabulary, number, merge_count, added, retracted, author, note, proposal, approved_by)
        select team, vocabulary, number, merge_count, added, retracted, author, 'rewritten', proposal, approved_by from gone
        """,
    )
    expect ann.get("{vocabulary}/versions/1").text_at("note") == "ann's idea"
  })
}

// Copies version 1's table to another number, and sets the vocabulary's latest version.
fn new_version(number: Int, merge_count: Int, latest: Int) -> sql.Statement {
  """
    with head as (update vocabulary set latest_version = {latest})
    insert into version (team, vocabulary, number, merge_count, added, retracted, author, note)
    select team, vocabulary, {number}, {merge_count}, 0, 0, author, '' from version
    """
}

test "the database only takes the next version, with its true size" {
  with_server(() => {
    Lab { ann, vocabulary, .. } = new_lab("t+h")

    in_turn = "versions_are_numbered_in_turn"
    expect breaks(in_turn, "update vocabulary set latest_version = 0")
    expect breaks(in_turn, "update vocabulary set latest_version = 2")
    expect breaks(in_turn, new_version(2, merge_count: 1, latest: 1))
    for latest in 1..=3 {
      expect breaks(in_turn, new_version(3, merge_count: 0, latest))
    }

    expect breaks("version_size_adds_up", new_version(2, merge_count: 5, latest: 2))

    send_directly(new_version(2, merge_count: 1, latest: 2))
    expect downloaded(ann, vocabulary, 2) == "t+h"
  })
}

test "the database has a version for each approved proposal, and for no other" {
  with_server(() => {
    Lab { ann, vocabulary, .. } = new_lab("t+h")
    _ = new_proposal(ann, vocabulary, "i+n")

    rule = "approval_is_a_version"
    expect breaks(rule, "update proposal set status = 'rejected' where number = 1")
    expect breaks(
      rule,
      "update proposal set status = 'approved', reviewed_by = proposed_by where number = 2",
    )
    expect breaks(
      "it already exists",
      """
        with head as (update vocabulary set latest_version = 2)
        insert into version (team, vocabulary, number, merge_count, added, retracted, author, note, proposal)
        select team, vocabulary, 2, 1, 0, 0, author, '', proposal from version
        """,
    )
  })
}

test "the database refuses an approval that does only a part of its proposal" {
  with_server(() => {
    Lab { ann, vocabulary, .. } = new_lab("t+h")
    proposal = new_pruning(ann, vocabulary, "th", "o+n")

    // The first is what an older build would save.
    (added, retracted) = each((1, 0), (0, 1))
    expect breaks(
      "version_does_what_was_proposed",
      """
        with head as (update vocabulary set latest_version = 2),
          review as (
            update proposal set status = 'approved', reviewed_by = proposed_by where number = 2),
          put_in as (
            insert into merge select team, name, 1, '6f', '6e', 2 from vocabulary where {added} = 1),
          taken_out as (update merge set retracted_in = 2 where {retracted} = 1)
        insert into version (team, vocabulary, number, merge_count, added, retracted, author, note, proposal)
        select team, vocabulary, 2, {1 + added - retracted}, {added}, {retracted}, author, '', 2 from version
        """,
    )

    expect approval(ann, proposal).int_at("number") == 2
    expect downloaded(ann, vocabulary, 2) == "o+n"
  })
}

test "the database keeps each name for the vocabulary that has had it" {
  with_server(() => {
    Lab { ann, team, vocabulary: first } = new_lab("t+h", name: "a")
    _ = new_vocabulary(ann, team, "other")
    second = renamed(ann, first, "b")
    third = renamed(ann, second, "c")

    // The first is what an older build would save.
    rule = "name_has_one_vocabulary"
    expect breaks(rule, "insert into vocabulary (team, name) select id, 'b' from team")
    expect breaks(rule, "update vocabulary set name = 'c' where name = 'other'")
    expect breaks(rule, "insert into alias select id, 'a', 'other' from team")
    expect breaks("alias_is_final", "update alias set vocabulary = 'other' where name = 'b'")
    expect breaks("alias_is_kept", "delete from alias where name = 'b'")

    // An older build would send the first of these to rename a vocabulary that has no proposal.
    expect breaks("first_name_is_final", "update vocabulary set name = 'd' where name = 'other'")
    expect breaks("vocabulary_is_kept", "delete from vocabulary where name = 'other'")

    link = "a link to another record"
    expect breaks(link, "update vocabulary set name = 'd' where name = 'a'")
    expect breaks(link, "update vocabulary set renamed_to = 'b' where name = 'other'")

    for path in [first, second, third] { expect downloaded(ann, path, 1) == "t+h" }
  })
}

// Among many teams, Postgres expects a team or a vocabulary to have one row. So if two indexes
// begin with the same column, it may take the wrong one, and read all of a vocabulary's rows to
// find one.
test "no two indexes on a team's rows begin with the same column" {
  with_server(() => {
    expect test_db.rows("""
      select relname from pg_index join pg_stat_user_tables on relid = indrelid
      where relid in (select attrelid from pg_attribute where attname = 'team')
      group by relname, indkey[0] having count(*) > 1
      """)
      == []
  })
}
