import sql
import server/scenarios
import server/test_db
import ./accounts { sign_up }
import ./main { with_server }
import ./proposals { publish }
import ./retractions { retraction }
import ./teams { new_team }
import ./versions { downloaded }
import ./vocabularies { new_vocabulary }

with scenarios

// Sends a statement straight to the scene's database, as another program would.
pub fn send_directly(statement: sql.Statement) {
  with db.Pool = db.new_pool(), db.Db = test_db.of_scene() { _ = db.execute(statement) }
}

fn breaks(rule: Str, statement: sql.Statement) -> Bool {
  send_directly(statement) catch e {
    expect "{e}".contains(rule)
    return true
  }

  false
}

test "the database refuses any other writer's change to a published version" {
  with_server(() => {
    ann = sign_up("ann")
    vocabulary = new_vocabulary(ann, new_team(ann))
    _ = publish(ann, vocabulary, "t+h i+n")
    _ = retraction(ann, vocabulary, "in")

    expect breaks("version_is_final", "update version set note = 'rewritten'")
    expect breaks("a link to another record", "delete from version where number = 2")
    expect breaks("merge_is_kept", "delete from merge where position = 0")
    expect breaks(
      "merge_is_only_retracted",
      "update merge set left_token = '61' where position = 0",
    )
    expect breaks("merge_is_only_retracted", "update merge set position = 2 where position = 0")
    expect breaks(
      "version_counts_its_merges",
      "update merge set retracted_in = 2 where position = 0",
    )
    expect breaks(
      "merge_is_only_retracted",
      "update merge set retracted_in = null where position = 1",
    )
    expect breaks(
      "version_counts_its_merges",
      "insert into merge select team, name, 2, '61', '62', 1 from vocabulary",
    )

    expect downloaded(ann, vocabulary, 1) == "t+h i+n"
    expect downloaded(ann, vocabulary, 2) == "t+h"
  })
}

test "a version can't be swapped for another of its number" {
  with_server(() => {
    ann = sign_up("ann")
    vocabulary = new_vocabulary(ann, new_team(ann))
    _ = publish(ann, vocabulary, "t+h")

    // No foreign key objects to this, since version 1 is there again at the commit.
    expect breaks(
      "version_is_kept",
      """
        with gone as (delete from version returning *)
        insert into version (team, vocabulary, number, merge_count, added, retracted, author, note, proposal, approved_by)
        select team, vocabulary, number, merge_count, added, retracted, author, 'rewritten', proposal, approved_by from gone
        """,
    )
    expect ann.get("{vocabulary}/versions/1").text_at("note") == "ann's idea"
  })
}
