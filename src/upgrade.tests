// Starts the server on what an older build left in the database.
import json { Json }
import sql
import server/scenarios { TestClient, kill, start }
import server/test_db
import ./accounts { sign_up }
import ./database { Migrations, send_directly }
import ./main
import ./merges { Merge, token_of }
import ./proposals { approval, new_pruning }
import ./retractions { retraction }
import ./tokens { Token }
import ./versions { downloaded }
import ./vocabularies { expect_held_by, new_vocabulary, renamed }

with scenarios

// Signs Ann up, as an owner of the older build's team.
fn new_owner() -> TestClient {
  ann = sign_up("ann")
  send_directly("""
    insert into st_seat (tenant, who, role)
    select 'tenant:old', id, 'owner' from st_member where name = 'ann'
    """)
  ann
}

// The last build that counted retracted merges toward the quotas had this many migrations.
const steps_while_counting_retracted = 23

// What it saved for 63 rounds, each of which added `long_merges` and then retracted them. It
// refused a 64th.
const rounds: Sql = """
  insert into st_member (id, name, login_name, stamp) values ('1', 'bo', 'bo', '');
  insert into team values ('tenant:old', 'Lab');
  with head as (insert into vocabulary values ('tenant:old', 'english', 126)),
  proposals as (
    insert into proposal
      (team, vocabulary, number, merges, merge_count, note, proposed_by, status, reviewed_by)
    select 'tenant:old', 'english', round, '[]', 265, '', '1', 'approved', '1'
    from generate_series(1, 63) round),
  versions as (
    insert into version
      (team, vocabulary, number, merge_count, added, retracted, author, note, proposal)
    select 'tenant:old', 'english', n, 265 * (n % 2), 265 * (n % 2), 265 * (1 - n % 2), '1', '',
      case when n % 2 = 1 then (n + 1) / 2 end
    from generate_series(1, 126) n)
  insert into merge
  select 'tenant:old', 'english', 265 * round + rank, repeat('61', 1 << least(rank, 9)),
    case when rank < 9 then repeat('61', 1 << rank) else lpad(to_hex(rank - 9), 2, '0') end,
    2 * round + 1, 2 * round + 2
  from generate_series(0, 62) round, generate_series(0, 264) rank
  """

fn long_merges() -> List<Merge> {
  List.filled_by(265, rank => {
    left = token_of("a".repeat(1 << min(rank, 9)))
    Merge { left, right: if rank < 9 { left } else { Token { bytes: [u8(rank - 9)] } } }
  })
}

data Item is Json {
  position: Int,
  token: Token,
  added_in: Int,
  added_by: Text,
  retracted_in: Int,
  retracted_by: Text,
}

test "a vocabulary that an older build called full has room, and keeps its versions and history" {
  set_time_limit(5m)
  steps = Migrations.steps[..steps_while_counting_retracted]
  test_db.run(main.main, steps, inserts: [rounds], () => {
    ann = new_owner()
    (vocabulary, merges) = ("/teams/tenant:old/vocabularies/english", long_merges())
    proposed = ann.post("{vocabulary}/proposals", json.object().put("merges", merges).finish())
    expect proposed.status() == 201
    expect approval(ann, "{vocabulary}/proposals/64").int_at("number") == 127
    expect retraction(ann, vocabulary, "aa", with_dependents: true).int_at("number") == 128

    header = "rank,left,right,token\r\n"
    var file = copy header
    for rank, merge in merges {
      file.add("{rank},{merge.left},{merge.right},{merge.token()}\r\n")
    }

    for number in 1..=128 {
      expect ann.get("{vocabulary}/versions/{number}/merges.csv").body
        == if number % 2 == 1 { file } else { header }
    }

    for round in 0..64 {
      (added_in, name) = (2 * round + 1, if round < 63 { "bo" } else { "ann" })
      items = ann.get("{vocabulary}/history?added_in={added_in}").json_at("items")
      expect json.decode<List<Item>>(items) == List.filled_by(265, rank => Item {
        position: 265 * round + rank,
        token: merges[rank].token(),
        added_in,
        added_by: name,
        retracted_in: added_in + 1,
        retracted_by: name,
      })
    }
  })
}

// The last build whose proposals only added merges had this many migrations.
const steps_before_pruning = 26

// What it saved for a version of six merges, and an open proposal of o+n.
const open_proposal: Sql = """
  insert into st_member (id, name, login_name, stamp) values ('1', 'bo', 'bo', '');
  insert into team values ('tenant:old', 'Lab');
  with head as (insert into vocabulary values ('tenant:old', 'english', 1)),
  proposals as (
    insert into proposal
      (team, vocabulary, number, merges, merge_count, note, proposed_by, status, reviewed_by)
    values ('tenant:old', 'english', 1, '[]', 6, '', '1', 'approved', '1'),
      ('tenant:old', 'english', 2, '[\{"left":"6f","right":"6e"}]', 1, '', '1', 'open', null)),
  versions as (
    insert into version
      (team, vocabulary, number, merge_count, added, retracted, author, note, proposal)
    values ('tenant:old', 'english', 1, 6, 6, 0, '1', '', 1))
  insert into merge
  select 'tenant:old', 'english', position, left_token, right_token, 1
  from (values (0, '74', '68'), (1, '7468', '65'), (2, '69', '6e'), (3, '696e', '67'),
    (4, '61', '6e'), (5, '746865', '6e')) six (position, left_token, right_token)
  """

test "an older build's open proposal retracts nothing, and can be approved after a pruning" {
  test_db.run(main.main, Migrations.steps[..steps_before_pruning], inserts: [open_proposal], () => {
    (ann, vocabulary) = (new_owner(), "/teams/tenant:old/vocabularies/english")
    shown = ann.get("{vocabulary}/proposals/2")
    expect shown.json_at("retracts") == "[]" and shown.int_at("retract_count") == 0
    expect shown.contains(`"based_on":null`)

    expect approval(ann, new_pruning(ann, vocabulary, "ing")).int_at("number") == 2
    expect approval(ann, "{vocabulary}/proposals/2").int_at("number") == 3
    expect downloaded(ann, vocabulary, 3) == "t+h th+e i+n a+n the+n o+n"
  })
}

test "an older build's vocabulary can be renamed" {
  test_db.run(main.main, Migrations.steps[..steps_before_pruning], inserts: [open_proposal], () => {
    (ann, english) = (new_owner(), "/teams/tenant:old/vocabularies/english")
    history = ann.get("{english}/history").body
    en = renamed(ann, english, "en")
    expect ann.get("/teams/tenant:old/vocabularies").json_at("items")
      == `[{"name":"en","latest_version":1}]`
    expect ann.get("{en}/history").body == history

    expect approval(ann, "{en}/proposals/2").int_at("number") == 2
    for path in [english, en] {
      expect downloaded(ann, path, 1) == "t+h th+e i+n in+g a+n the+n"
      expect downloaded(ann, path, 2) == "t+h th+e i+n in+g a+n the+n o+n"
    }
  })
}

// The last build that freed a name which was given up before any proposal had this many migrations.
const steps_while_freeing_names = 33

// What it saved once `one` was renamed to `two`, and `english`, which has a version, to `en`.
const renames: Sql = """
  insert into vocabulary values ('tenant:old', 'two', 0);
  insert into alias values ('tenant:old', 'en', 'english');
  update vocabulary set renamed_to = 'en' where name = 'english'
  """

test "a name that an older build freed stays free, and the others are kept from then on" {
  steps = Migrations.steps[..steps_while_freeing_names]
  test_db.run(main.main, steps, inserts: [open_proposal, renames], () => {
    (ann, team) = (new_owner(), "/teams/tenant:old")
    _ = new_vocabulary(ann, team, "one")
    expect downloaded(ann, "{team}/vocabularies/english", 1) == "t+h th+e i+n in+g a+n the+n"

    _ = renamed(ann, "{team}/vocabularies/two", "three")
    kill()
    start([])
    expect ann.get("{team}/vocabularies/two").text_at("name") == "three"
    expect_held_by("three", ann.post("{team}/vocabularies", `{"name":"two"}`))
    expect_held_by("en", ann.post("{team}/vocabularies", `{"name":"english"}`))
  })
}

// What that build saved for a proposal to retract `in` with its dependent, and to add o+n.
const open_pruning: Sql = """
  insert into proposal (team, vocabulary, number, merges, merge_count, retracts, retract_count,
    based_on, note, proposed_by, status)
  values ('tenant:old', 'english', 3, '[\{"left":"6f","right":"6e"}]', 1,
    '[\{"rank":2,"merge":\{"left":"69","right":"6e"},"is_named":true},'
      || '\{"rank":3,"merge":\{"left":"696e","right":"67"},"is_named":false}]',
    2, 1, '', '1', 'open')
  """

test "an older build's open pruning is shown and approved as it was saved" {
  steps = Migrations.steps[..steps_while_freeing_names]
  test_db.run(main.main, steps, inserts: [open_proposal, open_pruning], () => {
    (ann, vocabulary) = (new_owner(), "/teams/tenant:old/vocabularies/english")
    shown = ann.get("{vocabulary}/proposals/3")
    expect shown.int_at("based_on") == 1
    expect shown.json_at("retracts")
      == `[{"rank":2,"left":"69","right":"6e","token":"696e","named":true},`
        + `{"rank":3,"left":"696e","right":"67","token":"696e67","named":false}]`

    expect approval(ann, "{vocabulary}/proposals/3").int_at("number") == 2
    expect downloaded(ann, vocabulary, 2) == "t+h th+e a+n the+n o+n"
  })
}
