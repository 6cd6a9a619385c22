import tasks
import server/scenarios { Reply, TestClient, kill, start }
import ./accounts { racers, sign_up }
import ./checks { expect_refusal, retry_through_faults }
import ./lab { Lab, new_lab, new_lab_with_bob }
import ./main { with_racing_server, with_server }
import ./proposals { approval, new_proposal, new_pruning, publish, try_proposing }
import ./retractions { retraction }
import ./script_keys { new_key, script_with }
import ./teams { new_member, new_team }
import ./turns { after, upload }
import ./versions { downloaded }

with scenarios

// Returns the new vocabulary's path.
pub fn new_vocabulary(client: TestClient, team: Str, name: Str = "english") -> Text {
  expect try_adding(client, team, name) == 201
  "{team}/vocabularies/{name}"
}

fn try_adding(client: TestClient, team: Str, name: Str) -> Int {
  client.post("{team}/vocabularies", json.object().put("name", name).finish()).status()
}

test is_name {
  "gpt-2.5_en" => true
  ""           => false
  ".."         => false
  "English"    => false
  "a/b"        => false
}

test "a vocabulary's name is unique in its team, and it starts with no version" {
  with_server(() => {
    Lab { ann, team, vocabulary } = new_lab()
    other_team = new_team(ann)
    expect ann.get(vocabulary).body == `{"name":"english","latest_version":0}`
    expect try_adding(ann, team, "english") == 409
    expect try_adding(ann, team, "no spaces") == 400
    expect ann.get("{other_team}/vocabularies/english").status() == 404
    expect try_adding(ann, other_team, "english") == 201

    bo = new_member(ann, team, "bo", "reader")
    expect try_adding(bo, team, "french") == 403
    expect bo.get("{team}/vocabularies").int_at("items.size") == 1
  })
}

test "a team has up to 1,000 vocabularies, even if the last few are added at once" {
  set_time_limit(120s)
  with_racing_server(() => {
    ann = sign_up("ann")
    (team, other_team) = (new_team(ann), new_team(ann))
    for number in 0..999 { _ = new_vocabulary(ann, team, "v{number}") }
    sessions = racers(["ann"; 3])
    statuses = tasks.map_index(3, i => try_adding(sessions[i], team, "last{i}"))
    expect statuses.sorted() == [201, 409, 409]
    expect ann.post("{team}/vocabularies", `{"name":"more"}`).text_at("error") == "over_quota"
    expect try_adding(ann, other_team, "more") == 201
  })
}

// ## Renaming

pub fn renaming(client: TestClient, vocabulary: Str, name: Str) -> Reply {
  client.post("{vocabulary}/rename", json.object().put("name", name).finish())
}

// Returns the new path of a vocabulary that's renamed.
pub fn renamed(owner: TestClient, vocabulary: Str, name: Str) -> Text {
  expect renaming(owner, vocabulary, name).text_at("name") == name
  "{vocabulary.cut_last('/').0}/{name}"
}

// `holder` is the current name of the vocabulary that has kept the name which was asked for.
pub fn expect_held_by(holder: Str, reply: Reply) {
  expect_refusal(reply, "name_taken")
  expect reply.text_at("message").words().last() == holder
}

// A lab with an owner, a researcher, a reader and a key.
data StaffedLab {
  ann: TestClient,
  bob: TestClient,
  cyd: TestClient,
  script: TestClient,
  team: Text,
}

// Its `french` is empty, and its `test2` has two versions and an open proposal.
fn new_staffed_lab() -> StaffedLab {
  (Lab { ann, team, vocabulary: test2 }, bob) = new_lab_with_bob("test2")
  (cyd, script) = (new_member(ann, team, "cyd", "reader"), script_with(new_key(ann, team)))
  _ = new_vocabulary(ann, team, "french")
  _ = retraction(bob, test2, "in")
  _ = new_pruning(bob, test2, "the", "a+n")
  StaffedLab { ann, bob, cyd, script, team }
}

fn StaffedLab.path(self, name: Str) -> Text { "{@team}/vocabularies/{name}" }

// Returns each listed vocabulary's name and latest version, as in "french:0 test2:2".
fn StaffedLab.listed(self) -> Text {
  items = json.decode<List<Vocabulary>>(@cyd.get("{@team}/vocabularies").json_at("items"))
  items.map(item => "{item.name}:{item.latest_version}").join(" ")
}

// Returns the body of every read below a lab's `test2`, by one of its paths.
fn StaffedLab.contents(self, vocabulary: Str) -> List<Text> {
  var paths: List<Text> = ["history", "proposals", "versions"]
  for number in 1..=2 {
    paths += ["proposals/{number}", "versions/{number}", "versions/{number}/merges.csv"]
  }

  paths.map(path => {
    reply = @cyd.get("{vocabulary}/{path}")
    expect reply.status() == 200
    reply.body
  })
}

test "a renamed vocabulary is listed once, in its new name's place" {
  with_server(() => {
    lab = new_staffed_lab()
    expect lab.listed() == "french:0 test2:2"
    reply = renaming(lab.ann, lab.path("test2"), "english")
    expect reply.status() == 200 and reply.body == `{"name":"english","latest_version":2}`
    expect lab.cyd.get(lab.path("english")).body == reply.body
    expect lab.listed() == "english:2 french:0"

    next = lab.cyd.get("{lab.team}/vocabularies?limit=1").text_at("next")
    expect lab.cyd.get("{lab.team}/vocabularies?after={next}").json_at("items")
      == `[{"name":"french","latest_version":0}]`
  })
}

test "a renamed vocabulary has the versions, proposals and history that it had" {
  with_server(() => {
    lab = new_staffed_lab()
    before = lab.contents(lab.path("test2"))
    english = renamed(lab.ann, lab.path("test2"), "english")
    expect lab.contents(english) == before

    file = lab.script.get("{english}/versions/1/merges.csv")
    expect file.header("content-disposition").contains("english-v1.csv")
    expect file.body
      == "rank,left,right,token\r\n0,74,68,7468\r\n1,7468,65,746865\r\n2,69,6e,696e\r\n"

    versions = lab.script.get("{english}/versions")
    expect versions.int_at("items.size") == 2
    expect versions.int_at("items.0.number") == 1 and versions.int_at("items.1.number") == 2

    history = lab.cyd.get("{english}/history")
    expect history.int_at("items.size") == 3
    for at in 0..3 {
      expect history.text_at("items.{at}.added_by") == "bob"
      expect history.text_at("items.{at}.approved_by") == "ann"
    }

    expect history.int_at("items.2.retracted_in") == 2
    expect history.text_at("items.2.retracted_by") == "bob"
  })
}

test "an open proposal outlasts a rename, and the numbers go on" {
  with_server(() => {
    lab = new_staffed_lab()
    english = renamed(lab.ann, lab.path("test2"), "english")
    open = lab.cyd.get("{english}/proposals/2")
    expect open.text_at("status") == "open" and open.int_at("based_on") == 2
    expect open.json_at("retracts")
      == `[{"rank":1,"left":"7468","right":"65","token":"746865","named":true}]`

    expect approval(lab.ann, "{english}/proposals/2").body
      == `{"number":3,"merge_count":2,"added":1,"retracted":1}`
    expect downloaded(lab.script, english, 3) == "t+h a+n"
    expect new_proposal(lab.bob, english, "o+n") == "{english}/proposals/3"
    expect lab.bob.post("{english}/proposals/3/reject", "\{}").status() == 204
    expect retraction(lab.bob, english, "an", if_latest: 3).int_at("number") == 4
    expect lab.listed() == "english:4 french:0"
  })
}

test "a rename that's refused, or is to the same name, changes nothing" {
  with_server(() => {
    lab = new_staffed_lab()
    (ann, test2) = (lab.ann, lab.path("test2"))
    before = lab.contents(test2)

    taken = renaming(ann, test2, "french")
    expect_held_by("french", taken)
    for name in ["English", "", "a".repeat(65)] {
      expect renaming(ann, test2, name).status() == 400
    }

    expect renaming(ann, lab.path("german"), "dutch").status() == 404

    same = renaming(ann, test2, "test2")
    expect same.status() == 200 and same.int_at("latest_version") == 2
    expect lab.listed() == "french:0 test2:2" and lab.contents(test2) == before
  })
}

test "only an owner renames, and other teams' names don't matter" {
  with_server(() => {
    (lab, dan) = (new_staffed_lab(), sign_up("dan"))
    test2 = lab.path("test2")
    for member in [lab.bob, lab.cyd] {
      refused = renaming(member, test2, "english")
      expect refused.status() == 403 and refused.text_at("error") == "wrong_role"
    }

    expect renaming(lab.script, test2, "english").status() == 401
    expect renaming(dan, test2, "english").status() == 404
    expect lab.listed() == "french:0 test2:2"

    dans_team = new_team(dan)
    (english, namesake) = (new_vocabulary(dan, dans_team), new_vocabulary(dan, dans_team, "test2"))
    expect renaming(lab.ann, test2, "english").status() == 200
    expect dan.get(english).body == `{"name":"english","latest_version":0}`
    expect dan.get(namesake).body == `{"name":"test2","latest_version":0}`
  })
}

test "a rename can be sent again under its key, and a second one outlasts a restart" {
  with_server(() => {
    lab = new_staffed_lab()
    retrying = lab.ann.with_header("idempotency-key", "k")
    first = renaming(retrying, lab.path("french"), "fr")
    expect first.status() == 200 and first.body == `{"name":"fr","latest_version":0}`
    repeat = renaming(retrying, lab.path("french"), "fr")
    expect repeat.status() == 200 and repeat.body == first.body

    _ = renamed(lab.ann, lab.path("fr"), "fr-2027")
    kill()
    start([])
    expect renaming(retrying, lab.path("french"), "fr").body == first.body
    expect lab.listed() == "fr-2027:0 test2:2"
  })
}

test "after a rename, a proposal is repeated only under the name that it was sent to" {
  with_server(() => {
    (lab, bob) = new_lab_with_bob()
    (english, retrying) = (lab.vocabulary, bob.with_header("idempotency-key", "k"))
    first = try_proposing(retrying, english, "o+n")
    expect first.status() == 201 and first.int_at("number") == 2

    en = renamed(lab.ann, english, "en")
    repeat = try_proposing(retrying, english, "o+n")
    expect repeat.status() == 201 and repeat.body == first.body
    refused = try_proposing(retrying, en, "o+n")
    expect_refusal(refused, "key_reused")
    expect bob.get("{en}/proposals").int_at("items.size") == 2
  })
}

test "a version that's pinned under a former name stays, since nothing else can take that name" {
  with_server(() => {
    lab = new_staffed_lab()
    before = lab.contents(lab.path("test2"))
    _ = renamed(lab.ann, renamed(lab.ann, lab.path("test2"), "english"), "en")

    for name in ["test2", "english", "en"] {
      expect try_adding(lab.bob, lab.team, name) == 409
      expect renaming(lab.ann, lab.path("french"), name).text_at("error") == "name_taken"
      expect lab.contents(lab.path(name)) == before
      expect lab.cyd.get(lab.path(name)).text_at("name") == "en"
      file = lab.script.get("{lab.path(name)}/versions/1/merges.csv")
      expect file.header("content-disposition").contains("{name}-v1.csv")
    }

    // It may go back to either of them.
    name = each("test2", "english")
    expect lab.contents(renamed(lab.ann, lab.path("en"), name)) == before
    expect lab.listed() == if name == "test2" { "french:0 test2:2" } else { "english:2 french:0" }
  })
}

test "a name stays taken even if its vocabulary gave it up before any proposal" {
  with_server(() => {
    lab = new_staffed_lab()
    (ann, french) = (lab.ann, lab.path("french"))
    fr = renamed(ann, renamed(ann, french, "typo"), "fr")
    for name in ["french", "typo"] {
      expect ann.get(lab.path(name)).text_at("name") == "fr"
      expect try_adding(ann, lab.team, name) == 409
      expect_held_by("fr", renaming(ann, lab.path("test2"), name))
    }

    _ = publish(ann, lab.path("typo"), "l+e")
    for path in [french, fr] { expect downloaded(lab.script, path, 1) == "l+e" }
    expect lab.listed() == "fr:1 test2:2"
  })
}

test "a first proposal that's still arriving goes to the vocabulary that it was sent to" {
  with_server(() => {
    lab = new_staffed_lab()
    german = new_vocabulary(lab.ann, lab.team, "german")
    (proposed, _) = tasks.all(
      () => upload(lab.bob, german, 8s),
      () => after(1s, () => {
        expect renaming(lab.ann, german, "de").status() == 200
        expect_held_by("de", lab.ann.post("{lab.team}/vocabularies", `{"name":"german"}`))
      }),
    )

    expect proposed.status() == 201 and proposed.int_at("number") == 1
    expect lab.cyd.get("{lab.path("de")}/proposals").text_at("items.0.proposed_by") == "bob"
    expect lab.listed() == "de:0 french:0 test2:2"
  })
}

test "a job that's waiting for a first version outlasts a rename" {
  with_server(() => {
    lab = new_staffed_lab()
    (ann, french) = (lab.ann, lab.path("french"))
    dutch = new_vocabulary(ann, lab.team, "dutch")
    proposal = new_proposal(lab.bob, french, "t+h")
    (fr, nl) = (renamed(ann, french, "fr"), renamed(ann, dutch, "nl"))
    for client in [lab.script, ann] {
      for path in [french, dutch] {
        reply = client.get("{path}/versions")
        expect reply.status() == 200 and reply.json_at("items") == "[]"
      }
    }

    _ = approval(ann, proposal)
    expect lab.script.get("{french}/versions").int_at("items.0.number") == 1
    expect lab.script.get("{french}/versions/1/merges.csv").body
      == "rank,left,right,token\r\n0,74,68,7468\r\n"
    expect_held_by("nl", renaming(ann, fr, "dutch"))
    expect renaming(ann, nl, "dutch").status() == 200
  })
}

test "a reviewer approves the proposal that they saw, though it was renamed before any version" {
  with_server(() => {
    lab = new_staffed_lab()
    seen = new_proposal(lab.bob, lab.path("french"), "l+e")
    fr = renamed(lab.ann, lab.path("french"), "fr")
    expect try_adding(lab.bob, lab.team, "french") == 409
    expect approval(lab.ann, seen).int_at("number") == 1
    for path in [fr, lab.path("french")] {
      expect downloaded(lab.script, path, 1) == "l+e"
      expect lab.script.get("{path}/versions").int_at("items.size") == 1
    }
  })
}

test "of those who take one name at once, just one gets it" {
  set_time_limit(120s)
  with_racing_server(() => {
    lab = new_staffed_lab()
    sessions = racers(["ann", "ann", "bob"])
    statuses = simulate(only: [], () => tasks.map_index(3, i => match i {
      0 => renaming(sessions[i], lab.path("test2"), "english").status()
      1 => renaming(sessions[i], lab.path("french"), "english").status()
      else => try_adding(sessions[i], lab.team, "english")
    }))

    outcomes: List<(List<Int>, Text)> = [
      ([200, 409, 409], "english:2 french:0"),
      ([409, 200, 409], "english:0 test2:2"),
      ([409, 409, 201], "english:0 french:0 test2:2"),
    ]
    expect outcomes.has((statuses, lab.listed()))
  })
}

test "a first proposal that races a rename stays where it was made" {
  set_time_limit(120s)
  with_racing_server(() => {
    lab = new_staffed_lab()
    (french, sessions) = (lab.path("french"), racers(["ann", "bob"]))
    statuses = simulate(only: [], () => tasks.map_index(2, i => match i {
      0 => renaming(sessions[i], french, "fr").status()
      else => try_proposing(sessions[i], french, "l+e").status()
    }))

    expect statuses == [200, 201]
    for path in [french, lab.path("fr")] {
      expect lab.cyd.get("{path}/proposals/1").status() == 200
    }
  })
}

test "an approval and a download that race a rename both succeed" {
  set_time_limit(120s)
  with_racing_server(() => {
    lab = new_staffed_lab()
    (test2, sessions) = (lab.path("test2"), racers(["ann", "bob", "cyd"]))
    _ = simulate(
      only: [],
      () => tasks.all(
        () => {
          expect renaming(sessions[0], test2, "english").status() == 200
        },
        () => {
          expect approval(sessions[1], "{test2}/proposals/2").status() == 201
        },
        () => { expect downloaded(sessions[2], test2, 2) == "t+h th+e" },
      ),
    )

    expect lab.listed() == "english:3 french:0"
    expect downloaded(lab.script, lab.path("english"), 3) == "t+h a+n"
  })
}

test "whatever fails, a rename that's sent again under its key is done whole" {
  set_time_limit(5m)
  with_server(() => {
    lab = new_staffed_lab()
    (name, listed) = each(("test2", "english:2 french:0"), ("french", "english:0 test2:2"))
    retry_through_faults(lab.ann, 200, client => renaming(client, lab.path(name), "english"))
    expect lab.listed() == listed
    expect lab.cyd.get(lab.path("english")).text_at("name") == "english"
    expect downloaded(lab.script, lab.path("test2"), 2) == "t+h th+e"
  })
}
