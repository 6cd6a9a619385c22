import tasks
import server/scenarios { TestClient }
import ./accounts { racers, sign_up }
import ./main { with_server }
import ./teams { new_member, new_team }

with scenarios

// Returns the new vocabulary's path.
pub fn new_vocabulary(client: TestClient, team: Str, name: Str = "english") -> Text {
  expect try_adding(client, team, name) == 201
  "{team}/vocabularies/{name}"
}

fn try_adding(client: TestClient, team: Str, name: Str) -> Int {
  client.post("{team}/vocabularies", json.object().put("name", name).finish()).status()
}

test is_name {
  "gpt-2.5_en" => true
  ""           => false
  ".."         => false
  "English"    => false
  "a/b"        => false
}

test "a vocabulary's name is unique in its team, and it starts with no version" {
  with_server(() => {
    ann = sign_up("ann")
    (team, other_team) = (new_team(ann), new_team(ann))
    vocabulary = new_vocabulary(ann, team)
    expect ann.get(vocabulary).body == `{"name":"english","latest_version":0}`
    expect try_adding(ann, team, "english") == 409
    expect try_adding(ann, team, "no spaces") == 400
    expect ann.get("{other_team}/vocabularies/english").status() == 404
    expect try_adding(ann, other_team, "english") == 201

    bo = new_member(ann, team, "bo", "reader")
    expect try_adding(bo, team, "french") == 403
    expect bo.get("{team}/vocabularies").int_at("items.size") == 1
  })
}

test "a team has up to 1,000 vocabularies, even if the last few are added at once" {
  set_time_limit(120s)
  with_server(() => {
    ann = sign_up("ann")
    (team, other_team) = (new_team(ann), new_team(ann))
    for number in 0..999 { _ = new_vocabulary(ann, team, "v{number}") }
    sessions = racers(["ann"; 3])
    statuses = tasks.map_index(3, i => try_adding(sessions[i], team, "last{i}"))
    expect statuses.sorted() == [201, 409, 409]
    expect ann.post("{team}/vocabularies", `{"name":"more"}`).text_at("error") == "over_quota"
    expect try_adding(ann, other_team, "more") == 201
  })
}
