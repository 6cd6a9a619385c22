import random
import sim
import server/scenarios { Reply, TestClient, as_user }
import ./accounts { sign_up }
import ./lab { Lab, new_lab }
import ./main { with_server }
import ./proposals { publish, try_proposing }
import ./retractions { retraction }
import ./teams { give_role, new_member, new_team }
import ./versions { downloaded }
import ./vocabularies { new_vocabulary }

with scenarios

pub fn new_key(client: TestClient, team: Str, password: Str = "a long password") -> Reply {
  client.post(
    "{team}/keys",
    json.object().put("label", "{client.name}'s job").put("password", password).finish(),
  )
}

pub fn script_with(key: Reply) -> TestClient {
  as_user("script").with_header("authorization", "Bearer {key.text_at("key")}")
}

test "a key fetches its own team's versions, and does nothing else" {
  with_server(() => {
    Lab { ann, team, vocabulary } = new_lab()
    elsewhere = new_vocabulary(ann, new_team(ann))
    for each in [vocabulary, elsewhere] { _ = publish(ann, each, "t+h") }
    script = script_with(new_key(ann, team))

    expect downloaded(script, vocabulary, 1) == "t+h"
    expect script.get("{vocabulary}/versions").int_at("items.size") == 1
    expect script.get("{elsewhere}/versions/1/merges.csv").status() == 404
    expect script.get("{vocabulary}/proposals").status() == 401
    expect try_proposing(script, vocabulary, "i+n").status() == 401
    expect retraction(script, vocabulary, "th").status() == 401
    expect new_key(script, team).status() == 401
    expect ann.get("{team}/members").int_at("items.size") == 1
  })
}

test "an owner makes a key with their password, and it works until it's revoked" {
  with_server(() => {
    Lab { ann, team, vocabulary } = new_lab()
    (bo, cy) = (new_member(ann, team, "bo", "owner"), new_member(ann, team, "cy", "researcher"))
    expect new_key(cy, team).status() == 403
    expect new_key(bo, team, "a wrong password").status() == 403

    key = new_key(bo, team)
    expect ann.delete("{team}/members/bo").status() == 204
    expect script_with(key).get("{vocabulary}/versions").status() == 200

    listed = ann.get("{team}/keys")
    expect listed.int_at("items.size") == 1 and not listed.contains(key.text_at("key"))
    expect ann.delete("{team}/keys/{key.text_at("id")}").status() == 204
    expect script_with(key).get("{vocabulary}/versions").status() == 401
  })
}

// Returns the team's keys, oldest first, as in "ann true, bob false".
fn makers(owner: TestClient, team: Str) -> Text {
  listed = owner.get("{team}/keys")
  List
    .filled_by(listed.int_at("items.size"), at => {
      "{listed.text_at("items.{at}.made_by")} {listed.json_at("items.{at}.maker_in_team")}"
    })
    .join(", ")
}

test "the list of keys says who made each, and whether they're still in the team" {
  with_server(() => {
    Lab { ann, team, vocabulary } = new_lab("t+h")
    bob = new_member(ann, team, "bob", "owner")
    _ = new_team(bob)

    training = `{"label":"training","password":"a long password"}`
    (anns, bobs) = (ann.post("{team}/keys", training), bob.post("{team}/keys", training))
    expect makers(ann, team) == "ann true, bob true"

    // Each field that a new key has is listed too.
    listed = ann.get("{team}/keys")
    for field in ["id", "label", "creator", "scopes", "role", "created_at", "active", "revoked"] {
      expect listed.json_at("items.1.{field}") == bobs.json_at(field)
    }

    expect ann.delete("{team}/members/bob").status() == 204
    expect makers(ann, team) == "ann true, bob false"
    expect downloaded(script_with(bobs), vocabulary, 1) == "t+h"

    expect give_role(ann, team, "bob", "reader") == 204
    expect makers(ann, team) == "ann true, bob true"
    expect bob.get("{team}/keys").status() == 403

    expect ann.delete("{team}/keys/{bobs.text_at("id")}").status() == 204
    expect script_with(bobs).get("{vocabulary}/versions/1/merges.csv").status() == 401
    expect downloaded(script_with(anns), vocabulary, 1) == "t+h"
  })
}

// Reads the team's keys two at a time, and returns each one's id, maker and whether they're a
// member.
fn all_keys(owner: TestClient, team: Str) -> List<(Text, Text, Bool)> {
  var keys = List<(Text, Text, Bool)>(), path = "{team}/keys?limit=2"
  loop {
    page = json.parse(owner.get(path).body)
    for key in page.at("items").items() {
      keys.push((key.at("id").text(), key.at("made_by").text(), key.at("maker_in_team").bool()))
    }

    path = "{team}/keys?limit=2&after={page.at("next").opt_text() else return keys}"
  }
}

test "whoever joins, leaves or changes role, each key is listed with its maker" (seed: sim.Seed) {
  set_time_limit(5m)
  with_server(() => {
    (ann, people) = (sign_up("ann"), [sign_up("bo"), sign_up("cy")])
    teams = [new_team(ann), new_team(ann)]

    // Each membership and key has the index of its team.
    var members = Set<(Int, Text)>(), keys = List<(Int, Text, Text)>(), rng = random.new(seed)
    for _ in 0..16 {
      (at, person) = (rng.below(2), people[rng.below(2)])
      (team, name) = (teams[at], person.name)
      match rng.below(4) {
        0 => {
          expect give_role(ann, team, name, "owner") == 204
          members.add((at, name))
          keys.push((at, new_key(person, team).text_at("id"), name))
        }
        1 => {
          expect give_role(ann, team, name, ["reader", "researcher"][rng.below(2)]) == 204
          members.add((at, name))
        }
        else => {
          remover = if rng.chance(0.5) { ann } else { person }
          expect remover.delete("{team}/members/{name}").status()
            == if members.has((at, name)) { 204 } else { 404 }
          _ = members.swap_remove((at, name))
        }
      }

      for index, listed in teams {
        expect all_keys(ann, listed) == keys
          .filter(key => key.0 == index)
          .map(((_, id, maker)) => (id, maker, members.has((index, maker))))
      }
    }
  })
}
