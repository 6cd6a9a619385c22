import server/scenarios { Reply, TestClient, as_user }
import ./accounts { sign_up }
import ./main { with_server }
import ./proposals { publish, try_proposing }
import ./retractions { retraction }
import ./teams { new_member, new_team }
import ./versions { downloaded }
import ./vocabularies { new_vocabulary }

with scenarios

pub fn new_key(client: TestClient, team: Str, password: Str = "a long password") -> Reply {
  client.post(
    "{team}/keys",
    json.object().put("label", "{client.name}'s job").put("password", password).finish(),
  )
}

pub fn script_with(key: Reply) -> TestClient {
  as_user("script").with_header("authorization", "Bearer {key.text_at("key")}")
}

test "a key fetches its own team's versions, and does nothing else" {
  with_server(() => {
    ann = sign_up("ann")
    team = new_team(ann)
    (vocabulary, elsewhere) = (new_vocabulary(ann, team), new_vocabulary(ann, new_team(ann)))
    for each in [vocabulary, elsewhere] { _ = publish(ann, each, "t+h") }
    script = script_with(new_key(ann, team))

    expect downloaded(script, vocabulary, 1) == "t+h"
    expect script.get("{vocabulary}/versions").int_at("items.size") == 1
    expect script.get("{elsewhere}/versions/1/merges.csv").status() == 404
    expect script.get("{vocabulary}/proposals").status() == 401
    expect try_proposing(script, vocabulary, "i+n").status() == 401
    expect retraction(script, vocabulary, "th").status() == 401
    expect new_key(script, team).status() == 401
    expect ann.get("{team}/members").int_at("items.size") == 1
  })
}

test "an owner makes a key with their password, and it works until it's revoked" {
  with_server(() => {
    ann = sign_up("ann")
    team = new_team(ann)
    vocabulary = new_vocabulary(ann, team)
    (bo, cy) = (new_member(ann, team, "bo", "owner"), new_member(ann, team, "cy", "researcher"))
    expect new_key(cy, team).status() == 403
    expect new_key(bo, team, "a wrong password").status() == 403

    key = new_key(bo, team)
    expect ann.delete("{team}/members/bo").status() == 204
    expect script_with(key).get("{vocabulary}/versions").status() == 200

    listed = ann.get("{team}/keys")
    expect listed.int_at("items.size") == 1 and not listed.contains(key.text_at("key"))
    expect ann.delete("{team}/keys/{key.text_at("id")}").status() == 204
    expect script_with(key).get("{vocabulary}/versions").status() == 401
  })
}
