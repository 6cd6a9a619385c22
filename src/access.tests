import server/access_test { Customer }
import server/request_search
import server/scenarios
import ./accounts { sign_up }
import ./main { with_server }
import ./proposals { new_proposal, publish }
import ./retractions { retraction }
import ./script_keys { new_key, script_with }
import ./teams { new_member }
import ./vocabularies { new_vocabulary }

with scenarios

fn set_up_team(name: Str) -> Customer {
  owner = sign_up(name)
  team = teams.new_team(owner)
  researcher = new_member(owner, team, "{name}_researcher", "researcher")
  reader = new_member(owner, team, "{name}_reader", "reader")
  leaver = new_member(owner, team, "{name}_leaver", "owner")
  script = script_with(new_key(owner, team))

  vocabulary = new_vocabulary(researcher, team, "{name.lower_ascii()}-words")
  _ = publish(researcher, vocabulary, "t+h th+e i+n")
  _ = retraction(researcher, vocabulary, "in")
  _ = researcher.post("{new_proposal(researcher, vocabulary, "o+n")}/reject", "\{}")
  _ = new_proposal(researcher, vocabulary, "e+r")

  Customer {
    people: [owner, researcher, reader, script],
    refused: [
      (researcher, "/teams/:team/keys/*"),
      (researcher, "PUT DELETE /teams/:team/members/*"),
      (reader, "/teams/:team/keys/*"),
      (reader, "POST PUT DELETE /teams/:team/*"),
      (script, "/teams/* except /teams/:team/vocabularies/:name/versions/*"),
    ],
    leavers: [(leaver, owner.new_request("DELETE", "{team}/members/{name}_leaver", ""))],
  }
}

// This finds each route by itself, including any that are added later.
test "each route keeps teams apart, and each role to what it may do" {
  set_time_limit(10m)
  access_test.run(with_server, set_up_team, [
    :shared_input("PUT /teams/:team/members/:name", "name"),  // An owner may add any account.
  ])
}

// Each search takes about half a minute against Postgres, so this tries 16 of the 128 seeds.
type FewSeeds = request_search.Seed where it < 16

test "no run of requests breaks a rule or gets a 500" (seed: FewSeeds) {
  set_time_limit(10m)
  request_search.run(with_server, seed, set_up_team, requests: 100)
}
