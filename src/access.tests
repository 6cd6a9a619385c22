import server/access_test { Customer }
import server/request_search
import server/scenarios { Reply, TestClient, anonymous }
import ./accounts { sign_up }
import ./lab { Lab, new_lab }
import ./main { with_server }
import ./proposals { approval, new_proposal, new_pruning, publish, try_proposing, try_pruning }
import ./retractions { retraction }
import ./script_keys { new_key, script_with }
import ./teams { new_member }
import ./versions { downloaded }
import ./vocabularies { new_vocabulary, renamed, renaming }

with scenarios

// Returns the merges that build a word, a letter at a time.
fn spelling(word: Str) -> Text {
  var merges = List<Text>()
  for size in 1..word.size { merges.push("{word[..size]}+{word[size..size + 1]}") }
  merges.join(" ")
}

fn set_up_team(name: Str) -> Customer {
  owner = sign_up(name)
  team = teams.new_team(owner)
  researcher = new_member(owner, team, "{name}_researcher", "researcher")
  reader = new_member(owner, team, "{name}_reader", "reader")
  leaver = new_member(owner, team, "{name}_leaver", "owner")
  script = script_with(new_key(owner, team))

  // A download is in hex, so a name wouldn't show in it. But the test takes a long token for an id,
  // once it has seen that in the history. Both teams use one name, to catch a mix-up by name.
  _ = new_vocabulary(researcher, team, "{name.lower_ascii()}-words")
  vocabulary = new_vocabulary(researcher, team)
  _ = publish(researcher, vocabulary, "t+h th+e i+n {spelling(name.pad_end(16, '_'))}")
  _ = researcher.get("{vocabulary}/history")
  _ = retraction(researcher, vocabulary, "in")
  _ = researcher.post("{new_proposal(researcher, vocabulary, "o+n")}/reject", "\{}")
  _ = new_pruning(researcher, vocabulary, "the", "e+d")
  _ = new_proposal(researcher, vocabulary, "e+r")
  _ = renamed(owner, vocabulary, "en")

  Customer {
    people: [owner, researcher, reader, script],
    refused: [
      (researcher, "/teams/:team/keys/*"),
      (researcher, "PUT DELETE /teams/:team/members/*"),
      (researcher, "POST /teams/:team/vocabularies/:name/rename"),
      (reader, "/teams/:team/keys/*"),
      (reader, "POST PUT DELETE /teams/:team/*"),
      (script, "/teams/* except /teams/:team/vocabularies/:name/versions/*"),
    ],
    leavers: [(leaver, owner.new_request("DELETE", "{team}/members/{name}_leaver", ""))],
  }
}

// This finds each route by itself, including any that are added later.
test "each route keeps teams apart, and each role to what it may do" {
  set_time_limit(10m)
  access_test.run(with_server, set_up_team, [
    :shared_input("PUT /teams/:team/members/:name", "name"),  // An owner may add any account.
  ])
}

// ## Secrets
// The test above would miss a refusal that tells what exists. These compare whole replies from
// before and after a secret is made. server/two_worlds does so for every route, but takes over five
// minutes on this server.

// Returns each client's replies to every read and write of a vocabulary.
fn replies_to(clients: [TestClient], vocabulary: Str) -> List<Text> {
  clients.flat_map(client => {
    var replies: List<Reply> = [
      try_proposing(client, vocabulary, "t+h"),
      try_pruning(client, vocabulary, "th"),
      retraction(client, vocabulary, "th"),
      renaming(client, vocabulary, "english"),
    ]
    for path in ["", "/history", "/proposals", "/versions"] {
      replies.push(client.get(vocabulary + path))
    }

    for number in 1..=2 {
      (version, proposal) = ("{vocabulary}/versions/{number}", "{vocabulary}/proposals/{number}")
      for path in [version, "{version}/merges.csv", proposal] { replies.push(client.get(path)) }
      for action in ["approve", "reject"] {
        replies.push(client.post("{proposal}/{action}", "\{}"))
      }
    }

    replies.map(reply => "{client.name}: {reply.status()} {reply.body}")
  })
}

test "no reply to anyone outside a team depends on its vocabularies" {
  with_server(() => {
    (ann, bo) = (sign_up("ann"), sign_up("bo"))
    (team, other_team) = (teams.new_team(ann), teams.new_team(bo))
    namesake = new_vocabulary(bo, other_team)
    _ = publish(bo, namesake, "i+n")

    (leaver, revoked) = (new_member(ann, team, "cy", "owner"), new_key(ann, team))
    expect ann.delete("{team}/members/cy").status() == 204
    expect ann.delete("{team}/keys/{revoked.text_at("id")}").status() == 204

    other_script = script_with(new_key(bo, other_team))
    outsiders = [copy bo, copy other_script, leaver, script_with(revoked), anonymous()]
    vocabulary = "{team}/vocabularies/english"
    before = replies_to(outsiders, vocabulary) + replies_to([other_script], namesake)

    _ = publish(ann, new_vocabulary(ann, team), "t+h")
    _ = new_proposal(ann, vocabulary, "th+e")
    expect replies_to(outsiders, vocabulary) + replies_to([other_script], namesake) == before
    expect downloaded(ann, vocabulary, 1) == "t+h"
      and downloaded(other_script, namesake, 1) == "i+n"
  })
}

test "no reply to a team's key depends on a proposal that isn't published" {
  with_server(() => {
    Lab { ann, team, vocabulary } = new_lab("t+h")
    script = script_with(new_key(ann, team))
    before = replies_to([script], vocabulary)

    proposal = new_pruning(ann, vocabulary, each("", "th"), "h+e")
    expect replies_to([script], vocabulary) == before
    _ = approval(ann, proposal)
    expect replies_to([script], vocabulary) != before
  })
}

test "a former name doesn't tell a team's key that there's a proposal" {
  with_server(() => {
    Lab { ann, team, vocabulary: empty } = new_lab(name: "a")
    proposed_to = new_vocabulary(ann, team, "b")
    _ = new_proposal(ann, proposed_to, "t+h")
    _ = renamed(ann, empty, "c")
    _ = renamed(ann, proposed_to, "d")

    script = script_with(new_key(ann, team))
    expect replies_to([script], proposed_to) == replies_to([script], empty)
  })
}

// ## Searching

// A plain `stet test` tries four seeds, and `--thorough` all 128.
test "no run of requests breaks a rule or gets a 500" (seed: request_search.Seed) {
  set_time_limit(10m)
  request_search.run(with_server, seed, set_up_team, requests: 100)
}
