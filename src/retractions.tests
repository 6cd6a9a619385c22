import tasks
import server/scenarios { Reply, TestClient }
import ./accounts { racers }
import ./checks { expect_refusal, retry_through_faults }
import ./lab { Lab, new_lab, new_lab_with_bob }
import ./main { with_racing_server, with_server }
import ./merges { token_of }
import ./proposals { approval, new_proposal, publish, try_pruning }
import ./versions { downloaded }

with scenarios

// `token` is in plain letters.
pub fn retraction(
  client: TestClient,
  vocabulary: Str,
  token: Str,
  with_dependents: Bool = false,
  if_latest: Int? = none,
) -> Reply {
  wanted = NewRetraction {
    token: token_of(token),
    with_dependents,
    if_latest,
    note: "{client.name} finds it useless",
  }

  client.post("{vocabulary}/retractions", json.encode(wanted))
}

test "a retraction renumbers the later ranks, and leaves the pinned version" {
  with_server(() => {
    Lab { ann, vocabulary, .. } = new_lab("t+h i+n th+e")
    expect retraction(ann, vocabulary, "in").body
      == `{"number":2,"merge_count":2,"added":0,"retracted":1}`
    expect downloaded(ann, vocabulary, 2) == "t+h th+e"
    expect downloaded(ann, vocabulary, 1) == "t+h i+n th+e"
    for token in ["in", "t", "xy"] {
      expect retraction(ann, vocabulary, token).text_at("error") == "no_such_merge"
    }

    expect ann.get(vocabulary).int_at("latest_version") == 2
  })
}

test "a merge that others depend on is refused with a list of them, unless they're to go too" {
  with_server(() => {
    Lab { ann, vocabulary, .. } = new_lab("t+h i+n th+e the+n")
    refused = retraction(ann, vocabulary, "th")
    expect_refusal(refused, "has_dependents")
    expect refused.int_at("version") == 1 and refused.int_at("dependents.size") == 2
    expect refused.json_at("dependents.0")
      == `{"rank":2,"left":"7468","right":"65","token":"746865"}`
    expect refused.int_at("dependents.1.rank") == 3
    expect ann.get(vocabulary).int_at("latest_version") == 1

    expect retraction(ann, vocabulary, "th", with_dependents: true).int_at("retracted") == 3
    expect downloaded(ann, vocabulary, 2) == "i+n"
  })
}

test "a direct retraction and a proposed one are refused in the same words" {
  with_server(() => {
    (Lab { vocabulary, .. }, bob) = new_lab_with_bob()
    for refused in [
      retraction(bob, vocabulary, "th"),
      try_pruning(bob, vocabulary, "th"),
      try_pruning(bob, vocabulary, "th in"),
    ] {
      expect refused.status() == 409
      expect refused.body
        == `{"error":"has_dependents","message":"later merges depend on that one","version":1,`
          + `"dependents":[{"rank":1,"left":"7468","right":"65","token":"746865"}]}`
    }
  })
}

test "if_latest keeps a retraction from taking merges that its sender hasn't seen" {
  with_server(() => {
    Lab { ann, vocabulary, .. } = new_lab("t+h th+e")
    _ = publish(ann, vocabulary, "the+n")
    expect retraction(ann, vocabulary, "th", true, if_latest: 1).text_at("error") == "not_latest"
    expect retraction(ann, vocabulary, "th", true, if_latest: 2).status() == 201
    expect downloaded(ann, vocabulary, 3) == ""
  })
}

test "a merge isn't both retracted and built on, when two people try at once" {
  with_racing_server(() => {
    Lab { ann, vocabulary, .. } = new_lab("t+h")
    proposal = new_proposal(ann, vocabulary, "th+e")
    sessions = racers(["ann"; 2])
    statuses = simulate(only: [], () => tasks.map_index(2, i => {
      if i == 0 {
        approval(sessions[i], proposal).status()
      } else {
        retraction(sessions[i], vocabulary, "th").status()
      }
    }))

    expect statuses.sorted() == [201, 409]
    expect downloaded(ann, vocabulary, 2) == if statuses[0] == 201 { "t+h th+e" } else { "" }
  })
}

test "whatever fails, a retraction that's sent again under its key makes one whole version" {
  set_time_limit(5m)
  with_server(() => {
    Lab { ann, vocabulary, .. } = new_lab("t+h i+n th+e")
    retry_through_faults(ann, 201, client => retraction(client, vocabulary, "th", true))
    expect ann.get("{vocabulary}/versions").int_at("items.size") == 2
    expect downloaded(ann, vocabulary, 1) == "t+h i+n th+e"
    expect downloaded(ann, vocabulary, 2) == "i+n"
  })
}
