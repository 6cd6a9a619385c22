import server/scenarios { TestClient }
import ./lab { Lab, new_lab, new_lab_with_bob }
import ./main { with_server }
import ./proposals { approval, new_proposal, new_pruning, publish }
import ./retractions { retraction }
import ./teams { new_member }
import ./vocabularies { new_vocabulary }

with scenarios

fn story(client: TestClient, path: Str) -> List<Text> {
  json.decode<List<Item>>(client.get(path).json_at("items")).map(item => {
    added = "+{item.added_in} {item.added_by}/{item.approved_by else "?"}"
    retracted = "-{item.retracted_in else 0} {item.retracted_by else "nobody"}"
    "{item.token.bytes.utf8_lossy()} {added} {retracted}"
  })
}

test "the history names who added and who retracted each merge, even after they've left" {
  with_server(() => {
    Lab { ann, team, vocabulary } = new_lab()
    (bo, cy) =
      (new_member(ann, team, "bo", "researcher"), new_member(ann, team, "cy", "researcher"))
    _ = publish(cy, new_vocabulary(ann, team, "french"), "l+e")

    _ = approval(ann, new_proposal(bo, vocabulary, "t+h th+e i+n"))
    _ = retraction(cy, vocabulary, "th", with_dependents: true)
    _ = publish(ann, vocabulary, "t+h")
    for name in ["bo", "cy"] { expect ann.delete("{team}/members/{name}").status() == 204 }

    all = story(ann, "{vocabulary}/history")
    expect all == [
      "th +1 bo/ann -2 cy",
      "the +1 bo/ann -2 cy",
      "in +1 bo/ann -0 nobody",
      "th +3 ann/ann -0 nobody",
    ]
    expect story(ann, "{vocabulary}/history?token=7468") == [all[0], all[3]]
    expect story(ann, "{vocabulary}/history?added_in=3") == all[3..]
    expect story(ann, "{vocabulary}/history?retracted_in=2") == all[..2]

    next = ann.get("{vocabulary}/history?limit=3").text_at("next")
    expect story(ann, "{vocabulary}/history?after={next}") == all[3..]
  })
}

test "a proposal's retraction names its proposer and its approver, and a direct one has no approver" {
  with_server(() => {
    Lab { ann, team, vocabulary } = new_lab()
    bob = new_member(ann, team, "bob", "researcher")
    _ = publish(bob, vocabulary, "i+n a+n t+h")
    _ = approval(ann, new_pruning(bob, vocabulary, "in", "o+n"))
    _ = retraction(ann, vocabulary, "an")

    expect story(ann, "{vocabulary}/history") == [
      "in +1 bob/bob -2 bob",
      "an +1 bob/bob -3 ann",
      "th +1 bob/bob -0 nobody",
      "on +2 bob/ann -0 nobody",
    ]

    history = ann.get("{vocabulary}/history")
    for at, approver in [`"ann"`, "null", "null", "null"] {
      expect history.json_at("items.{at}").contains("\"retraction_approved_by\":{approver}")
    }
  })
}

test "a search lists just the merges that meet all of its conditions" {
  with_server(() => {
    (Lab { ann, vocabulary, .. }, bob) = new_lab_with_bob()
    expect approval(ann, new_pruning(bob, vocabulary, "in", "i+n")).int_at("number") == 2
    expect retraction(bob, vocabulary, "in").int_at("number") == 3

    searches: List<(Str, List<Int>)> = [
      ("token=696E", [2, 3]),
      ("token=696e&added_in=2", [3]),
      ("token=696e&retracted_in=2", [2]),
      ("token=696e&added_in=1&retracted_in=3", []),
      ("added_in=0", []),
      ("added_in=4", []),
    ]
    for (query, positions) in searches {
      found = ann.get("{vocabulary}/history?{query}")
      expect found.status() == 200
      expect json.decode<List<Item>>(found.json_at("items")).map(item => item.position) == positions
    }

    expect ann.get("{vocabulary}/history?added_in=x").status() == 400
  })
}
