import tasks
import server/scenarios { Reply, TestClient }
import ./accounts { racers }
import ./checks { expect_refusal, retry_through_faults }
import ./lab { Lab, new_lab, new_lab_with_bob }
import ./main { with_racing_server, with_server }
import ./merges { merges_of, tokens_of }
import ./retractions { retraction }
import ./script_keys { new_key, script_with }
import ./teams { new_member }
import ./versions { downloaded }

with scenarios

// `text` has merges in plain letters, as in "t+h th+e".
pub fn try_proposing(client: TestClient, vocabulary: Str, text: Str) -> Reply {
  body = json.object().put("merges", merges_of(text)).put("note", "{client.name}'s idea").finish()
  client.post("{vocabulary}/proposals", body)
}

// Returns the new proposal's path.
pub fn new_proposal(client: TestClient, vocabulary: Str, text: Str) -> Text {
  "{vocabulary}/proposals/{try_proposing(client, vocabulary, text).int_at("number")}"
}

pub fn approval(client: TestClient, proposal: Str) -> Reply {
  client.post("{proposal}/approve", "\{}")
}

// Proposes and approves the merges, and returns the new version's number.
pub fn publish(client: TestClient, vocabulary: Str, text: Str) -> Int {
  approval(client, new_proposal(client, vocabulary, text)).int_at("number")
}

test "a proposal waits for its review, and has only one" {
  with_server(() => {
    Lab { ann, team, vocabulary } = new_lab()
    bo = new_member(ann, team, "bo", "researcher")
    (first, second) = (new_proposal(bo, vocabulary, "t+h"), new_proposal(bo, vocabulary, "i+n"))
    expect ann.get(first).json_at("merges") == `[{"left":"74","right":"68"}]`

    expect ann.post("{first}/reject", `{"note":"too rare"}`).status() == 204
    expect ann.post("{first}/reject", "\{}").text_at("error") == "already_reviewed"
    expect ann.post("{vocabulary}/proposals/3/reject", "\{}").status() == 404

    rejected = bo.get(first)
    expect rejected.text_at("status") == "rejected"
      and rejected.text_at("review_note") == "too rare"
    expect rejected.text_at("proposed_by") == "bo" and rejected.text_at("reviewed_by") == "ann"
    expect bo.get(second).text_at("status") == "open"
    expect bo.get("{vocabulary}/proposals").int_at("items.size") == 2
    expect bo.get("{vocabulary}/proposals?status=open").int_at("items.0.number") == 2
    expect bo.get(vocabulary).int_at("latest_version") == 0
  })
}

test "a malformed proposal is refused" {
  with_server(() => {
    Lab { ann, team, vocabulary } = new_lab()
    for merges in ["", `{"left":"","right":"61"}`, `{"left":"th","right":"61"}`, `{"left":"61"}`] {
      expect ann.post("{vocabulary}/proposals", "\{\"merges\":[{merges}]}").status() == 400
    }

    expect try_proposing(ann, vocabulary, "{"a".repeat(1024)}+a").text_at("error")
      == "token_too_long"
    expect try_proposing(ann, "{team}/vocabularies/french", "t+h").status() == 404
  })
}

test "a note may have 2,000 characters, and a version gets its proposer's" {
  with_server(() => {
    (Lab { ann, vocabulary, .. }, bob) = new_lab_with_bob()
    (longest, too_long) = ("é".repeat(2_000), "é".repeat(2_001))
    replies = [too_long, longest].map(note => {
      body = json.object().put("merges", merges_of("o+n")).put("note", note).finish()
      bob.post("{vocabulary}/proposals", body)
    })

    expect replies[0].status() == 400 and replies[0].text_at("field") == "note"
    expect replies[1].int_at("number") == 2

    proposal = "{vocabulary}/proposals/2"
    wordy = json.object().put("note", too_long).finish()
    expect ann.post("{proposal}/approve", wordy).status() == 400
    expect ann.post("{proposal}/approve", `{"note":"fine"}`).int_at("number") == 2
    expect ann.get(proposal).text_at("review_note") == "fine"
    expect ann.get("{vocabulary}/versions/2").text_at("note") == longest
  })
}

test "only so many proposals may be open" {
  with_server(() => {
    Lab { ann, vocabulary, .. } = new_lab()
    for _ in 0..100 { _ = new_proposal(ann, vocabulary, "t+h") }
    expect try_proposing(ann, vocabulary, "t+h").text_at("error") == "over_quota"
    _ = ann.post("{vocabulary}/proposals/1/reject", "\{}")
    expect try_proposing(ann, vocabulary, "t+h").int_at("number") == 101
  })
}

test "proposals that are made at once get their own numbers, and can't share the last place" {
  with_racing_server(() => {
    Lab { ann, vocabulary, .. } = new_lab()
    for _ in 0..98 { _ = new_proposal(ann, vocabulary, "t+h") }
    sessions = racers(["ann"; 4])
    replies = tasks.map_index(4, i => try_proposing(sessions[i], vocabulary, "t+h"))
    outcomes =
      replies.map(reply => reply.text_at(if reply.status() == 201 { "number" } else { "error" }))
    expect outcomes.sorted() == ["100", "99", "over_quota", "over_quota"]
  })
}

test "approving a proposal publishes the next version, once" {
  with_server(() => {
    Lab { ann, vocabulary, .. } = new_lab()
    expect publish(ann, vocabulary, "t+h") == 1

    proposal = new_proposal(ann, vocabulary, "th+e i+n")
    expect approval(ann, proposal).body == `{"number":2,"merge_count":3,"added":2,"retracted":0}`
    expect approval(ann, proposal).text_at("error") == "already_reviewed"
    expect ann.get(proposal).text_at("status") == "approved"
    expect ann.get(vocabulary).int_at("latest_version") == 2
  })
}

test "a proposal that no longer fits isn't published, and stays open" {
  with_server(() => {
    Lab { ann, vocabulary, .. } = new_lab()
    late = new_proposal(ann, vocabulary, "h+e t+he")
    _ = publish(ann, vocabulary, "t+h th+e")

    refused = approval(ann, late)
    expect_refusal(refused, "duplicate_token", "merges[1]")
    expect ann.get(late).text_at("status") == "open"
    expect ann.get(vocabulary).int_at("latest_version") == 1
  })
}

test "a proposal that's approved and rejected at once gets just one of those" {
  with_racing_server(() => {
    Lab { ann, vocabulary, .. } = new_lab()
    proposal = new_proposal(ann, vocabulary, "t+h")
    (sessions, actions) = (racers(["ann"; 2]), ["approve", "reject"])
    statuses = simulate(
      only: [],
      () => tasks.map_index(2, i => sessions[i].post("{proposal}/{actions[i]}", "\{}").status()),
    )

    is_approved = statuses[0] == 201
    expect statuses == if is_approved { [201, 409] } else { [409, 204] }
    expect ann.get(proposal).text_at("status") == if is_approved { "approved" } else { "rejected" }
    expect ann.get(vocabulary).int_at("latest_version") == if is_approved { 1 } else { 0 }
  })
}

test "of proposals that are approved at once, those that make the same token can't both win" {
  with_racing_server(() => {
    Lab { ann, vocabulary, .. } = new_lab()
    proposed = ["t+h th+e", "h+e t+he", "i+n"].map(text => new_proposal(ann, vocabulary, text))
    sessions = racers(["ann"; 4])
    statuses = simulate(
      only: [],
      () => tasks.map_index(4, i => approval(sessions[i], proposed[min(i, 2)]).status()),
    )
    expect statuses[..2].sorted() == [201, 409] and statuses[2..].sorted() == [201, 409]
    expect ann.get(vocabulary).int_at("latest_version") == 2
  })
}

test "a proposal has to fit the latest version, and the refusal says where it doesn't" {
  with_server(() => {
    Lab { ann, vocabulary, .. } = new_lab("t+h")
    for (text, code, field) in [
      ("in+g i+n", "unknown_input", "merges[0].left"),
      ("i+n th+ing", "unknown_input", "merges[1].right"),
      ("t+h", "duplicate_token", "merges[0]"),
      ("th+e h+e t+he", "duplicate_token", "merges[2]"),
    ] {
      refused = try_proposing(ann, vocabulary, text)
      expect_refusal(refused, code, field)
    }

    expect ann.get("{vocabulary}/proposals").int_at("items.size") == 1
  })
}

test "whatever fails, an approval that's sent again under its key makes one whole version" {
  set_time_limit(5m)
  with_server(() => {
    Lab { ann, vocabulary, .. } = new_lab()
    proposal = new_proposal(ann, vocabulary, "t+h th+e")

    retry_through_faults(ann, 201, client => approval(client, proposal))
    expect ann.get(proposal).text_at("status") == "approved"
    expect ann.get("{vocabulary}/versions").int_at("items.size") == 1
    expect downloaded(ann, vocabulary, 1) == "t+h th+e"
  })
}

// ## Proposals that retract

// `named` has tokens in plain letters.
pub fn try_pruning(
  client: TestClient,
  vocabulary: Str,
  named: Str,
  added: Str = "",
  with_dependents: Bool = false,
) -> Reply {
  new = NewProposal { merges: merges_of(added), retract: tokens_of(named), with_dependents }
  client.post("{vocabulary}/proposals", json.encode(new))
}

// Returns the new proposal's path.
pub fn new_pruning(
  client: TestClient,
  vocabulary: Str,
  named: Str,
  added: Str = "",
  with_dependents: Bool = false,
) -> Text {
  reply = try_pruning(client, vocabulary, named, added, with_dependents)
  expect reply.status() == 201
  "{vocabulary}/proposals/{reply.int_at("number")}"
}

const six = "t+h th+e i+n in+g a+n the+n"

// Returns each merge's token and rank, with a star on those that weren't named.
fn retracts_in(shown: Reply) -> Text {
  words = json.decode<List<ShownLoss>>(shown.json_at("retracts")).map(loss => {
    merge = loss.merge.value
    "{merge.token.bytes.utf8_lossy()}@{merge.rank}{if loss.named { "" } else { "*" }}"
  })

  words.join(" ")
}

test "a pruning and its replacements are shown for review, and published as one version" {
  with_server(() => {
    Lab { ann, team, vocabulary } = new_lab(six)
    bob = new_member(ann, team, "bob", "researcher")
    proposal = new_pruning(bob, vocabulary, "an in ing an", "o+n")
    expect ann.get(vocabulary).int_at("latest_version") == 1

    (shown, listed) = (ann.get(proposal), ann.get("{vocabulary}/proposals"))
    expect retracts_in(shown) == "in@2 ing@3 an@4"
    expect shown.json_at("retracts.0")
      == `{"rank":2,"left":"69","right":"6e","token":"696e","named":true}`
    for (field, value) in [("based_on", 1), ("retract_count", 3), ("merge_count", 1)] {
      expect shown.int_at(field) == value and listed.int_at("items.1.{field}") == value
    }

    expect approval(ann, proposal).body == `{"number":2,"merge_count":4,"added":1,"retracted":3}`
    expect downloaded(ann, vocabulary, 2) == "t+h th+e the+n o+n"
    expect downloaded(ann, vocabulary, 1) == six
  })
}

test "a proposal that retracts nothing is based on no version" {
  with_server(() => {
    Lab { ann, vocabulary, .. } = new_lab(six)
    shown = ann.get(new_pruning(ann, vocabulary, "", "o+n", with_dependents: true))
    expect shown.json_at("retracts") == "[]" and shown.int_at("retract_count") == 0
    expect shown.contains(`"based_on":null`) and not shown.contains("reviewed_by")
    expect ann.get("{vocabulary}/proposals?status=open").contains(`"based_on":null`)
  })
}

test "a pruning's unnamed dependents are listed in a refusal, or else shown to the reviewer" {
  with_server(() => {
    Lab { ann, team, vocabulary } = new_lab(six)
    refused = try_pruning(ann, vocabulary, "then th")
    expect_refusal(refused, "has_dependents")
    expect refused.int_at("version") == 1
    expect refused.json_at("dependents")
      == `[{"rank":1,"left":"7468","right":"65","token":"746865"}]`

    proposal = new_pruning(ann, vocabulary, "then th", with_dependents: true)
    expect retracts_in(ann.get(proposal)) == "th@0 the@1* then@5"
    expect script_with(new_key(ann, team)).get(proposal).status() == 401
  })
}

test "a pruning gets the first refusal that applies, and then takes no number" {
  with_server(() => {
    Lab { ann, vocabulary, .. } = new_lab(six)
    for (named, added, code, field) in [
      ("th zz t", "", "no_such_merge", "retract[1]"),
      ("an an t", "xy+z", "no_such_merge", "retract[2]"),
      ("an", "an+d", "unknown_input", "merges[0].left"),
      ("an ing an", "o+n s+ing", "unknown_input", "merges[1].right"),
      ("an", "a+n i+n", "duplicate_token", "merges[1]"),
    ] {
      refused = try_pruning(ann, vocabulary, named, added)
      expect_refusal(refused, code, field)
    }

    expect_refusal(try_pruning(ann, vocabulary, "th", "xy+z"), "has_dependents")
    for body in ["\{}", `{"merges":[],"retract":[]}`, `{"retract":["th"]}`, `{"retract":[""]}`] {
      expect ann.post("{vocabulary}/proposals", body).status() == 400
    }

    expect ann.post("{vocabulary}/proposals", `{"retract":["616E"]}`).int_at("number") == 2
  })
}

test "a proposal may make a token that it retracts again, but not keep its dependents" {
  with_server(() => {
    Lab { ann, vocabulary, .. } = new_lab(six)
    refused = try_pruning(ann, vocabulary, "the", "h+e t+he")
    expect_refusal(refused, "has_dependents")
    expect refused.int_at("dependents.size") == 1 and refused.int_at("dependents.0.rank") == 5

    proposal = new_pruning(ann, vocabulary, "the", "h+e t+he", with_dependents: true)
    expect approval(ann, proposal).body == `{"number":2,"merge_count":6,"added":2,"retracted":2}`
    expect downloaded(ann, vocabulary, 2) == "t+h i+n in+g a+n h+e t+he"

    history = ann.get("{vocabulary}/history?token=746865")
    expect history.int_at("items.size") == 2
    expect history.int_at("items.0.retracted_in") == 2 and history.int_at("items.1.added_in") == 2
  })
}

test "a pruning is stale while a merge that its reviewer didn't see depends on it" {
  with_server(() => {
    Lab { ann, vocabulary, .. } = new_lab(six)
    proposal = new_pruning(ann, vocabulary, "in", with_dependents: true)
    expect publish(ann, vocabulary, "ing+s") == 2
    expect_refusal(approval(ann, proposal), "stale")
    expect ann.get(proposal).text_at("status") == "open"

    _ = retraction(ann, vocabulary, "ings")
    _ = retraction(ann, vocabulary, "th", with_dependents: true)
    expect approval(ann, proposal).int_at("number") == 5
    expect downloaded(ann, vocabulary, 5) == "a+n"

    shown = ann.get(proposal)
    expect shown.int_at("based_on") == 1 and retracts_in(shown) == "in@2 ing@3*"
  })
}

test "a pruning is stale once one of its merges is retracted, even if that's made again" {
  with_server(() => {
    Lab { ann, vocabulary, .. } = new_lab(six)
    proposal = new_pruning(ann, vocabulary, "an")
    expect retraction(ann, vocabulary, "an").int_at("number") == 2
    expect_refusal(approval(ann, proposal), "stale")
    expect publish(ann, vocabulary, "a+n") == 3
    expect_refusal(approval(ann, proposal), "stale")
    expect ann.post("{proposal}/reject", "\{}").status() == 204
  })
}

test "a pruning's new merges are checked again at approval, unless it's stale" {
  with_server(() => {
    Lab { ann, vocabulary, .. } = new_lab(six)
    proposal = new_pruning(ann, vocabulary, "an", "o+n ing+s")
    _ = retraction(ann, vocabulary, "ing")
    refused = approval(ann, proposal)
    expect_refusal(refused, "unknown_input", "merges[1].left")

    _ = publish(ann, vocabulary, "an+d")
    expect_refusal(approval(ann, proposal), "stale")
    expect downloaded(ann, vocabulary, 3) == "t+h th+e i+n a+n the+n an+d"
  })
}

test "a pruning may leave nothing" {
  with_server(() => {
    Lab { ann, vocabulary, .. } = new_lab(six)
    proposal = new_pruning(ann, vocabulary, "th in an", with_dependents: true)
    expect approval(ann, proposal).body == `{"number":2,"merge_count":0,"added":0,"retracted":6}`
    expect downloaded(ann, vocabulary, 2) == ""
  })
}

test "a merge that's approved at the same time as a pruning never keeps a retracted input" {
  with_racing_server(() => {
    Lab { ann, vocabulary, .. } = new_lab(six)
    proposed = [new_pruning(ann, vocabulary, "an", "a+n"), new_proposal(ann, vocabulary, "an+d")]
    sessions = racers(["ann"; 2])
    statuses =
      simulate(only: [], () => tasks.map_index(2, i => approval(sessions[i], proposed[i]).status()))

    // If the pruning came first, the other builds on the `an` that it made again.
    if statuses[0] == 201 {
      expect statuses[1] == 201 and downloaded(ann, vocabulary, 3).ends_with("the+n a+n an+d")
    } else {
      expect statuses == [409, 201] and downloaded(ann, vocabulary, 2) == "{six} an+d"
    }
  })
}

test "of two prunings of one merge that are approved at once, just one wins" {
  with_racing_server(() => {
    Lab { ann, vocabulary, .. } = new_lab(six)
    proposed = ["a+n", "o+n"].map(added => new_pruning(ann, vocabulary, "an", added))
    sessions = racers(["ann"; 2])
    statuses =
      simulate(only: [], () => tasks.map_index(2, i => approval(sessions[i], proposed[i]).status()))

    expect statuses.sorted() == [201, 409]
    expect ann.get(vocabulary).int_at("latest_version") == 2
    expect downloaded(ann, vocabulary, 2)
      == "t+h th+e i+n in+g the+n {if statuses[0] == 201 { "a+n" } else { "o+n" }}"
  })
}

test "a pruning that's sent again under its key is saved once, and a refusal isn't remembered" {
  with_server(() => {
    Lab { ann, vocabulary, .. } = new_lab(six)
    retrying = ann.with_header("idempotency-key", "k")
    expect_refusal(try_pruning(retrying, vocabulary, "in"), "has_dependents")
    _ = retraction(ann, vocabulary, "ing")

    proposal = new_pruning(retrying, vocabulary, "in")
    _ = approval(ann, proposal)
    expect new_pruning(retrying, vocabulary, "in") == proposal
  })
}

test "whatever fails, a pruning's approval that's sent again makes one whole version" {
  set_time_limit(5m)
  with_server(() => {
    Lab { ann, vocabulary, .. } = new_lab(six)
    proposal = new_pruning(ann, vocabulary, "th", "o+n", with_dependents: true)
    retry_through_faults(ann, 201, client => approval(client, proposal))
    expect ann.get("{vocabulary}/versions").int_at("items.size") == 2
    expect downloaded(ann, vocabulary, 1) == six
    expect downloaded(ann, vocabulary, 2) == "i+n in+g a+n o+n"
  })
}
