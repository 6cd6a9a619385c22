import tasks
import server/scenarios { Reply, TestClient }
import ./accounts { racers, sign_up }
import ./main { with_server }
import ./merges { merges_of }
import ./teams { new_member, new_team }
import ./versions { downloaded }
import ./vocabularies { new_vocabulary }

with scenarios

// `text` has merges in plain letters, as in "t+h th+e".
pub fn try_proposing(client: TestClient, vocabulary: Str, text: Str) -> Reply {
  body = json.object().put("merges", merges_of(text)).put("note", "{client.name}'s idea").finish()
  client.post("{vocabulary}/proposals", body)
}

// Returns the new proposal's path.
pub fn new_proposal(client: TestClient, vocabulary: Str, text: Str) -> Text {
  "{vocabulary}/proposals/{try_proposing(client, vocabulary, text).int_at("number")}"
}

pub fn approval(client: TestClient, proposal: Str) -> Reply {
  client.post("{proposal}/approve", "\{}")
}

// Proposes and approves the merges, and returns the new version's number.
pub fn publish(client: TestClient, vocabulary: Str, text: Str) -> Int {
  approval(client, new_proposal(client, vocabulary, text)).int_at("number")
}

test "a proposal waits for its review, and has only one" {
  with_server(() => {
    ann = sign_up("ann")
    team = new_team(ann)
    (vocabulary, bo) = (new_vocabulary(ann, team), new_member(ann, team, "bo", "researcher"))
    (first, second) = (new_proposal(bo, vocabulary, "t+h"), new_proposal(bo, vocabulary, "i+n"))
    expect ann.get(first).json_at("merges") == `[{"left":"74","right":"68"}]`

    expect ann.post("{first}/reject", `{"note":"too rare"}`).status() == 204
    expect ann.post("{first}/reject", "\{}").text_at("error") == "already_reviewed"
    expect ann.post("{vocabulary}/proposals/3/reject", "\{}").status() == 404

    rejected = bo.get(first)
    expect rejected.text_at("status") == "rejected"
      and rejected.text_at("review_note") == "too rare"
    expect rejected.text_at("proposed_by") == "bo" and rejected.text_at("reviewed_by") == "ann"
    expect bo.get(second).text_at("status") == "open"
    expect bo.get("{vocabulary}/proposals").int_at("items.size") == 2
    expect bo.get("{vocabulary}/proposals?status=open").int_at("items.0.number") == 2
    expect bo.get(vocabulary).int_at("latest_version") == 0
  })
}

test "a malformed proposal is refused" {
  with_server(() => {
    ann = sign_up("ann")
    team = new_team(ann)
    vocabulary = new_vocabulary(ann, team)
    for merges in ["", `{"left":"","right":"61"}`, `{"left":"th","right":"61"}`, `{"left":"61"}`] {
      expect ann.post("{vocabulary}/proposals", "\{\"merges\":[{merges}]}").status() == 400
    }

    expect try_proposing(ann, vocabulary, "{"a".repeat(1024)}+a").text_at("error")
      == "token_too_long"
    expect try_proposing(ann, "{team}/vocabularies/french", "t+h").status() == 404
  })
}

test "only so many proposals may be open" {
  with_server(() => {
    ann = sign_up("ann")
    vocabulary = new_vocabulary(ann, new_team(ann))
    for _ in 0..100 { _ = new_proposal(ann, vocabulary, "t+h") }
    expect try_proposing(ann, vocabulary, "t+h").text_at("error") == "over_quota"
    _ = ann.post("{vocabulary}/proposals/1/reject", "\{}")
    expect try_proposing(ann, vocabulary, "t+h").int_at("number") == 101
  })
}

test "proposals that are made at once get their own numbers, and can't share the last place" {
  with_server(() => {
    ann = sign_up("ann")
    vocabulary = new_vocabulary(ann, new_team(ann))
    for _ in 0..98 { _ = new_proposal(ann, vocabulary, "t+h") }
    sessions = racers(["ann"; 4])
    replies = tasks.map_index(4, i => try_proposing(sessions[i], vocabulary, "t+h"))
    outcomes =
      replies.map(reply => reply.text_at(if reply.status() == 201 { "number" } else { "error" }))
    expect outcomes.sorted() == ["100", "99", "over_quota", "over_quota"]
  })
}

test "approving a proposal publishes the next version, once" {
  with_server(() => {
    ann = sign_up("ann")
    vocabulary = new_vocabulary(ann, new_team(ann))
    expect publish(ann, vocabulary, "t+h") == 1

    proposal = new_proposal(ann, vocabulary, "th+e i+n")
    expect approval(ann, proposal).body == `{"number":2,"merge_count":3,"added":2,"retracted":0}`
    expect approval(ann, proposal).text_at("error") == "already_reviewed"
    expect ann.get(proposal).text_at("status") == "approved"
    expect ann.get(vocabulary).int_at("latest_version") == 2
  })
}

test "a proposal that no longer fits isn't published, and stays open" {
  with_server(() => {
    ann = sign_up("ann")
    vocabulary = new_vocabulary(ann, new_team(ann))
    late = new_proposal(ann, vocabulary, "h+e t+he")
    _ = publish(ann, vocabulary, "t+h th+e")

    refused = approval(ann, late)
    expect refused.status() == 409 and refused.text_at("error") == "duplicate_token"
    expect refused.text_at("field") == "merges[1]"
    expect ann.get(late).text_at("status") == "open"
    expect ann.get(vocabulary).int_at("latest_version") == 1
  })
}

test "a proposal that's approved and rejected at once gets just one of those" {
  with_server(() => {
    ann = sign_up("ann")
    vocabulary = new_vocabulary(ann, new_team(ann))
    proposal = new_proposal(ann, vocabulary, "t+h")
    (sessions, actions) = (racers(["ann"; 2]), ["approve", "reject"])
    statuses = simulate(
      only: [],
      () => tasks.map_index(2, i => sessions[i].post("{proposal}/{actions[i]}", "\{}").status()),
    )

    is_approved = statuses[0] == 201
    expect statuses == if is_approved { [201, 409] } else { [409, 204] }
    expect ann.get(proposal).text_at("status") == if is_approved { "approved" } else { "rejected" }
    expect ann.get(vocabulary).int_at("latest_version") == if is_approved { 1 } else { 0 }
  })
}

test "of proposals that are approved at once, those that make the same token can't both win" {
  with_server(() => {
    ann = sign_up("ann")
    vocabulary = new_vocabulary(ann, new_team(ann))
    proposed = ["t+h th+e", "h+e t+he", "i+n"].map(text => new_proposal(ann, vocabulary, text))
    sessions = racers(["ann"; 4])
    statuses = simulate(
      only: [],
      () => tasks.map_index(4, i => approval(sessions[i], proposed[min(i, 2)]).status()),
    )
    expect statuses[..2].sorted() == [201, 409] and statuses[2..].sorted() == [201, 409]
    expect ann.get(vocabulary).int_at("latest_version") == 2
  })
}

test "a proposal has to fit the latest version, and the refusal says where it doesn't" {
  with_server(() => {
    ann = sign_up("ann")
    vocabulary = new_vocabulary(ann, new_team(ann))
    _ = publish(ann, vocabulary, "t+h")
    for (text, code, field) in [
      ("in+g i+n", "unknown_input", "merges[0].left"),
      ("i+n th+ing", "unknown_input", "merges[1].right"),
      ("t+h", "duplicate_token", "merges[0]"),
      ("th+e h+e t+he", "duplicate_token", "merges[2]"),
    ] {
      refused = try_proposing(ann, vocabulary, text)
      expect refused.status() == 409
      expect refused.text_at("error") == code and refused.text_at("field") == field
    }

    expect ann.get("{vocabulary}/proposals").int_at("items.size") == 1
  })
}

test "whatever fails, an approval that's sent again under its key makes one whole version" {
  set_time_limit(5m)
  with_server(() => {
    ann = sign_up("ann")
    vocabulary = new_vocabulary(ann, new_team(ann))
    proposal = new_proposal(ann, vocabulary, "t+h th+e")

    retrying = ann.with_header("idempotency-key", "k")
    _ = simulate(() => approval(retrying, proposal))
    expect scenarios.becomes_true(5m, () => approval(retrying, proposal).end is :status(201))
    expect ann.get(proposal).text_at("status") == "approved"
    expect ann.get("{vocabulary}/versions").int_at("items.size") == 1
    expect downloaded(ann, vocabulary, 1) == "t+h th+e"
  })
}
