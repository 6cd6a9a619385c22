// What others see while a publication takes a long time.
import json
import random
import sim
import tasks
import server/db
import server/scenarios { Reply, TestClient }
import server/test_db
import ./accounts { sign_up }
import ./lab { Lab, new_lab, new_lab_with_bob }
import ./main { with_server }
import ./merges { Merge }
import ./proposals { approval, new_proposal, publish, try_proposing }
import ./retractions { retraction }
import ./script_keys { new_key, script_with }
import ./teams { give_role, new_member, new_team }
import ./tokens { Token }
import ./versions { downloaded }
import ./vocabularies { new_vocabulary }

with scenarios

// A statement takes none of a scene's time. So this makes a publication slow in another way, by
// keeping the rows of all vocabularies that are named "large" locked.
fn stall_large_vocabularies(time: Duration) {
  var database = test_db.of_scene()
  database.idle_transaction_timeout = none
  with db.Pool = db.new_pool(), db.Db = database {
    db.transaction_no_retry(tx => {
      _ = tx.all<Text>("select name from vocabulary where name = 'large' for no key update")
      _ = tasks.sleep(time)
    })
  }
}

// Runs `approvals`, in which a "large" vocabulary's takes 90 s, longer than any real one does. Runs
// `meanwhile` a second after they've begun.
fn while_busy(approvals: concurrent fn(), meanwhile: concurrent fn()) {
  _ = tasks.all(
    () => stall_large_vocabularies(90s),
    () => after(1s, approvals),
    () => after(2s, meanwhile),
  )
}

fn while_approving(client: TestClient, proposal: Str, meanwhile: concurrent fn()) {
  while_busy(() => { expect approval(patient(client), proposal).status() == 201 }, meanwhile)
}

pub fn after(time: Duration, step: fn()) {
  _ = tasks.sleep(time)
  step()
}

fn patient(client: TestClient) -> TestClient { client.with_timeout(10m) }

test "writes that wait for one team's publication don't hold up another team's download" {
  with_server(() => {
    Lab { ann, vocabulary: large, .. } = new_lab(name: "large")
    bo = sign_up("bo")
    pinned = new_vocabulary(bo, new_team(bo))
    _ = publish(bo, pinned, "i+n")

    while_approving(ann, new_proposal(ann, large, "t+h"), () => {
      _ = tasks.all(
        () => tasks.map_index(20, _ => try_proposing(patient(ann), large, "e+r")),
        () => after(1s, () => {
          expect bo.get("{pinned}/versions/1/merges.csv").status() == 200
        }),
      )
    })
  })
}

// Who sends the writes that pile up.
type Crowd = one_member | many_members | one_person_in_many_teams

test "whoever's writes pile up, people outside their teams are answered at once" {
  set_time_limit(120s)
  with_server(() => {
    Lab { ann, team, vocabulary: large } = new_lab(name: "large")
    bo = sign_up("bo")
    other_team = new_team(bo)

    // That's more writes than the server has connections.
    crowd = each(Crowd.all)
    approvals = List.filled_by(20, i => {
      (client, vocabulary) = match crowd {
        :one_member => (copy ann, copy large)
        :many_members => (new_member(ann, team, "member{i}", "researcher"), copy large)
        :one_person_in_many_teams => (copy ann, new_vocabulary(ann, new_team(ann), "large"))
      }

      (patient(client), new_proposal(client, vocabulary, "a+{Char(u8('a' + i))}"))
    })

    hasty = bo.with_timeout(1s)
    while_approving(ann, new_proposal(ann, large, "t+h"), () => {
      _ = tasks.all(
        () => tasks.map_index(20, i => {
          expect approval(approvals[i].0, approvals[i].1).status() == 201
        }),
        () => after(1s, () => {
          vocabulary = new_vocabulary(hasty, other_team)
          expect downloaded(hasty, vocabulary, publish(hasty, vocabulary, "i+n")) == "i+n"

          // A slow refusal would tell him that the team is busy.
          expect try_proposing(hasty, large, "i+n").status() == 404
        }),
      )
    })
  })
}

test "every kind of write outwaits its team's longest publication" {
  with_server(() => {
    Lab { ann, team, vocabulary: small } = new_lab("t+h")
    (bo, large) = (patient(sign_up("bo")), new_vocabulary(ann, team, "large"))
    expect give_role(ann, team, "bo", "owner") == 204
    _ = new_member(ann, team, "cy", "reader")
    (key, proposal) = (new_key(ann, team), new_proposal(ann, small, "i+n"))

    while_approving(ann, new_proposal(ann, large, "t+h"), () => {
      statuses = tasks.map_index(9, i => match i {
        0 => bo.delete("{team}/keys/{key.text_at("id")}").status()
        1 => bo.delete("{team}/members/cy").status()
        2 => give_role(bo, team, "bo", "owner")
        3 => patient(ann).post("/logout", "").status()
        4 => bo.post("{proposal}/reject", "\{}").status()
        5 => bo.post("{team}/vocabularies", `{"name":"french"}`).status()
        6 => try_proposing(bo, small, "e+r").status()
        7 => retraction(bo, small, "th").status()
        else => new_key(bo, team).status()
      })

      expect statuses == [204, 204, 204, 204, 204, 201, 201, 201, 201]
    })
  })
}

// ## Many busy teams

// A client, a path and a body.
type Post = (TestClient, Text, Text)

// Sends them all at once.
fn expect_created(posts: [Post]) {
  _ = tasks.map(posts, ((client, path, body)) => { expect client.post(path, body).status() == 201 })
}

// Piles `later` up behind slow approvals, and runs `reads` beside them. Every write has to succeed.
fn while_piled_up(approvals: [Post], later: [Post], reads: concurrent fn()) {
  while_busy(
    () => expect_created(approvals),
    () => { _ = tasks.all(() => expect_created(later), () => reads()) },
  )
}

test "a job's download isn't held up by seven busy teams, or by twelve" {
  set_time_limit(120s)
  with_server(() => {
    Lab { ann, team: quiet_team, vocabulary: english } = new_lab("t+h")
    script = script_with(new_key(ann, quiet_team))
    var approvals = List<Post>(), later = List<Post>()
    for i in 0..each(7, 12) {
      owner = patient(sign_up("owner{i}"))
      team = new_team(owner)
      large = new_vocabulary(owner, team, "large")
      approvals.push((owner, "{new_proposal(owner, large, "t+h")}/approve", "\{}"))
      later.push((owner, "{team}/vocabularies", `{"name":"english"}`))
    }

    while_piled_up(approvals, later, () => {
      for _ in 0..10 {
        _ = tasks.sleep(10s)
        expect downloaded(script.with_timeout(2s), english, 1) == "t+h"
      }
    })
  })
}

test "however many teams are busy, reads are answered at once and every write succeeds" (
  seed: sim.Seed,
) {
  set_time_limit(5m)
  with_server(() => {
    Lab { ann, team: quiet_team, vocabulary: english } = new_lab("t+h")
    script = script_with(new_key(ann, quiet_team))
    var rng = random.new(seed)
    people = List.filled_by(rng.between(1, 20), i => patient(sign_up("owner{i}")))

    // Each team's first write is an approval. Some people own several teams.
    var approvals = List<Post>(), later = List<Post>()
    for _ in 0..rng.between(1, 24) {
      owner = people[rng.below(people.size)]
      team = new_team(owner)
      large = new_vocabulary(owner, team, "large")
      approvals.push((owner, "{new_proposal(owner, large, "t+h")}/approve", "\{}"))
      for number in 0..rng.below(4) {
        later.push(match rng.below(3) {
          0 => (owner, "{team}/vocabularies", json.object().put("name", "v{number}").finish())
          1 => (owner, "{large}/proposals", large_body())
          else => (owner, "/teams", `{"name":"more"}`)
        })
      }
    }

    hasty = ann.with_timeout(1s)
    while_piled_up(approvals, later, () => {
      _ = tasks.sleep(8s)
      expect script.with_timeout(1s).get("{english}/versions/1/merges.csv").status() == 200
      for path in ["", "/versions", "/proposals", "/history"] {
        expect hasty.get(english + path).status() == 200
      }
    })
  })
}

test "one busy team doesn't hold up even its own members' writes to another" {
  with_server(() => {
    Lab { ann, vocabulary: large, .. } = new_lab(name: "large")
    other_team = new_team(ann)
    while_approving(ann, new_proposal(ann, large, "t+h"), () => {
      _ = tasks.all(
        () => tasks.map_index(4, _ => new_proposal(patient(ann), large, "e+r")),
        () => after(1s, () => {
          expect ann.with_timeout(1s).post("{other_team}/vocabularies", `{"name":"a"}`).status()
            == 201
        }),
      )
    })
  })
}

// ## Slow uploads

// A proposal that's too large to be read before its sign-in.
fn large_body() -> Text { `{"merges":[{"left":"6f","right":"6e"}]}`.pad_end(100_000) }

// Sends a proposal that takes this long to arrive.
pub fn upload(client: TestClient, vocabulary: Str, time: Duration) -> Reply {
  patient(client).with_slow_body(time).post("{vocabulary}/proposals", large_body())
}

test "slow uploads don't put off revoking a key, or removing their sender, who then gets 404" {
  with_server(() => {
    Lab { ann, team, vocabulary: english } = new_lab()
    bob = new_member(ann, team, "bob", "researcher")
    (key, hasty) = (new_key(ann, team), ann.with_timeout(1s))
    _ = publish(ann, english, "t+h")

    (statuses, _) = tasks.all(
      () => tasks.map_index(2, _ => upload(bob, english, 100s).status()),
      () => after(1s, () => {
        expect hasty.delete("{team}/keys/{key.text_at("id")}").status() == 204
        expect hasty.delete("{team}/members/bob").status() == 204
        expect script_with(key).get("{english}/versions/1/merges.csv").status() == 401
      }),
    )

    expect statuses == [404, 404]
    expect ann.get("{english}/proposals?status=open").int_at("items.size") == 0
  })
}

test "an upload is refused if its sender is made a reader, or logs out, before it has arrived" {
  with_server(() => {
    (Lab { ann, team, vocabulary }, bob) = new_lab_with_bob()
    merges = List.filled_by(5_000, i => Merge {
      left: Token { bytes: [u8(i / 256)] },
      right: Token { bytes: [u8(i % 256)] },
    })

    body = json.object().put("merges", merges).finish()
    (path, time) = ("{vocabulary}/proposals", 1s * body.size / 20_000)
    (bobs, _) = tasks.all(
      () => bob.with_slow_body(time).post(path, body),
      () => after(1s, () => { expect give_role(ann, team, "bob", "reader") == 204 }),
    )
    expect bobs.status() == 403 and bobs.text_at("error") == "wrong_role"

    (anns, _) = tasks.all(
      () => ann.with_slow_body(time).post(path, body),
      () => after(1s, () => { expect ann.post("/logout", "").status() == 204 }),
    )
    expect anns.status() == 401
    expect bob.get(path).int_at("items.size") == 1
  })
}

test "a retraction may have 65,536 bytes, and a proposal more" {
  with_server(() => {
    (Lab { vocabulary, .. }, bob) = new_lab_with_bob()
    (path, body) = ("{vocabulary}/retractions", `{"token":"696e"}`)
    refused = bob.post(path, body.pad_end(65_537))
    expect refused.status() == 413 and refused.text_at("error") == "too_large"
    expect bob.post(path, body.pad_end(65_536)).int_at("number") == 2

    proposal = `{"merges":[{"left":"6f","right":"6e"}]}`.pad_end(65_537)
    expect bob.post("{vocabulary}/proposals", proposal).status() == 201
  })
}

test "two researchers' slow uploads don't put off a review, and both are saved" {
  with_server(() => {
    Lab { ann, team, vocabulary: english } = new_lab()
    researchers = ["bob", "cyd"].map(name => new_member(ann, team, name, "researcher"))
    first = new_proposal(ann, english, "t+h")

    (replies, _) = tasks.all(
      () => tasks.map_index(2, i => upload(researchers[i], english, 75s)),
      () => after(1s, () => {
        expect ann.with_timeout(1s).post("{first}/reject", "\{}").status() == 204
      }),
    )

    expect replies.map(reply => reply.status()) == [201, 201]
    expect replies.map(reply => reply.int_at("number")).sorted() == [2, 3]
  })
}

test "an upload has two minutes, and isn't waited for if its sender may not propose" {
  with_server(() => {
    Lab { ann, team, vocabulary: english } = new_lab()
    reader = new_member(ann, team, "cyd", "reader")
    expect upload(ann, english, 115s).status() == 201
    expect upload(ann, english, 125s).status() == 408

    // A 408 would mean that the server had waited.
    expect upload(reader, english, 125s).status() == 403
    expect upload(sign_up("dan"), english, 125s).status() == 404
    expect ann.get("{english}/proposals").int_at("items.size") == 1
  })
}

test "a member who sends slowly can't put off their own removal" {
  with_server(() => {
    Lab { ann, team, vocabulary } = new_lab()
    slow = new_member(ann, team, "bo", "researcher").with_slow_body(20m).with_timeout(4m)
    route = each("retractions", "proposals")

    _ = tasks.all(
      () => tasks.map_index(4, _ => slow.post("{vocabulary}/{route}", " ".repeat(1_000))),
      () => after(1s, () => {
        expect ann.with_timeout(1s).delete("{team}/members/bo").status() == 204
      }),
    )
  })
}

// Each write that has a body, by its method and its path in a team.
const writes: [(Str, Str)] = [
  ("POST", "vocabularies/english/proposals"),
  ("POST", "vocabularies/english/proposals/1/approve"),
  ("POST", "vocabularies/english/proposals/1/reject"),
  ("POST", "vocabularies/english/retractions"),
  ("POST", "vocabularies/english/rename"),
  ("POST", "vocabularies"),
  ("POST", "keys"),
  ("PUT", "members/ann"),
]

test "whoever sends whatever slowly, everyone else is answered at once" (seed: sim.Seed) {
  set_time_limit(5m)
  with_server(() => {
    ann = sign_up("ann")
    teams = [new_team(ann), new_team(ann)]
    vocabularies = teams.map(team => new_vocabulary(ann, team))
    senders = ["bob", "cyd", "dan"].map(name => new_member(ann, teams[0], name, "owner"))
    for name in ["bob", "cyd"] { expect give_role(ann, teams[1], name, "researcher") == 204 }

    // Half are proposals, which alone may be large. There can be more than the server's
    // connections.
    var rng = random.new(seed)
    var calls = List<(TestClient, Str, Text, Int)>()
    for _ in 0..rng.between(2, 40) {
      (method, path) = writes[if rng.chance(0.5) { 0 } else { rng.below(writes.size) }]
      size = if path.ends_with("proposals") and rng.chance(0.5) { 70_000 } else { 1_000 }
      sender = senders[rng.below(senders.size)].with_slow_body(1m).with_timeout(30s)
      calls.push((sender, method, "{teams[rng.below(teams.size)]}/{path}", size))
    }

    hasty = ann.with_timeout(1s)
    _ = tasks.all(
      () => tasks.map(calls, ((sender, method, path, size)) => {
        sender.call(method, path, " ".repeat(size))
      }),
      () => after(1s, () => {
        for at, vocabulary in vocabularies {
          expect downloaded(hasty, vocabulary, publish(hasty, vocabulary, "t+h")) == "t+h"
          expect hasty.delete("{teams[at]}/members/bob").status() == 204
        }
      }),
    )
  })
}
