// Draws proposals, reviews, retractions and renames, and sends them to the server and to a plain
// model. That's written from the spec and README.md, and keeps a whole copy of each version.
import codec
import json { Json }
import random { Rng }
import sim
import server/scenarios { Reply, TestClient, kill, start }
import ./accounts { sign_up }
import ./checks { expect_refusal }
import ./ledger { Rule, breaks_no_rule, model_without }
import ./main { with_server }
import ./script_keys { new_key, script_with }
import ./teams { give_role, new_team }
import ./vocabularies { expect_held_by, new_vocabulary }

with scenarios

// ## What the server should show

data Proposal is Json {
  number: Int,
  status: Text = "open",
  merge_count: Int,
  retract_count: Int,
  based_on: Int?,
  proposed_by: Text,
  reviewed_by: Text? = none,
}

data Version is Json {
  number: Int,
  merge_count: Int,
  added: Int,
  retracted: Int,
  author: Text,
  proposal: Int?,
  approved_by: Text?,
}

data HistoryItem is Json {
  position: Int,
  left: Text,
  right: Text,
  token: Text,
  added_in: Int,
  added_by: Text,
  approved_by: Text?,
  retracted_in: Int? = none,
  retracted_by: Text? = none,
  retraction_approved_by: Text? = none,
}

data Dependent is Json { rank: Int, left: Text, right: Text, token: Text }
data Retract is Json { rank: Int, left: Text, right: Text, token: Text, named: Bool }
data Merge is Json { left: Text, right: Text }

fn hex(letters: Str) -> Text { codec.hex(letters) }
fn made_by(rule: Rule) -> Text { rule.0 + rule.1 }

fn file_of(rules: [Rule]) -> Text {
  var file = "rank,left,right,token\r\n"
  for rank, rule in rules {
    file.add("{rank},{hex(rule.0)},{hex(rule.1)},{hex(made_by(rule))}\r\n")
  }

  file
}

// ## One vocabulary

// `positions` says which of the history's items `retracted` are.
data Contents {
  added: List<Rule>,
  retracted: List<Rule>,
  positions: List<Int>,
  shown: List<Retract>,
}

// Requests go to `path`, which ends in its name or in one that it has had.
type Model {
  team: Text,
  name: Text,
  former_names: List<Text> = [],
  path: Text,
  script: TestClient,
  proposals: List<(Proposal, Contents)> = [],
  versions: List<(Version, List<Rule>)> = [],
  history: List<HistoryItem> = [],
}

fn Model.names(self) -> List<Text> { @former_names + [@name] }

fn Model.go_by(edit self, name: Str) { @path = "{@team}/vocabularies/{name}" }

fn Model.latest(self) -> List<Rule> { @versions.last()?.1 else [] }

fn Model.left_by(self, gone: [Rule]) -> List<Rule> { @latest().filter(rule => not gone.has(rule)) }

// Returns the merges that can't stay once the tokens have gone, in order of rank.
fn Model.lost_with(self, tokens: [Text]) -> List<Rule> {
  var kept = @latest()
  for token in tokens { kept = model_without(kept, token) }
  @left_by(kept)
}

fn Model.listed(self, rule: Rule) -> Dependent {
  Dependent {
    rank: @latest().find(rule) else panic("it's in the latest version"),
    left: hex(rule.0),
    right: hex(rule.1),
    token: hex(made_by(rule)),
  }
}

fn Model.is_stale(self, contents: Contents) -> Bool {
  contents.positions.any(position => @history[position].retracted_in is not none)
    or not breaks_no_rule(@left_by(contents.retracted))
}

fn Model.publish(
  edit self,
  gone: [Rule],
  added: [Rule],
  author: Str,
  proposal: Int?,
  approved_by: Text?,
) -> Version {
  (rules, number) = (@left_by(gone) + added, @versions.size + 1)
  retracted = gone.map(rule => hex(made_by(rule)))
  for edit item in @history {
    if item.retracted_in is none and retracted.has(item.token) {
      item.retracted_in = number
      item.retracted_by = author
      item.retraction_approved_by = approved_by
    }
  }

  for rule in added {
    @history.push(HistoryItem {
      position: @history.size,
      left: hex(rule.0),
      right: hex(rule.1),
      token: hex(made_by(rule)),
      added_in: number,
      added_by: author,
      approved_by,
    })
  }

  version = Version {
    number,
    merge_count: rules.size,
    added: added.size,
    retracted: retracted.size,
    author,
    proposal,
    approved_by,
  }

  @versions.push((version, rules))
  version
}

// Returns the code of the refusal that these merges should get, if they don't fit.
fn Model.misfit(self, gone: [Rule], added: [Rule]) -> Str? {
  var rules = @left_by(gone)
  for rule in added {
    if not breaks_no_rule(rules + [rule]) {
      has_inputs = [rule.0, rule.1].all(input => input.size == 1 or rules.map(made_by).has(input))
      return if has_inputs { "duplicate_token" } else { "unknown_input" }
    }

    rules.push(rule)
  }

  none
}

// ## Requests

// Someone's next request. Each has its own idempotency key.
data Sender { client: TestClient, sends_twice: Bool }

fn Sender.post(self, path: Str, body: Str) -> Reply {
  reply = @client.post(path, body)
  if @sends_twice {
    repeat = @client.post(path, body)
    expect repeat.status() == reply.status() and repeat.body == reply.body
  }

  reply
}

fn expect_published(reply: Reply, version: Version) {
  expect reply.status() == 201 and reply.int_at("number") == version.number
  expect reply.int_at("merge_count") == version.merge_count
  expect reply.int_at("added") == version.added and reply.int_at("retracted") == version.retracted
}

fn Model.expect_dependents(self, reply: Reply, dependents: [Rule]) {
  expect_refusal(reply, "has_dependents")
  expect reply.int_at("version") == @versions.size
  expect json.decode<List<Dependent>>(reply.json_at("dependents"))
    == dependents.map(rule => @listed(rule))
}

data NewProposal is Json { merges: List<Merge>, retract: List<Text>, with_dependents: Bool }

fn Model.propose(edit self, sender: Sender, named: [Text], with_dependents: Bool, added: [Rule]) {
  merges = added.map(rule => Merge { left: hex(rule.0), right: hex(rule.1) })
  new = NewProposal { merges, retract: named.map(token => hex(token)), with_dependents }
  reply = sender.post("{@path}/proposals", json.encode(new))
  if named.find_where(token => not @latest().map(made_by).has(token)) is some(at) {
    expect reply.text_at("field") == "retract[{at}]"
    return expect_refusal(reply, "no_such_merge")
  }

  gone = @lost_with(named)
  unnamed = gone.filter(rule => not named.has(made_by(rule)))
  if not with_dependents and not unnamed.is_empty() { return @expect_dependents(reply, unnamed) }
  if @misfit(gone, added) is some(code) { return expect_refusal(reply, code) }

  proposal = Proposal {
    number: @proposals.size + 1,
    merge_count: added.size,
    retract_count: gone.size,
    based_on: if gone.is_empty() { none } else { @versions.size },
    proposed_by: sender.client.name,
  }

  expect reply.status() == 201 and reply.int_at("number") == proposal.number
  shown = gone.map(rule => {
    Dependent { rank, left, right, token } = @listed(rule)
    Retract { rank, left, right, token, named: not unnamed.has(rule) }
  })

  positions = @history
    .filter(item => item.retracted_in is none and shown.any(each => each.token == item.token))
    .map(item => item.position)
  @proposals.push((proposal, Contents { added, retracted: gone, positions, shown }))
}

fn Model.review(edit self, sender: Sender, number: Int, approves: Bool) {
  reply =
    sender.post("{@path}/proposals/{number}/{if approves { "approve" } else { "reject" }}", "\{}")
  (proposal, contents) = copy @proposals.get(number - 1) else {
    expect reply.status() == 404
    return
  }

  if proposal.status != "open" { return expect_refusal(reply, "already_reviewed") }

  reviewer = sender.client.name
  if approves {
    (gone, added) = (contents.retracted, contents.added)
    if @is_stale(contents) { return expect_refusal(reply, "stale") }
    if @misfit(gone, added) is some(code) { return expect_refusal(reply, code) }
    expect_published(reply, @publish(gone, added, proposal.proposed_by, number, reviewer))
  } else {
    expect reply.status() == 204
  }

  status = if approves { "approved" } else { "rejected" }
  @proposals[number - 1].0 = Proposal { ..proposal, status, reviewed_by: reviewer }
}

data Retraction is Json { token: Text, with_dependents: Bool, if_latest: Int? }

fn Model.retract(edit self, sender: Sender, token: Str, with_dependents: Bool, if_latest: Int?) {
  body = json.encode(Retraction { token: hex(token), with_dependents, if_latest })
  reply = sender.post("{@path}/retractions", body)
  if if_latest is some(seen) and seen != @versions.size {
    return expect_refusal(reply, "not_latest")
  }

  gone = @lost_with([token])
  if gone.is_empty() { return expect_refusal(reply, "no_such_merge") }

  dependents = gone.filter(rule => made_by(rule) != token)
  if with_dependents or dependents.is_empty() {
    expect_published(reply, @publish(gone, [], sender.client.name, none, none))
  } else {
    @expect_dependents(reply, dependents)
  }
}

// `holder` is the current name of another vocabulary in the team that has had this one.
fn Model.rename(edit self, sender: Sender, name: Text, holder: Text?) {
  reply = sender.post("{@path}/rename", json.object().put("name", name).finish())
  if holder is some(current) { return expect_held_by(current, reply) }

  expect reply.status() == 200 and reply.text_at("name") == name
  expect reply.int_at("latest_version") == @versions.size
  @former_names.push_unique(@name)
  @name = name
  @go_by(name)
}

// ## Comparing

fn items<T: Json + Owned>(client: TestClient, path: Str) -> List<T> {
  json.decode<List<T>>(client.get(path).json_at("items"))
}

fn Model.compare(self, reader: TestClient) {
  for (version, rules) in @versions {
    expect @script.get("{@path}/versions/{version.number}/merges.csv").body == file_of(rules)
  }

  expect @script.get("{@path}/versions/{@versions.size + 1}/merges.csv").status() == 404
  expect items<Version>(@script, "{@path}/versions") == @versions.map(each => each.0)
  expect items<HistoryItem>(reader, "{@path}/history") == @history
  expect items<Proposal>(reader, "{@path}/proposals") == @proposals.map(each => each.0)
  if @proposals.last() is some((proposal, contents)) {
    shown = reader.get("{@path}/proposals/{proposal.number}").json_at("retracts")
    expect json.decode<List<Retract>>(shown) == contents.shown
  }

  shown = reader.get(@path)
  expect shown.text_at("name") == @name and shown.int_at("latest_version") == @versions.size
}

data Listed is Json { name: Text, latest_version: Int }

fn compare_list(reader: TestClient, team: Str, models: [Model]) {
  expect items<Listed>(reader, "{team}/vocabularies")
    == models
      .filter(model => model.team == team)
      .map(model => Listed { name: model.name, latest_version: model.versions.size })
      .sorted_by(listed => listed.name[..])
}

// ## Drawing steps

fn pick<T: Copy>(edit rng: Rng, choices: [T]) -> T { choices[rng.below(choices.size)] }

// Tokens are short and have only two letters, so that they often clash or build on each other.
fn draw_token(edit rng: Rng, rules: [Rule]) -> Text {
  if rng.chance(0.05) { return pick(edit rng, ["aa", "ab", "ba", "bb"]) }  // It may not exist.
  letters: List<Text> = ["a", "b"]
  pick(edit rng, letters + rules.map(made_by).filter(token => token.size <= 6))
}

fn draw_merges(edit rng: Rng, rules: [Rule], count: Int) -> List<Rule> {
  var added = List<Rule>()
  for _ in 0..count {
    known = rules + added
    added.push((draw_token(edit rng, known), draw_token(edit rng, known)))
  }

  added
}

fn Model.draw_pruning(edit self, edit rng: Rng, sender: Sender) {
  var named = List<Text>()
  for _ in 0..rng.between(1, 3) {
    made = rng.choice(@latest().map(made_by))
    named.push(
      if made is some(token) and rng.chance(0.9) { token } else { draw_token(edit rng, []) }
    )
  }

  // It often makes the first of its merges again.
  gone = @lost_with(named)
  again = copy gone.first_items(rng.below(2))
  known = if rng.chance(0.8) { @left_by(gone) + again } else { @latest() }
  count = rng.below(3)
  added = again + draw_merges(edit rng, known, count)
  @propose(sender, named, with_dependents: rng.chance(0.7), added)
}

fn Model.take_a_step(edit self, edit rng: Rng, sender: Sender) {
  match rng.below(14) {
    0..=3 => {
      count = rng.between(1, 3)
      @propose(sender, [], with_dependents: false, draw_merges(edit rng, @latest(), count))
    }
    4..=6 => @draw_pruning(edit rng, sender)
    7..=11 => {
      open = @proposals.filter(each => each.0.status == "open").map(each => each.0.number)
      any_number = rng.between(1, @proposals.size + 1)
      number = if rng.chance(0.85) { rng.choice(open) else any_number } else { any_number }
      @review(sender, number, approves: rng.chance(0.85))
    }
    else => {
      token = draw_token(edit rng, @latest())
      if_latest = pick(edit rng, [none, none, none, some(@versions.size), some(rng.below(3))])
      @retract(sender, token, with_dependents: rng.chance(0.5), if_latest)
    }
  }
}

// There are few names, so that they're often taken, or were.
fn draw_rename(edit rng: Rng, edit models: [Model], owner: TestClient, key: Str) {
  at = rng.below(models.size)
  (team, name) = (copy models[at].team, copy models[at].name)
  others = models.filter(model => model.team == team and model.name != name)
  names: List<Text> = ["english", "french", "a", "b", "c", "d"]
  wanted = pick(edit rng, names)
  sender = Sender {
    client: owner.with_header("idempotency-key", key),
    sends_twice: rng.chance(0.2),
  }

  models[at].rename(sender, wanted, others.first_where(model => model.names().has(wanted))?.name)

  // Every name that has led to the vocabulary still does, and no new one can have it.
  edit model = models[at]
  for each in model.names() {
    body = json.object().put("name", each).finish()
    expect_held_by(model.name, owner.post("{team}/vocabularies", body))
    model.go_by(each)
    model.compare(owner)
  }

  compare_list(owner, team, models)
}

test "every download, the history and each reply agree with a plain model" (seed: sim.Seed) {
  set_time_limit(5m)
  with_server(() => {
    people = [sign_up("ann"), sign_up("bo"), sign_up("cy")]

    // The first vocabulary shares its team with one, and its name with the other.
    ann = people[0]
    teams = [new_team(ann), new_team(ann)]
    for team in teams {
      for name in ["bo", "cy"] { expect give_role(ann, team, name, "researcher") == 204 }
    }

    scripts = teams.map(team => script_with(new_key(ann, team)))
    var models = [(0, "english"), (0, "french"), (1, "english")].map(((team, name)) => {
      Model {
        team: teams[team],
        name,
        path: new_vocabulary(ann, teams[team], name),
        script: scripts[team],
      }
    })

    var rng = random.new(seed)
    for step in 0..140 {
      // The first renames find vocabularies that are still empty.
      if step < 5 or rng.chance(0.1) { draw_rename(edit rng, edit models, ann, "rename-{step}") }

      edit model = models[pick(edit rng, [0, 0, 0, 0, 1, 2])]
      model.go_by(pick(edit rng, model.names()))
      client = pick(edit rng, people).with_header("idempotency-key", "step-{step}")
      versions_before = model.versions.size
      model.take_a_step(edit rng, Sender { client, sends_twice: rng.chance(0.2) })
      if rng.chance(0.02) {
        kill()
        start([])
      }

      if model.versions.size > versions_before { model.compare(ann) }
    }

    for edit model in models {
      for name in model.names() {
        model.go_by(name)
        model.compare(ann)
      }
    }
  })
}
