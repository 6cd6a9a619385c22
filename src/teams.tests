import tasks
import server/scenarios { TestClient }
import ./accounts { racers, sign_up }
import ./main { with_racing_server, with_server }

with scenarios

// Returns the new team's path.
pub fn new_team(owner: TestClient) -> Text {
  body = json.object().put("name", "{owner.name}'s lab").finish()
  "/teams/{owner.post("/teams", body).text_at("id")}"
}

pub fn give_role(owner: TestClient, team: Str, name: Str, role: Str) -> Int {
  owner.put("{team}/members/{name}", json.object().put("role", role).finish()).status()
}

pub fn new_member(owner: TestClient, team: Str, name: Str, role: Str) -> TestClient {
  member = sign_up(name)
  expect give_role(owner, team, name, role) == 204
  member
}

test "whoever makes a team owns it, and nobody else sees it" {
  with_server(() => {
    (ann, bo) = (sign_up("ann"), sign_up("bo"))
    team = new_team(ann)
    expect ann.get("/teams").text_at("items.0.name") == "ann's lab"
    expect ann.get("{team}/members").json_at("items") == `[{"name":"ann","role":"owner"}]`
    expect bo.get("/teams").int_at("items.size") == 0
    expect bo.get("{team}/members").status() == 404
  })
}

test "only an owner adds or removes others, but anyone may leave" {
  with_server(() => {
    ann = sign_up("ann")
    team = new_team(ann)
    (bo, cy) = (new_member(ann, team, "bo", "researcher"), new_member(ann, team, "cy", "reader"))
    expect give_role(ann, team, "nobody", "reader") == 404
    expect give_role(bo, team, "bo", "owner") == 403
    expect bo.delete("{team}/members/cy").status() == 403
    expect cy.delete("{team}/members/cy").status() == 204
    expect ann.delete("{team}/members/bo").status() == 204
    expect ann.delete("{team}/members/bo").status() == 404
    expect bo.get("{team}/members").status() == 404
  })
}

test "a team keeps an owner, even if both leave at once" {
  with_racing_server(() => {
    ann = sign_up("ann")
    team = new_team(ann)
    expect give_role(ann, team, "ann", "reader") == 409
    _ = new_member(ann, team, "bo", "owner")
    owners = racers(["ann", "bo"])
    statuses = tasks.map_index(2, i => owners[i].delete("{team}/members/{owners[i].name}").status())
    expect statuses.sorted() == [204, 409]
  })
}

test "one person can't own any number of teams" {
  with_server(() => {
    ann = sign_up("ann")
    for _ in 0..100 { _ = new_team(ann) }
    expect ann.post("/teams", `{"name":"one more"}`).text_at("error") == "over_quota"
  })
}

test "teams that are made at once can't share the last place in a person's quota" {
  with_racing_server(() => {
    ann = sign_up("ann")
    for _ in 0..99 { _ = new_team(ann) }
    sessions = racers(["ann"; 3])
    statuses = tasks.map_index(3, i => sessions[i].post("/teams", `{"name":"one more"}`).status())
    expect statuses.sorted() == [201, 409, 409]
  })
}

test "a stranger can't use up my quota by leaving teams to me" {
  with_server(() => {
    (ann, stranger) = (sign_up("ann"), sign_up("mal"))
    for _ in 0..100 {
      team = new_team(stranger)
      expect give_role(stranger, team, "ann", "owner") == 204
      expect stranger.delete("{team}/members/mal").status() == 204
    }

    expect ann.post("/teams", `{"name":"my first"}`).status() == 201
  })
}

test "whatever role others give me, and whatever they do next, I can make just 100 teams" {
  set_time_limit(120s)
  with_server(() => {
    (ann, bo) = (sign_up("ann"), sign_up("bo"))
    for _ in 0..99 { _ = new_team(ann) }

    team = new_team(bo)
    for _ in 0..2 {
      expect give_role(bo, team, "ann", each(Role.all).name) == 204
    }

    if each(false, true) { _ = bo.delete("{team}/members/bo") }

    expect ann.post("/teams", `{"name":"the last"}`).status() == 201
    expect ann.post("/teams", `{"name":"one more"}`).text_at("error") == "over_quota"
  })
}
