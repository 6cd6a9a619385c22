import server/scenarios { TestClient }
import ./accounts { sign_up }
import ./main { with_server }

with scenarios

// Returns the new team's path.
pub fn new_team(owner: TestClient) -> Text {
  "/teams/{owner.post("/teams", json.object().put("name", "{owner.name}'s lab").finish()).text_at("id")}"
}

test "whoever makes a team owns it, and nobody else sees it" {
  with_server(() => {
    (ann, bo) = (sign_up("ann"), sign_up("bo"))
    team = new_team(ann)
    expect ann.get("/teams").text_at("items.0.name") == "ann's lab"
    expect ann.get("{team}/members").json_at("items") == `[{"name":"ann","role":"owner"}]`
    expect bo.get("/teams").int_at("items.size") == 0
    expect bo.get("{team}/members").status() == 404
  })
}
