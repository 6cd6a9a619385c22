import json
import tasks
import server/scenarios { TestClient, anonymous, as_user }
import ./main { with_server }

with scenarios

fn login_of(name: Str, password: Str = "a long password") -> Text {
  json.object().put("name", name).put("password", password).finish()
}

pub fn sign_up(name: Str) -> TestClient {
  as_user(name).with_login(anonymous().post("/accounts", login_of(name)))
}

fn log_in(name: Str) -> TestClient {
  as_user(name).with_login(anonymous().post("/login", login_of(name)))
}

// Returns a new session for each name. One session's writes take turns, and a call that has to open
// a connection to Postgres starts too late to overlap, so this opens those too.
pub fn racers(names: [Str]) -> List<TestClient> {
  sessions = names.map(name => log_in(name))
  _ = tasks.map_index(names.size, i => sessions[i].get("/teams"))
  sessions
}

test "a name can only be taken once" {
  with_server(() => {
    expect anonymous().post("/accounts", login_of("ann")).text_at("name") == "ann"
    expect anonymous().post("/accounts", login_of("ann")).status() == 409
  })
}

test "a session needs the password, and ends at logout" {
  with_server(() => {
    _ = sign_up("ann")
    expect anonymous().post("/login", login_of("ann", "a wrong password")).status() == 401
    ann = log_in("ann")
    expect ann.get("/teams").status() == 200
    expect ann.post("/logout", "").status() == 204
    expect ann.get("/teams").status() == 401
  })
}
