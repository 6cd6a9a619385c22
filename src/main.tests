// Scenes run the real server beside an empty database, on a simulated network and clock.
import server/test_db

pub fn with_server(scene: fn()) { test_db.run(main, database.Migrations.steps, scene) }

fn racing_main() -> u8 {
  serve(writes_per_team: 2) catch e { panic("the server failed: {e}") }
  0
}

// Two of a team's writes reach the database at once, as they can from two copies of the server.
pub fn with_racing_server(scene: fn()) {
  test_db.run(racing_main, database.Migrations.steps, scene)
}
