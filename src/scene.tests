// What the scenes share. They run the real server beside an empty database, on a simulated network
// and clock.
import json
import server/db { Schema }
import server/scenarios { TestClient, anonymous, as_user }
import server/test_db
import ./database
import ./main

pub fn with_server(scene: fn()) {
  settings = ["ADMIN_NAME=platform", "ADMIN_PASSWORD={password_of("platform")}"]
  test_db.run(main.main, database.Migrations.steps, settings: settings, scene)
}

pub fn password_of(name: Str) -> Text { "{name} has a password" }

pub fn login_of(name: Str) -> Text {
  json.object().put("name", name).put("password", password_of(name)).finish()
}

pub fn log_in(name: Str) -> TestClient {
  as_user(name).with_login(anonymous().post("/login", login_of(name)))
}
