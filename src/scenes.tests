// Helpers for the tests that run the real server beside an empty database.
import json
import server/db { Schema }
import server/scenarios { Reply, TestClient, anonymous, as_user }
import server/test_db
import ./database
import ./main

pub fn password_of(name: Str) -> Text { "{name} at the pool" }

pub fn with_server(scene: fn()) {
  settings = ["HEAD_REFEREE=hana", "HEAD_REFEREE_PASSWORD=hana at the pool"]
  test_db.run(main.main, database.Migrations.steps, settings: settings, scene)
}

pub fn try_sign_in(name: Str, password: Str) -> Reply {
  anonymous().post("/session", json.object().put("name", name).put("password", password).finish())
}

// Each call is another tablet.
pub fn sign_in(name: Str) -> TestClient {
  as_user(name).with_login(try_sign_in(name, password_of(name)))
}
