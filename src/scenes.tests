// Helpers for the tests that run the real server beside an empty database.
import json
import server/db { Schema }
import server/scenarios { Reply, TestClient, anonymous, as_user }
import server/test_db
import ./database
import ./main

pub fn password_of(name: Str) -> Text { "{name} at the pool" }

pub fn with_server(scene: fn()) {
  settings = ["HEAD_REFEREE=hana", "HEAD_REFEREE_PASSWORD=hana at the pool"]
  test_db.run(main.main, database.Migrations.steps, settings: settings, scene)
}

pub fn try_sign_in(name: Str, password: Str) -> Reply {
  anonymous().post("/session", json.object().put("name", name).put("password", password).finish())
}

// Each call is another tablet.
pub fn sign_in(name: Str) -> TestClient {
  as_user(name).with_login(try_sign_in(name, password_of(name)))
}

pub fn try_add_official(by: TestClient, name: Str, role: Str) -> Reply {
  body = json.object().put("name", name).put("role", role).put("password", password_of(name))
  by.post("/officials", body.finish())
}

// Adds an official, and returns their tablet.
pub fn add_official(head: TestClient, name: Str, role: Str) -> TestClient {
  expect try_add_official(head, name, role).status() == 201
  sign_in(name)
}

pub fn is_signed_in(tablet: TestClient) -> Bool {
  status = tablet.get("/session").status()
  expect status is 200 | 401
  status == 200
}
