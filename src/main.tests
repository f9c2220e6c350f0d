// These tests run the real server beside an empty database, on a simulated network and clock.
import json
import keys { FakeKeys }
import server/access_test { Customer }
import server/scenarios { TestClient, anonymous, as_user, start }
import server/test_db
import ./scenes { add_official, is_signed_in, sign_in, try_add_official, try_sign_in, with_server }

// The test database accepts any client, so its password is empty.
with scenarios, Keys, KeyChecks = FakeKeys.with_keys([("DATABASE_URL", "".bytes)])

test "anyone may ask whether the server is up" {
  with_server(() => { expect anonymous().get("/healthz").status() == 200 })
}

test "the head referee signs in with the password from the settings" {
  with_server(() => {
    expect try_sign_in("hana", "hana at the pool").status() == 204
    expect try_sign_in("Hana ", "hana at the pool").status() == 204
    expect try_sign_in("hana", "a wrong guess").status() == 401
    expect try_sign_in("nobody", "hana at the pool").status() == 401
  })
}

test "signing out ends that tablet's session alone" {
  with_server(() => {
    (first, second) = (sign_in("hana"), sign_in("hana"))
    expect first.delete("/session").status() == 204
    expect not is_signed_in(first) and is_signed_in(second)
  })
}

test "a restart keeps sessions, and new settings hand over the head referee's post" {
  with_server(() => {
    hana = sign_in("hana")
    ray = add_official(hana, "ray", "judge")
    start([])
    expect hana.get("/session").text_at("role") == "head_referee"

    start(["HEAD_REFEREE=Ray", "HEAD_REFEREE_PASSWORD=in charge from today"])
    expect hana.get("/session").text_at("role") == "referee"
    expect not is_signed_in(ray)
    ray_again = as_user("ray").with_login(try_sign_in("ray", "in charge from today"))
    expect ray_again.get("/session").text_at("role") == "head_referee"
  })
}

test "only the head referee adds officials, each under a name of their own" {
  with_server(() => {
    hana = sign_in("hana")
    ray = add_official(hana, "ray", "referee")
    expect try_add_official(ray, "jo", "judge").status() == 403
    expect try_add_official(hana, "RAY", "judge").status() == 409
    expect try_add_official(hana, "hana", "judge").status() == 409
    expect try_add_official(hana, "jo", "head_referee").status() == 400
    expect try_add_official(hana, " ", "judge").status() == 400
    expect hana.post("/officials", `{"name":"jo","role":"judge","password":"jo"}`).status() == 400
    expect hana.get("/officials").json_at("items")
      == `[{"name":"hana","role":"head_referee"},{"name":"ray","role":"referee"}]`
  })
}

test "a removed official is signed out, and stays so if they're added again" {
  with_server(() => {
    hana = sign_in("hana")
    (ray, spare) = (add_official(hana, "ray", "referee"), sign_in("ray"))
    expect ray.delete("/officials/hana").status() == 403
    expect hana.delete("/officials/hana").status() == 409
    expect hana.delete("/officials/Ray").status() == 204
    expect hana.delete("/officials/ray").status() == 404
    expect not is_signed_in(ray) and try_sign_in("ray", "ray at the pool").status() == 401

    expect add_official(hana, "ray", "judge").get("/session").text_at("role") == "judge"
    expect not is_signed_in(spare)
  })
}

test "an official changes the password that they were given" {
  with_server(() => {
    hana = sign_in("hana")
    (jo, other) = (add_official(hana, "jo", "judge"), sign_in("jo"))
    wrong = `{"old_password":"a wrong guess","new_password":"known to jo alone"}`
    expect jo.post("/password", wrong).status() == 403

    changed = jo.post("/password", wrong.replace("a wrong guess", "jo at the pool"))
    expect changed.status() == 204 and is_signed_in(jo) and not is_signed_in(other)
    expect try_sign_in("jo", "jo at the pool").status() == 401
    expect try_sign_in("jo", "known to jo alone").status() == 204

    // The next start would undo this, since the settings have the head referee's password.
    expect hana.post("/password", wrong.replace("a wrong guess", "hana at the pool")).status()
      == 409
  })
}

fn decide_on(referee: TestClient, page: Str, exchange: Int, reason: Str) {
  path = "{page}/exchanges/{exchange}"
  seen = scenes.hidden_fields(referee.get(page).body, path)
  expect referee.post(path, "verdict=early&reason={reason}{seen}", :form).status() == 303
}

// Every official works at the same meets, so the two crews here only differ in their names.
fn set_up_crew(name: Str) -> Customer {
  head = sign_in("hana")
  referee = add_official(head, "{name} referee", "referee")
  judge = add_official(head, "{name} judge", "judge")
  pool = scenes.Pool { head, referee, judge, meet: scenes.open_meet(head, 3) }
  relay = pool.enter(lane: 1, team: name)
  ids = [1, 2, 3].map(number => pool.record(relay, number, scenes.no_touch).int_at("id"))
  _ = scenes.try_doubt(judge, ids[0], name)
  _ = scenes.try_review(referee, ids[0], "legal", name, doubt_seen: true)
  _ = anonymous().post("/review/sign-in", "name=hana&password=hana+at+the+pool", :form)
  decide_on(referee, "/review", ids[1], name)
  _ = pool.finish(relay, scenes.timed(10320))
  _ = scenes.try_correct_finish(referee, relay, scenes.timed(10255), name)
  absent = pool.enter(lane: 4, team: name)
  _ = pool.finish(absent, scenes.scratched)
  _ = pool.finish(pool.enter(lane: 5, team: name), scenes.did_not_finish)
  _ = scenes.try_correct_finish(referee, absent, scenes.did_not_finish, name)
  _ = scenes.try_correct_entry(
    referee,
    absent,
    `{"event":1,"heat":2,"lane":6,"team":"Eels","legs":3}`,
  )
  _ = pool.swim(2, 1, 1, name, 10290)
  _ = scenes.try_final(referee, pool.meet, 2)
  _ = scenes.try_reopen(head, pool.meet, 2, name)
  _ = referee.post("/review/meets/{pool.meet}/events/2/final", "", :form)
  _ = referee.get("/review/meets/{pool.meet}/events/2")
  undecided = pool.record(absent, 1, scenes.no_touch).int_at("id")
  decide_on(referee, "/review/meets/{pool.meet}/events/1", undecided, name)
  _ = referee.get("/meets/{pool.meet}/events/2/results.csv")
  for lane, pad_failed in [false, true] {
    readings = json.object().put("touch", 2500).put("departure", 2400).put("pad_failed", pad_failed)
    _ = pool.record(pool.enter(lane: lane + 2, team: name), 1, readings.finish())
  }

  Customer {
    people: [head, referee, judge],
    never_changes: [
      ([judge], "select * from review order by id"),
      ([judge], "select * from correction order by id"),
      ([judge], "select * from status_change order by id"),
      ([referee], "select * from status_change where action = 'reopened' order by id"),
      ([judge], "select * from relay order by id"),
      ([judge, referee], "select * from meet order by id"),
      ([judge, referee], "select name, role from official order by name"),
    ],
    never_sees: [([head, referee, judge], "select password_hash from official")],
    refused: [
      (judge, "GET /waiting"),
      (judge, "GET /review"),
      (judge, "/review/meets/*"),
      (judge, "GET /meets/:meet_id/results.csv"),
      (judge, "GET /meets/:meet_id/events/:number/results.csv"),
      (referee, "/officials/*"),
    ],
  }
}

// This finds each route by itself, including any that's added later.
test "no route lets an official act above their role" {
  set_time_limit(5m)
  access_test.run(
    with_server,
    set_up_crew,
    [
      :shared("/*"),
      // These would sign out the people who are being tried, so they have scenes of their own.
      :untested("POST /password"),
      :untested("POST /session/end-others"),
      :untested("POST /review/end-others"),
    ],
    read_rows: test_db.rows,
  )
}
