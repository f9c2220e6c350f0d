// Tests of the server as a whole, and not of one module's routes.
import json
import keys { FakeKeys }
import server/access_test { Customer }
import server/scenarios { TestClient, anonymous }
import server/test_db
import ./scenes { add_official, sign_in, with_server }

// The test database accepts any client, so its password is empty.
with scenarios, Keys, KeyChecks = FakeKeys.with_keys([("DATABASE_URL", "".bytes)])

test "anyone may ask whether the server is up" {
  with_server(() => { expect anonymous().get("/healthz").status() == 200 })
}

fn decide_on(referee: TestClient, page: Str, exchange: Int, reason: Str) {
  path = "{page}/exchanges/{exchange}"
  seen = scenes.hidden_fields(referee.get(page).body, path)
  expect referee.post(path, "verdict=early&reason={reason}{seen}", :form).status() == 303
}

// Every official works at the same meets, so the two crews here only differ in their names.
fn set_up_crew(name: Str) -> Customer {
  head = sign_in("hana")
  referee = add_official(head, "{name} referee", "referee")
  judge = add_official(head, "{name} judge", "judge")
  pool = scenes.Pool { head, referee, judge, meet: scenes.open_meet(head, 3) }
  relay = pool.enter(lane: 1, team: name)
  ids = [1, 2, 3].map(number => pool.record(relay, number, scenes.no_touch).int_at("id"))
  _ = scenes.try_doubt(judge, ids[0], name)
  _ = scenes.try_review(referee, ids[0], "legal", name, doubt_seen: true)
  _ = anonymous().post("/review/sign-in", "name=hana&password=hana+at+the+pool", :form)
  decide_on(referee, "/review", ids[1], name)
  _ = pool.finish(relay, scenes.timed(10320))
  _ = scenes.try_correct_finish(referee, relay, scenes.timed(10255), name)
  absent = pool.enter(lane: 4, team: name)
  _ = pool.finish(absent, scenes.scratched)
  _ = pool.finish(pool.enter(lane: 5, team: name), scenes.did_not_finish)
  _ = scenes.try_correct_finish(referee, absent, scenes.did_not_finish, name)
  _ = scenes.try_correct_entry(
    referee,
    absent,
    `{"event":1,"heat":2,"lane":6,"team":"Eels","legs":3}`,
  )
  _ = pool.swim(2, 1, 1, name, 10290)
  _ = scenes.try_final(referee, pool.meet, 2)
  _ = scenes.try_reopen(head, pool.meet, 2, name)
  _ = referee.post("/review/meets/{pool.meet}/events/2/final", "", :form)
  _ = referee.get("/review/meets/{pool.meet}/events/2")
  undecided = pool.record(absent, 1, scenes.no_touch).int_at("id")
  decide_on(referee, "/review/meets/{pool.meet}/events/1", undecided, name)
  _ = referee.get("/meets/{pool.meet}/events/2/results.csv")
  for lane, pad_failed in [false, true] {
    readings = json.object().put("touch", 2500).put("departure", 2400).put("pad_failed", pad_failed)
    _ = pool.record(pool.enter(lane: lane + 2, team: name), 1, readings.finish())
  }

  Customer {
    people: [head, referee, judge],
    never_changes: [
      ([judge], "select * from review order by id"),
      ([judge], "select * from correction order by id"),
      ([judge], "select * from status_change order by id"),
      ([referee], "select * from status_change where action = 'reopened' order by id"),
      ([judge], "select * from relay order by id"),
      ([judge, referee], "select * from meet order by id"),
      ([judge, referee], "select name, role from official order by name"),
    ],
    never_sees: [([head, referee, judge], "select password_hash from official")],
    refused: [
      (judge, "GET /waiting"),
      (judge, "GET /review"),
      (judge, "/review/meets/*"),
      (judge, "GET /meets/:meet_id/results.csv"),
      (judge, "GET /meets/:meet_id/events/:number/results.csv"),
      (referee, "/officials/*"),
    ],
  }
}

// This finds each route by itself, including any that's added later.
test "no route lets an official act above their role" {
  set_time_limit(5m)
  access_test.run(
    with_server,
    set_up_crew,
    [
      :shared("/*"),
      // These would sign out the people who are being tried, so they have scenes of their own.
      :untested("POST /password"),
      :untested("POST /session/end-others"),
      :untested("POST /review/end-others"),
    ],
    read_rows: test_db.rows,
  )
}
