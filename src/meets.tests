import keys { FakeKeys }
import tasks
import server/scenarios
import ./scenes { breaks, is_saved, open_meet, try_enter, with_pool }

with scenarios, Keys, KeyChecks = FakeKeys.with_keys([("DATABASE_URL", "".bytes)])

test "the head referee states a meet's tolerance, in whole hundredths" {
  with_pool(pool => {
    expect pool.judge.get("/meets").int_at("items.0.tolerance") == 3
    expect pool.referee.post("/meets", `{"name":"Gala","tolerance":3}`).status() == 403
    for body in [
      `{"name":"Gala"}`,
      `{"name":"Gala","tolerance":-1}`,
      `{"name":"Gala","tolerance":0.03}`,
      `{"name":" ","tolerance":3}`,
      `{"name":"\u200b","tolerance":3}`,
    ] {
      expect pool.head.post("/meets", body).status() == 400
    }

    expect breaks("tolerance_is_fixed", "update meet set tolerance = 4")
    expect is_saved("update meet set name = 'Gala'")
  })
}

test "referees enter relays, which are listed by meet in the order of the program" {
  with_pool(pool => {
    _ = (pool.enter(10), pool.enter(2))
    expect try_enter(pool.referee, open_meet(pool.head, 0), 2).status() == 201
    expect try_enter(pool.judge, pool.meet, 3).status() == 403
    expect try_enter(pool.referee, 99, 3).status() == 404
    expect try_enter(pool.referee, pool.meet, 3, "\u{200b}").status() == 400

    listed = pool.judge.get("/meets/{pool.meet}/relays")
    expect listed.int_at("items.size") == 2 and listed.int_at("items.0.legs") == 4
    expect listed.int_at("items.0.lane") == 2 and listed.int_at("items.1.lane") == 10
  })
}

test "when two relays are entered in one lane at once, only one gets it" {
  with_pool(pool => {
    referees = [pool.head, pool.referee]
    statuses = tasks.map_index(2, i => try_enter(referees[i], pool.meet, 4).status())
    expect statuses.sorted() == [201, 409]
  })
}

test "the database refuses to lose a relay, change its meet, strand an exchange or share a lane" {
  with_pool(pool => {
    _ = pool.record(pool.enter(1), 2, scenes.legal_times)
    _ = (pool.enter(2), open_meet(pool.head, 0))

    expect breaks("exchange_stays_between_legs", "update relay set legs = 2 where lane = 1")
    expect is_saved("update relay set legs = 3 where lane = 1")
    expect breaks("relay_keeps_its_meet", "update relay set meet_id = 2 where lane = 1")
    expect breaks("relay_keeps_its_meet", "update relay set id = 9 where lane = 2")
    expect breaks("relay_is_kept", "delete from relay where lane = 2")
    expect breaks("relay_meet_id_event_heat_lane_key", "update relay set lane = 2 where lane = 1")
    expect is_saved("update relay set event = 2, heat = 2, lane = 2, team = 'Eels' where lane = 1")
  })
}
