import keys { FakeKeys }
import server/scenarios
import ./scenes {
  Pool, clean, did_not_finish, early_times, is_conflict, jumped, legal_times, no_touch, scratched,
  timed, try_correct_finish, try_doubt, try_review, with_pool,
}

with scenarios, Keys, KeyChecks = FakeKeys.with_keys([("DATABASE_URL", "".bytes)])

// Returns the ids of the exchanges.
fn record_all(pool: Pool, relay: Int, readings: [Str]) -> List<Int> {
  var ids = List<Int>()
  for i, sent in readings { ids.push(pool.record(relay, i + 1, sent).int_at("id")) }
  ids
}

test "the results have each of the meet's relays, in the order of the program" {
  with_pool(pool => {
    expect pool.meet_rows().is_empty()
    _ = record_all(pool, pool.enter(lane: 10, team: `Otters, "B"`), [
      legal_times,
      legal_times,
      legal_times,
    ])
    _ = record_all(pool, pool.enter(lane: 2, team: "Sälar"), [
      early_times,
      legal_times,
      early_times,
    ])
    _ = record_all(pool, pool.enter(lane: 3, team: "Eels"), [legal_times, legal_times])
    _ = record_all(pool, pool.enter(lane: 4, team: "Rays"), [no_touch, early_times])
    _ = pool.enter(lane: 5, team: "Orcas")
    _ = record_all(pool, pool.enter(0, 2, 7, "Pair", legs: 2), [legal_times])
    _ = record_all(pool, pool.at_new_meet().enter(), [early_times])

    expect pool.meet_rows() == [
      "0,2,7,Pair,legal,",
      "1,1,2,Sälar,disqualified,1 3",
      "1,1,3,Eels,pending,",
      "1,1,4,Rays,disqualified,2",
      "1,1,5,Orcas,pending,",
      `1,1,10,"Otters, ""B""",legal,`,
    ]
  })
}

test "a result waits for the referees, and follows their latest word" {
  with_pool(pool => {
    ids = record_all(pool, pool.enter(), [legal_times, no_touch, early_times])
    expect pool.meet_rows() == ["1,1,1,Otters,disqualified,3"]
    _ = try_doubt(pool.judge, ids[2])
    expect pool.meet_rows() == ["1,1,1,Otters,pending,"]
    _ = try_review(pool.referee, ids[2], "legal", doubt_seen: true)
    expect pool.meet_rows() == ["1,1,1,Otters,pending,"]
    _ = try_review(pool.referee, ids[1], "legal")
    expect pool.meet_rows() == ["1,1,1,Otters,legal,"]
    _ = try_review(pool.head, ids[1], "early", reviews_seen: 1)
    expect pool.meet_rows() == ["1,1,1,Otters,disqualified,2"]
  })
}

test "a relay's latest finish says if it has no time, once its exchanges are decided" {
  with_pool(pool => {
    relay = pool.enter()
    _ = pool.finish(pool.enter(lane: 2), timed(10320))
    _ = pool.finish(relay, scratched)
    expect pool.meet_rows() == ["1,1,1,Otters,scratched,", "1,1,2,Otters,pending,"]
    ids = record_all(pool, relay, [legal_times, no_touch, legal_times])
    expect pool.meet_rows()[0] == "1,1,1,Otters,pending,"
    _ = try_review(pool.referee, ids[1], "legal")
    expect pool.meet_rows()[0] == "1,1,1,Otters,scratched,"
    _ = try_correct_finish(pool.referee, relay, timed(10320))
    expect pool.meet_rows()[0] == "1,1,1,Otters,legal,"
    _ = try_correct_finish(pool.referee, relay, did_not_finish, corrections_seen: 1)
    expect pool.meet_rows()[0] == "1,1,1,Otters,did_not_finish,"
    _ = try_review(pool.referee, ids[0], "early")
    expect pool.meet_rows() == ["1,1,1,Otters,disqualified,1", "1,1,2,Otters,pending,"]
  })
}

test "only a referee downloads the results" {
  with_pool(pool => {
    path = "/meets/{pool.meet}/results.csv"
    expect pool.judge.get(path).status() == 403
    expect pool.head.get(path).header("content-type") == "text/csv; charset=utf-8"
    expect pool.head.get("/meets/99/results.csv").status() == 404
  })
}

// ## An event's results

test "places run across the heats, wait for every relay, and follow a correction" {
  with_pool(pool => {
    _ = pool.swim(1, 2, 3, "Orcas", 10320)
    _ = pool.swim(1, 1, 4, "Otters", 10320)
    _ = pool.swim(1, 1, 5, "Seals", 10290)
    rays = pool.swim(1, 2, 4, "Rays", 10455).relay
    placed: List<Text> = [
      "1,1,5,Seals,10290,legal,,provisional",
      "2,1,4,Otters,10320,legal,,provisional",
      "2,2,3,Orcas,10320,legal,,provisional",
      "4,2,4,Rays,10455,legal,,provisional",
    ]
    expect pool.event_rows(1) == placed

    eels = pool.enter(1, 1, 3, "Eels", legs: 2)
    expect pool.event_rows(1)
      == placed.map(row => "{row[1..]}") + [",1,3,Eels,,pending,,provisional"]
    expect pool.finish(eels, scratched).status() == 200
    expect pool.event_rows(1) == placed + [",1,3,Eels,,scratched,,provisional"]
    expect pool.meet_rows()[0] == "1,1,3,Eels,scratched,"

    expect is_conflict(pool.finish(rays, timed(10255)), "already_recorded")
    expect try_correct_finish(pool.referee, rays, timed(10255)).status() == 201
    expect is_conflict(try_correct_finish(pool.referee, rays, timed(10200)), "already_corrected")
    expect pool.finish(rays, timed(10455)).int_at("current.time") == 10255
    expect pool.event_rows(1) == [
      "1,2,4,Rays,10255,legal,,provisional",
      "2,1,5,Seals,10290,legal,,provisional",
      "3,1,4,Otters,10320,legal,,provisional",
      "3,2,3,Orcas,10320,legal,,provisional",
      ",1,3,Eels,,scratched,,provisional",
    ]
  })
}

test "a disqualified relay has neither a place nor a time, and nor does another event's count" {
  with_pool(pool => {
    _ = pool.swim(3, 1, 4, "Pike", 9900, jumped)
    _ = pool.swim(3, 1, 5, "Carp", 10100)
    _ = pool.swim(4, 1, 1, "Another event", 9000)
    _ = pool.at_new_meet().swim(3, 1, 1, "Another meet", 9000)
    expect pool.event_rows(3)
      == ["1,1,5,Carp,10100,legal,,provisional", ",1,4,Pike,,disqualified,1,provisional"]
  })
}

test "an event's export needs both a relay's time and its exchanges to clear it" {
  with_pool(pool => {
    _ = pool.record(pool.enter(6, 1, 1, "Bass", legs: 2), 1, clean)
    _ = pool.finish(pool.enter(6, 1, 2, "Cod", legs: 2), timed(10000))
    expect pool.event_rows(6)
      == [",1,1,Bass,,pending,,provisional", ",1,2,Cod,,pending,,provisional"]
    expect pool.meet_rows() == ["6,1,1,Bass,legal,", "6,1,2,Cod,pending,"]
  })
}

test "only a referee downloads an event's results, and only if it has a relay" {
  with_pool(pool => {
    _ = pool.enter()
    path = "/meets/{pool.meet}/events/1/results.csv"
    expect pool.judge.get(path).status() == 403
    expect pool.head.get(path).header("content-type") == "text/csv; charset=utf-8"
    for other in ["1/events/7", "1/events/-1", "1/events/4294967297", "99/events/1"] {
      expect pool.head.get("/meets/{other}/results.csv").status() == 404
    }
  })
}

test "an export downloads under the number of its meet, and of its event" {
  with_pool(pool => {
    _ = pool.swim(3, 1, 4, "Otters", 10320)
    for (path, name) in [
      ("/meets/1/results.csv", "meet-1-results.csv"),
      ("/meets/1/events/3/results.csv", "meet-1-event-3-results.csv"),
    ] {
      disposition = pool.referee.get(path).header("content-disposition")
      expect disposition.starts_with("attachment; filename=\"{name}\"")
    }
  })
}
