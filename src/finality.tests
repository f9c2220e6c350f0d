// While an event is final, its export never changes.
import keys { FakeKeys }
import sql
import tasks
import server/scenarios { Reply }
import ./scenes {
  Pool, Swum, breaks, clean, is_conflict, is_saved, no_touch, scratched, timed, try_correct_entry,
  try_correct_finish, try_doubt, try_final, try_reopen, try_review, with_pool,
}

with scenarios, Keys, KeyChecks = FakeKeys.with_keys([("DATABASE_URL", "".bytes)])

const pad_report: Str = `{"touch":2500,"departure":2510,"pad_failed":true}`

test "a final event refuses every change until it's reopened" {
  with_pool(pool => {
    _ = (pool.swim(1, 1, 4, "Otters", 10320), pool.swim(1, 2, 3, "Orcas", 10320))
    (seals, rays) = (pool.swim(1, 1, 5, "Seals", 10290), pool.swim(1, 2, 4, "Rays", 10455))
    eels = pool.enter(1, 1, 3, "Eels", legs: 2)
    _ = (pool.finish(eels, scratched), try_correct_finish(pool.referee, rays.relay, timed(10255)))
    rows = pool.event_rows(1).map(row => row.replace("provisional", "final"))
    for _ in 0..2 { expect try_final(pool.referee, pool.meet, 1).status() == 200 }

    for reply in [
      try_doubt(pool.judge, seals.exchange),
      pool.record(seals.relay, 1, pad_report),
      try_review(pool.referee, seals.exchange, "early"),
      pool.record(eels, 1, clean),
      try_correct_finish(pool.referee, rays.relay, timed(10200), corrections_seen: 1),
      pool.try_enter(1, 3, 1, "Cod", legs: 2),
      // Each of these would otherwise get another 409.
      pool.try_enter(1, 1, 4, "Cod", legs: 2),
      pool.record(seals.relay, 1, no_touch),
      try_review(pool.referee, seals.exchange, "early", reviews_seen: 1),
      pool.finish(rays.relay, timed(10255)),
      try_correct_finish(pool.referee, rays.relay, timed(10200)),
    ] {
      expect is_conflict(reply, "event_final")
    }

    expect pool.record(seals.relay, 1, clean).status() == 200
    expect pool.finish(seals.relay, timed(10290)).status() == 200
    expect pool.finish(rays.relay, timed(10455)).int_at("current.time") == 10255
    expect pool.try_enter(2, 1, 4, "Otters", legs: 2).status() == 201
    expect pool.at_new_meet().try_enter(lane: 4).status() == 201
    expect pool.event_rows(1) == rows

    expect try_reopen(pool.head, pool.meet, 1).int_at("history.size") == 2
    expect try_review(pool.referee, rays.exchange, "early").status() == 201
    expect pool.event_rows(1) == [
      "1,1,5,Seals,10290,legal,,provisional",
      "2,1,4,Otters,10320,legal,,provisional",
      "2,2,3,Orcas,10320,legal,,provisional",
      ",1,3,Eels,,scratched,,provisional",
      ",2,4,Rays,,disqualified,1,provisional",
    ]
  })
}

test "a final event takes a late pad report again, but no first finish or second doubt" {
  with_pool(pool => {
    relay = pool.enter()
    id = pool.record(relay, 1, clean).int_at("id")
    expect pool.record(relay, 1, pad_report).status() == 202
    reviewed = try_review(pool.referee, id, "early", doubt_seen: true)
    expect try_final(pool.referee, pool.meet, 1).status() == 200

    repeated = pool.record(relay, 1, pad_report)
    expect repeated.status() == 202 and repeated.body == reviewed.body
    expect is_conflict(try_doubt(pool.judge, id), "event_final")
    expect is_conflict(pool.finish(relay, timed(10320)), "event_final")
    expect try_correct_finish(pool.referee, relay, timed(10320)).status() == 404
    expect pool.record(relay, 4, clean).status() == 404
  })
}

test "no entry is corrected in a final event, or moved in or out, until it's reopened" {
  with_pool(pool => {
    (seals, _) = (pool.swim(1, 1, 5, "Seals", 10290).relay, pool.swim(1, 1, 4, "Otters", 10320))
    cod = pool.swim(2, 1, 4, "Cod", 10100).relay
    expect try_final(pool.referee, pool.meet, 1).status() == 200
    rows = (pool.event_rows(1), pool.event_rows(2))

    for (relay, fields) in [
      (seals, `{"team":"Sea Lions"}`),
      (seals, `{"heat":2}`),
      (seals, `{"lane":6}`),
      (seals, `{"legs":3}`),
      (seals, `{"event":3}`),
      (cod, `{"event":1,"lane":6}`),
      // Each of these would otherwise get `lane_taken`.
      (seals, `{"lane":4}`),
      (seals, `{"event":2,"lane":4}`),
      (cod, `{"event":1}`),
    ] {
      expect is_conflict(try_correct_entry(pool.head, relay, fields), "event_final")
    }

    expect try_correct_entry(pool.referee, seals, `{"event":1,"team":"Seals"}`).status() == 200
    expect try_correct_entry(pool.referee, seals, `{"lane":-1}`).status() == 400
    expect try_correct_entry(pool.judge, seals, `{"lane":6}`).status() == 403
    expect (pool.event_rows(1), pool.event_rows(2)) == rows

    expect try_reopen(pool.head, pool.meet, 1).status() == 200
    expect try_correct_entry(pool.referee, seals, `{"event":3}`).status() == 200
    expect try_correct_entry(pool.referee, cod, `{"event":1,"lane":6}`).status() == 200
    expect pool.event_rows(1)
      == ["1,1,6,Cod,10100,legal,,provisional", "2,1,4,Otters,10320,legal,,provisional"]
  })
}

test "a request that's repeated under its idempotency key gets its reply, even once it's final" {
  with_pool(pool => {
    seals = pool.swim(1, 1, 5, "Seals", 10290)
    tablet = pool.referee.with_header("idempotency-key", "k")
    corrected = try_correct_finish(tablet, seals.relay, timed(10255))
    expect try_final(pool.referee, pool.meet, 1).status() == 200
    again = try_correct_finish(tablet, seals.relay, timed(10255))
    expect again.status() == 201 and again.body == corrected.body
  })
}

// ## Races

type Change = doubt | pad_report | entry | recording | review | correction | finish

// Seals are legal, and Eels are disqualified, with an exchange unrecorded and no finish.
fn send(pool: Pool, change: Change, seals: Swum, eels: Int) -> Reply {
  match change {
    :doubt => try_doubt(pool.judge, seals.exchange)
    :pad_report => pool.record(seals.relay, 1, pad_report)
    :entry => pool.try_enter(8, 1, 6, "Cod", legs: 2)
    :recording => pool.record(eels, 2, no_touch)
    :review => try_review(pool.head, seals.exchange, "early")
    :correction => try_correct_finish(pool.head, seals.relay, timed(10255))
    :finish => pool.finish(eels, scratched)
  }
}

test "a change that races the making final is either in the final results or refused" {
  set_time_limit(5m)
  change = each(Change.all)
  with_pool(pool => {
    seals = pool.swim(8, 1, 5, "Seals", 10290)
    eels = pool.enter(8, 1, 3, "Eels", legs: 4)
    _ = try_review(pool.referee, pool.record(eels, 1, clean).int_at("id"), "early")
    before = pool.event_rows(8).map(row => row.replace("provisional", "final"))

    (changed, (made, seen)) = simulate(
      only: [],
      () => tasks.all(
        () => send(pool, change, seals, eels),
        () => (try_final(pool.referee, pool.meet, 8), pool.event_rows(8)),
      ),
    )

    is_unsettling = change is :doubt | :pad_report | :entry | :recording
    if changed.status() == 409 {
      expect is_conflict(changed, "event_final") and made.status() == 200 and seen == before
    } else {
      expect changed.status() is 200 | 201 | 202
      expect if is_unsettling { is_conflict(made, "not_settled") } else { made.status() == 200 }
    }

    expect pool.event_rows(8) == seen
    expect seen.all(row => row.ends_with(",final") == (made.status() == 200))
  })
}

test "an export that's read during such a race is never both pending and final" {
  with_pool(pool => {
    seals = pool.swim(8, 1, 5, "Seals", 10290)
    replies = simulate(only: [], () => tasks.map_index(3, i => match i {
      0 => try_doubt(pool.judge, seals.exchange)
      1 => try_final(pool.referee, pool.meet, 8)
      else => pool.head.get("/meets/{pool.meet}/events/8/results.csv")
    }))

    expect replies[..2].map(reply => reply.status()).sorted() == [200, 409]
    ending = if replies[0].status() == 200 { ",pending,,provisional" } else { ",legal,,final" }
    row = replies[2].body.trim()
    expect row.ends_with(",legal,,provisional") or row.ends_with(ending)
  })
}

test "a corrected entry that races the making final is either in the final results or refused" {
  set_time_limit(5m)
  (relay, fields) = each((1, `{"team":"Sea Lions"}`), (1, `{"event":7}`), (3, `{"event":8}`))
  with_pool(pool => {
    _ = (pool.swim(8, 1, 5, "Seals", 10290), pool.swim(8, 1, 4, "Otters", 10320))
    _ = pool.swim(9, 1, 3, "Cod", 10100)
    before = pool.event_rows(8).map(row => row.replace("provisional", "final"))

    (changed, (made, seen)) = simulate(
      only: [],
      () => tasks.all(
        () => try_correct_entry(pool.head, relay, fields),
        () => (try_final(pool.referee, pool.meet, 8), pool.event_rows(8)),
      ),
    )

    expect made.status() == 200 and pool.event_rows(8) == seen
    expect if seen == before {
      is_conflict(changed, "event_final")
    } else {
      changed.status() == 200
    }
  })
}

// The doubt may have checked the event that Cod are leaving, and not the one that's made final.
test "a relay that's doubted as it's moved never leaves a final event pending" {
  set_time_limit(5m)
  with_pool(pool => {
    (_, cod) = (pool.swim(8, 1, 5, "Seals", 10290), pool.swim(9, 1, 3, "Cod", 10100))
    replies = simulate(only: [], () => tasks.map_index(3, i => match i {
      0 => try_doubt(pool.judge, cod.exchange)
      1 => try_correct_entry(pool.head, cod.relay, `{"event":8}`)
      else => try_final(pool.referee, pool.meet, 8)
    }))

    // Whichever comes last is refused, and the other two are saved.
    statuses = replies.map(reply => reply.status())
    expect statuses.sorted() == [200, 200, 409]
    (code, rows): (Str, List<Text>) = if statuses[0] == 409 {
      ("event_final", ["1,1,3,Cod,10100,legal,,final", "2,1,5,Seals,10290,legal,,final"])
    } else if statuses[1] == 409 {
      ("event_final", ["1,1,5,Seals,10290,legal,,final"])
    } else {
      ("not_settled", [",1,5,Seals,10290,legal,,provisional", ",1,3,Cod,,pending,,provisional"])
    }

    expect replies.any(reply => is_conflict(reply, code)) and pool.event_rows(8) == rows
  })
}

// ## The database's own check

// Each would change Seals, who are relay 1, or Eels, who are relay 2.
fn statement(change: Change) -> sql.Statement {
  match change {
    :doubt | :pad_report => "update exchange set doubt = 'Splash', doubted_by = 'jo' where id = 1"
    :entry =>
      "insert into relay (meet_id, event, heat, lane, team, legs) values (1, 8, 2, 1, 'Cod', 2)"
    :recording => """
      insert into exchange (relay_id, number, pad_failed, ruling, recorded_by)
      values (2, 2, true, 'referred', 'jo')
      """
    :review => """
      insert into review (exchange_id, number, verdict, reason, referee)
      values (1, 1, 'early', 'Seen on video', 'ray')
      """
    :correction => """
      insert into correction (relay_id, number, time, reason, referee)
      values (1, 1, 10255, 'Backup watch', 'ray')
      """
    :finish => "insert into finish (relay_id, time, recorded_by) values (2, 10320, 'jo')"
  }
}

test "the database refuses any program's change to a final event" {
  with_pool(pool => {
    _ = pool.swim(8, 1, 5, "Seals", 10290)
    eels = pool.enter(8, 1, 3, "Eels", legs: 4)
    _ = try_review(pool.referee, pool.record(eels, 1, clean).int_at("id"), "early")
    expect try_final(pool.referee, pool.meet, 8).status() == 200
    for change in Change.all { expect breaks("final_event_is_fixed", statement(change)) }

    expect try_reopen(pool.head, pool.meet, 8).status() == 200
    for change in Change.all { expect is_saved(statement(change)) }
  })
}

test "the database refuses to correct an entry in a final event, or to move one in or out" {
  with_pool(pool => {
    _ = (pool.swim(8, 1, 5, "Seals", 10290), pool.swim(9, 1, 4, "Cod", 10320))
    expect try_final(pool.referee, pool.meet, 8).status() == 200
    corrections: List<sql.Statement> = [
      "update relay set team = 'Sea Lions' where id = 1",
      "update relay set heat = 2 where id = 1",
      "update relay set lane = 6 where id = 1",
      "update relay set legs = 3 where id = 1",
      "update relay set event = 7 where id = 1",
      "update relay set event = 8 where id = 2",
    ]
    for correction in corrections { expect breaks("final_entries_are_fixed", correction) }
    expect is_saved("update relay set event = 10 where id = 2")

    expect try_reopen(pool.head, pool.meet, 8).status() == 200
    for correction in corrections { expect is_saved(correction) }
  })
}
