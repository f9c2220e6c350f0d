// Referees enter relays, and correct their entries. What that does in a final event is in
// finality.tests.
import json
import keys { FakeKeys }
import tasks
import server/scenarios
import ./scenes {
  Pool, add_official, breaks, clean, is_conflict, is_conflict_saying, is_saved, jumped, no_touch,
  open_meet, scratched, timed, try_correct_entry, try_correct_finish, try_doubt, try_final,
  try_form, try_form_at, try_reopen, try_review, with_pool,
}

with scenarios, Keys, KeyChecks = FakeKeys.with_keys([("DATABASE_URL", "".bytes)])

fn listed(pool: Pool, field: Str = "items") -> Text {
  pool.judge.get("/meets/{pool.meet}/relays").json_at(field)
}

test "referees enter relays, which are listed by meet in the order of the program" {
  with_pool(pool => {
    _ = (pool.enter(lane: 10), pool.enter(lane: 2))
    expect pool.at_new_meet(0).try_enter(lane: 2).status() == 201
    expect pool.try_enter(lane: 3, by: pool.judge).status() == 403
    expect Pool { ..pool, meet: 99 }.try_enter(lane: 3).status() == 404
    expect pool.try_enter(lane: 3, team: "\u{200b}").status() == 400

    listed = pool.judge.get("/meets/{pool.meet}/relays")
    expect listed.int_at("items.size") == 2 and listed.int_at("items.0.legs") == 4
    expect listed.int_at("items.0.lane") == 2 and listed.int_at("items.1.lane") == 10
  })
}

// ## Correcting an entry

test "a referee corrects a misspelt team after it has swum" {
  with_pool(pool => {
    otters = pool.swim(1, 1, 4, "Oters", 10320).relay
    expect try_correct_entry(pool.judge, otters, `{"team":"Otters"}`).status() == 403
    for _ in 0..2 {
      reply = try_correct_entry(pool.referee, otters, `{"team":"Otters"}`)
      expect reply.status() == 200 and reply.body == listed(pool, "items.0")
      expect reply.body
        == `{"id":1,"meet_id":1,"event":1,"heat":1,"lane":4,"team":"Otters","legs":2}`
    }

    expect pool.event_rows(1) == ["1,1,4,Otters,10320,legal,,provisional"]
    expect pool.meet_rows() == ["1,1,4,Otters,legal,"]
  })
}

test "a relay that's moved is ordered and placed where it now is, and frees its lane" {
  with_pool(pool => {
    (_, seals) = (pool.swim(1, 1, 4, "Otters", 10320), pool.swim(1, 1, 5, "Seals", 10320).relay)
    expect try_correct_entry(pool.referee, seals, `{"lane":3,"team":null,"legs":null}`).status()
      == 200
    expect listed(pool, "items.0.team") == `"Seals"`
    tied: List<Text> = [
      "1,1,3,Seals,10320,legal,,provisional", "1,1,4,Otters,10320,legal,,provisional",
    ]
    expect pool.event_rows(1) == tied

    refused = try_correct_entry(pool.referee, seals, `{"lane":4,"team":"Sea Lions"}`)
    expect is_conflict(refused, "lane_taken") and pool.event_rows(1) == tied

    rays = pool.swim(1, 1, 5, "Rays", 10290).relay
    expect pool.event_rows(1) == [
      "1,1,5,Rays,10290,legal,,provisional",
      "2,1,3,Seals,10320,legal,,provisional",
      "2,1,4,Otters,10320,legal,,provisional",
    ]

    _ = pool.swim(2, 1, 4, "Orcas", 10455)
    expect try_correct_entry(pool.referee, rays, `{"event":2}`).status() == 200
    expect pool.event_rows(1) == tied
    expect pool.event_rows(2)
      == ["1,1,5,Rays,10290,legal,,provisional", "2,1,4,Orcas,10455,legal,,provisional"]
  })
}

test "a correction has one or more of the five fields, within the limits of a new entry" {
  with_pool(pool => {
    seals = pool.swim(1, 1, 3, "Seals", 10320).relay
    before = listed(pool)
    for fields in [
      `{}`,
      `{"team":null}`,
      `{"event":null,"heat":null,"lane":null,"team":null,"legs":null}`,
      `{"team":" "}`,
      json.object().put("team", "水".repeat(101)).finish(),
      `{"event":100000}`,
      `{"heat":-1}`,
      `{"lane":100000}`,
      `{"legs":1}`,
      `{"legs":21}`,
      `{"lane":6,"meet_id":1}`,
    ] {
      expect try_correct_entry(pool.referee, seals, fields).status() == 400
    }

    expect try_correct_entry(pool.referee, 99, `{"lane":6}`).status() == 404
    expect listed(pool) == before

    (team, fields) = ("水".repeat(100), json.object().put("event", 0).put("heat", 99_999))
    moved = try_correct_entry(pool.head, seals, fields.put("lane", 0).put("team", team).finish())
    expect moved.status() == 200
    expect pool.event_rows(0) == ["1,99999,0,{team},10320,legal,,provisional"]
  })
}

test "a lane is taken by a scratched relay, but not by one of another heat, event or meet" {
  with_pool(pool => {
    (seals, eels) = (pool.enter(), pool.enter(lane: 2))
    expect pool.finish(eels, scratched).status() == 200
    expect is_conflict(try_correct_entry(pool.referee, seals, `{"lane":2}`), "lane_taken")

    _ = (pool.enter(1, 2, 3, "Cod", legs: 2), pool.enter(2, 1, 3, "Bass", legs: 2))
    expect pool.at_new_meet().try_enter(lane: 3).status() == 201
    expect try_correct_entry(pool.referee, seals, `{"lane":3}`).status() == 200
    for fields in [`{"heat":2}`, `{"event":2}`] {
      expect is_conflict(try_correct_entry(pool.referee, seals, fields), "lane_taken")
    }
  })
}

test "a waiting exchange follows its relay, and the event that it leaves empty is gone" {
  with_pool(pool => {
    pike = pool.enter(3, 1, 4, "Pike", legs: 2)
    id = pool.record(pike, 1, jumped).int_at("id")
    expect try_doubt(pool.judge, id).status() == 200
    exchange = pool.referee.get("/waiting").json_at("items.0.exchange")
    expect try_correct_entry(pool.referee, pike, `{"event":4,"heat":2,"lane":6}`).status() == 200

    (meet, event) = ("/meets/{pool.meet}", "/meets/{pool.meet}/events/3")
    for path in [event, "{event}/results.csv", "/review{event}"] {
      expect pool.referee.get(path).status() == 404
    }

    links = pool.referee.get("/review{meet}").body
    expect links.contains("{meet}/events/4'") and not links.contains("{meet}/events/3'")

    waiting = pool.referee.get("/waiting")
    expect ["event", "heat", "lane"].map(field => waiting.int_at("items.0.{field}")) == [4, 2, 6]
    expect waiting.json_at("items.0.exchange") == exchange
    for path in ["/review", "/review{meet}/events/4"] {
      page = pool.referee.get(path).body
      expect page.contains("Event 4, heat 2, lane 6: Pike") and page.contains("/exchanges/{id}\"")
      expect page.contains("0.40 s before") and page.contains("Doubted by jo")
    }

    expect try_review(pool.referee, id, "early", doubt_seen: true).status() == 201
    expect pool.event_rows(4) == [",2,6,Pike,,disqualified,1,provisional"]
  })
}

test "a correction leaves a relay's exchanges, doubts, reviews and finish as they were" {
  with_pool(pool => {
    pike = pool.swim(3, 1, 4, "Pike", 9900, no_touch)
    _ = try_doubt(pool.judge, pike.exchange)
    expect try_review(pool.referee, pike.exchange, "legal", doubt_seen: true).status() == 201
    expect try_correct_finish(pool.referee, pike.relay, timed(9950)).status() == 201
    paths = ["/relays/{pike.relay}/exchanges", "/relays/{pike.relay}/finish"]
    before = paths.map(path => pool.judge.get(path).body)

    fields = `{"event":4,"heat":2,"lane":6,"team":"Perch"}`
    expect try_correct_entry(pool.referee, pike.relay, fields).status() == 200
    expect paths.map(path => pool.judge.get(path).body) == before
    expect pool.event_rows(4) == ["1,2,6,Perch,9950,legal,,provisional"]
  })
}

test "an event's page that was left open can't decide for a relay that has moved away" {
  with_pool(pool => {
    pike = pool.swim(3, 1, 4, "Pike", 9900, no_touch)
    path = "/review/meets/{pool.meet}/events/3"
    stale = pool.referee.get(path).body
    expect try_correct_entry(pool.head, pike.relay, `{"event":4}`).status() == 200

    refused = try_form_at(pool.referee, stale, "{path}/exchanges/{pike.exchange}", "early")
    expect refused.status() == 404
    expect pool.event_rows(4) == [",1,4,Pike,,pending,,provisional"]
  })
}

test "a card that was left open can't decide for a relay whose entry has changed" {
  (path, back) = each(
    ("/review", "<a href='/review'>"),
    ("/review/meets/1/events/5", "<a href='/review/meets/1/events/5'>"),
  )

  with_pool(pool => {
    pike = pool.swim(5, 1, 4, "Pike", 9900, `{"departure":2500}`)
    (stale, action) = (pool.referee.get(path).body, "{path}/exchanges/{pike.exchange}")
    expect try_correct_entry(pool.head, pike.relay, `{"lane":5,"team":"Cod"}`).status() == 200

    refused = try_form_at(pool.referee, stale, action, "early")
    expect is_conflict_saying(refused, "entry has changed")
    expect refused.contains(back)
    expect pool.judge.get("/exchanges/{pike.exchange}").int_at("reviews.size") == 0
    expect pool.event_rows(5) == [",1,5,Cod,,pending,,provisional"]

    expect try_form_at(pool.referee, pool.referee.get(path).body, action, "early").status() == 303
    expect pool.event_rows(5) == [",1,5,Cod,,disqualified,1,provisional"]
  })
}

// A browser would alter a line break in a form's field, and the others are easily taken as one.
test "a card tells its team from any other, whatever their names have in them" {
  names = ["O'Neil \"A\" <&>", "Sea\nBass", "Sea\r\nBass", "Sea Bass", "Sea+Bass", "Sea Bass "]
  with_pool(pool => {
    for lane, name in names {
      swum = pool.swim(1, 1, lane, name, 9900, no_touch)
      page = pool.referee.get("/review").body
      for other in names.filter(other => other != name) + [name] {
        _ = try_correct_entry(pool.head, swum.relay, json.object().put("team", other).finish())
        reply = try_form(pool.referee, page, swum.exchange, "early")
        expect reply.status() == if other == name { 303 } else { 409 }
      }
    }
  })
}

test "a form that doesn't say which entry its card showed can't decide" {
  with_pool(pool => {
    id = pool.swim(5, 1, 4, "Pike", 9900, no_touch).exchange
    for path in ["/review", "/review/meets/{pool.meet}/events/5"] {
      refused = pool.referee.post("{path}/exchanges/{id}", "verdict=early&reason=Jumped", :form)
      expect is_conflict_saying(refused, "entry has changed")
    }
  })
}

test "an event's history stays with its number" {
  with_pool(pool => {
    (pike, events) = (pool.swim(3, 1, 4, "Pike", 9900).relay, "/meets/{pool.meet}/events")
    _ = try_final(pool.referee, pool.meet, 3)
    reopened = try_reopen(pool.head, pool.meet, 3)
    expect try_correct_entry(pool.referee, pike, `{"event":4}`).status() == 200
    expect pool.judge.get("{events}/3").status() == 404
    expect try_final(pool.referee, pool.meet, 3).status() == 404
    expect pool.judge.get("{events}/4").int_at("history.size") == 0

    expect try_correct_entry(pool.referee, pike, `{"event":3}`).status() == 200
    expect pool.judge.get("{events}/3").body == reopened.body
  })
}

test "a correction that's repeated under its idempotency key doesn't undo a later one" {
  with_pool(pool => {
    (relay, tablet) = (pool.enter(), pool.referee.with_header("idempotency-key", "k"))
    first = try_correct_entry(tablet, relay, `{"lane":2}`)
    expect try_correct_entry(pool.head, relay, `{"lane":3}`).status() == 200
    again = try_correct_entry(tablet, relay, `{"lane":2}`)
    expect again.status() == 200 and again.body == first.body
    expect listed(pool, "items.0.lane") == "3"
  })
}

// ## The number of legs

test "a relay that was entered with too many legs is placed once that's corrected" {
  with_pool(pool => {
    pairs = pool.enter(7, 1, 4, "Pairs", legs: 4)
    _ = (pool.record(pairs, 1, clean), pool.finish(pairs, timed(5200)))
    _ = pool.swim(7, 1, 5, "Seals", 5300)
    expect pool.event_rows(7)
      == [",1,5,Seals,5300,legal,,provisional", ",1,4,Pairs,,pending,,provisional"]

    corrected = try_correct_entry(pool.referee, pairs, `{"legs":2}`)
    expect corrected.status() == 200 and corrected.int_at("legs") == 2
    expect pool.event_rows(7)
      == ["1,1,4,Pairs,5200,legal,,provisional", "2,1,5,Seals,5300,legal,,provisional"]

    expect try_final(pool.referee, pool.meet, 7).status() == 200
    expect is_conflict(try_correct_entry(pool.referee, pairs, `{"legs":4}`), "event_final")
    expect try_correct_entry(pool.referee, pairs, `{"legs":2}`).status() == 200
  })
}

test "a relay that was entered with too few legs takes the rest of its exchanges, and keeps them" {
  with_pool(pool => {
    fours = pool.swim(8, 1, 4, "Fours", 10320).relay
    expect try_correct_entry(pool.referee, fours, `{"legs":4}`).status() == 200
    expect pool.event_rows(8) == [",1,4,Fours,,pending,,provisional"]
    expect pool.record(fours, 2, `{"touch":5140,"departure":5100}`).status() == 200
    expect pool.event_rows(8) == [",1,4,Fours,,disqualified,2,provisional"]

    before = listed(pool)
    refused = try_correct_entry(pool.referee, fours, `{"legs":2,"team":"Twos"}`)
    expect is_conflict(refused, "exchange_recorded") and listed(pool) == before
  })
}

// ## Races

test "when two relays are entered in one lane at once, only one gets it" {
  with_pool(pool => {
    referees = [pool.head, pool.referee]
    statuses = tasks.map_index(2, i => pool.try_enter(lane: 4, by: referees[i]).status())
    expect statuses.sorted() == [201, 409]
  })
}

test "when two relays are moved to one lane at once, only one gets it" {
  with_pool(pool => {
    referees = [pool.referee, add_official(pool.head, "rob", "referee")]
    relays = [pool.try_enter(5, 1, 1, "Bass", legs: 2), pool.try_enter(5, 1, 2, "Cod", legs: 2)]
    replies = simulate(only: [], () => tasks.map_index(2, i => {
      try_correct_entry(referees[i], relays[i].int_at("id"), `{"lane":3}`)
    }))

    moved = replies.find_where(reply => reply.status() == 200) else panic("one was saved")
    expect is_conflict(replies[1 - moved], "lane_taken")
    expect listed(pool) == "[{relays[1 - moved].body},{replies[moved].body}]"
  })
}

test "when a relay is moved to a lane as another is entered there, only one gets it" {
  with_pool(pool => {
    bass = pool.try_enter(5, 1, 1, "Bass", legs: 2)
    (moved, entered) = simulate(
      only: [],
      () => tasks.all(
        () => try_correct_entry(pool.head, bass.int_at("id"), `{"lane":3}`),
        () => pool.try_enter(5, 1, 3, "Cod", legs: 2),
      ),
    )

    if moved.status() == 200 {
      expect is_conflict(entered, "lane_taken") and listed(pool) == "[{moved.body}]"
    } else {
      expect is_conflict(moved, "lane_taken") and listed(pool) == "[{bass.body},{entered.body}]"
    }
  })
}

test "when two referees correct different fields at once, the relay has both changes" {
  with_pool(pool => {
    rob = add_official(pool.head, "rob", "referee")
    bass = pool.enter(5, 1, 1, "Bass", legs: 2)
    (first, second) = simulate(
      only: [],
      () => tasks.all(
        () => try_correct_entry(pool.referee, bass, `{"heat":2}`),
        () => try_correct_entry(rob, bass, `{"team":"Sea Bass"}`),
      ),
    )

    expect first.status() == 200 and second.status() == 200
    expect pool.event_rows(5) == [",2,1,Sea Bass,,pending,,provisional"]
    expect [first.body, second.body].has(listed(pool, "items.0"))
  })
}

test "what's recorded as a relay is moved stays with it" {
  with_pool(pool => {
    bass = pool.enter(5, 1, 1, "Bass", legs: 2)
    replies = simulate(only: [], () => tasks.map_index(3, i => match i {
      0 => try_correct_entry(pool.referee, bass, `{"event":6,"lane":2}`)
      1 => pool.record(bass, 1, clean)
      else => pool.finish(bass, timed(10320))
    }))

    expect replies.all(reply => reply.status() == 200)
    expect pool.event_rows(6) == ["1,1,2,Bass,10320,legal,,provisional"]
  })
}

test "a decision that races a correction is saved first, or is refused" {
  with_pool(pool => {
    pike = pool.swim(5, 1, 4, "Pike", 9900, no_touch)
    page = pool.referee.get("/review").body
    (decided, seen) = simulate(
      only: [],
      () => tasks.all(
        () => try_form(pool.referee, page, pike.exchange, "early"),
        () => {
          expect try_correct_entry(pool.head, pike.relay, `{"team":"Cod"}`).status() == 200
          pool.event_rows(5)
        },
      ),
    )

    // Once Cod have been seen without the decision, it can't land on them.
    expect pool.event_rows(5) == seen
    expect if decided.status() == 303 {
      seen == [",1,4,Cod,,disqualified,1,provisional"]
    } else {
      decided.contains("entry has changed") and seen == [",1,4,Cod,,pending,,provisional"]
    }
  })
}

test "when a relay loses a leg as its last exchange is recorded, only one of them is saved" {
  with_pool(pool => {
    fours = pool.enter(lane: 4)
    (corrected, recorded) = simulate(
      only: [],
      () => tasks.all(
        () => try_correct_entry(pool.referee, fours, `{"legs":3}`),
        () => pool.record(fours, 3, clean),
      ),
    )

    exchanges = pool.judge.get("/relays/{fours}/exchanges").int_at("items.size")
    if corrected.status() == 200 {
      expect recorded.status() == 404 and exchanges == 0 and listed(pool, "items.0.legs") == "3"
    } else {
      expect is_conflict(corrected, "exchange_recorded") and recorded.status() == 200
      expect exchanges == 1 and listed(pool, "items.0.legs") == "4"
    }
  })
}

// ## The database's own checks

test "the database refuses to lose a relay, change its meet, strand an exchange or share a lane" {
  with_pool(pool => {
    _ = pool.record(pool.enter(), 2, scenes.legal_times)
    _ = (pool.enter(lane: 2), open_meet(pool.head, 0))

    expect breaks("exchange_stays_between_legs", "update relay set legs = 2 where lane = 1")
    expect is_saved("update relay set legs = 3 where lane = 1")
    expect breaks("relay_keeps_its_meet", "update relay set meet_id = 2 where lane = 1")
    expect breaks("relay_keeps_its_meet", "update relay set id = 9 where lane = 2")
    expect breaks("relay_is_kept", "delete from relay where lane = 2")
    expect breaks("relay_meet_id_event_heat_lane_key", "update relay set lane = 2 where lane = 1")
    expect is_saved("update relay set event = 2, heat = 2, lane = 2, team = 'Eels' where lane = 1")
  })
}
