import keys { FakeKeys }
import server/scenarios
import ./scenes {
  Pool, did_not_finish, scratched, timed, try_correct, early_times, legal_times, no_touch,
  open_meet, try_doubt, try_enter, try_review, with_pool,
}

with scenarios, Keys, KeyChecks = FakeKeys.with_keys([("DATABASE_URL", "".bytes)])

// The lines after the header.
fn exported(pool: Pool) -> List<Text> {
  lines = pool.referee.get("/meets/{pool.meet}/results.csv").body.lines().map(line => "{line}")
  expect lines[0] == "event,heat,lane,team,result,early_exchanges"
  copy lines[1..]
}

// Returns the ids of the exchanges.
fn swim(pool: Pool, relay: Int, readings: [Str]) -> List<Int> {
  var ids = List<Int>()
  for i, sent in readings { ids.push(pool.record(relay, i + 1, sent).int_at("id")) }
  ids
}

test "the results have each of the meet's relays, in the order of the program" {
  with_pool(pool => {
    expect exported(pool).is_empty()
    _ = swim(pool, pool.enter(10, `Otters, "B"`), [legal_times, legal_times, legal_times])
    _ = swim(pool, pool.enter(2, "Sälar"), [early_times, legal_times, early_times])
    _ = swim(pool, pool.enter(3, "Eels"), [legal_times, legal_times])
    _ = swim(pool, pool.enter(4, "Rays"), [no_touch, early_times])
    _ = pool.enter(5, "Orcas")
    pair = `{"event":0,"heat":2,"lane":7,"team":"Pair","legs":2}`
    _ = swim(pool, pool.referee.post("/meets/{pool.meet}/relays", pair).int_at("id"), [legal_times])
    _ = swim(pool, try_enter(pool.head, open_meet(pool.head, 3), 1).int_at("id"), [early_times])

    expect exported(pool) == [
      "0,2,7,Pair,legal,",
      "1,1,2,Sälar,disqualified,1 3",
      "1,1,3,Eels,pending,",
      "1,1,4,Rays,disqualified,2",
      "1,1,5,Orcas,pending,",
      `1,1,10,"Otters, ""B""",legal,`,
    ]
  })
}

test "a result waits for the referees, and follows their latest word" {
  with_pool(pool => {
    ids = swim(pool, pool.enter(1), [legal_times, no_touch, early_times])
    expect exported(pool) == ["1,1,1,Otters,disqualified,3"]
    _ = try_doubt(pool.judge, ids[2])
    expect exported(pool) == ["1,1,1,Otters,pending,"]
    _ = try_review(pool.referee, ids[2], "legal", doubt_seen: true)
    expect exported(pool) == ["1,1,1,Otters,pending,"]
    _ = try_review(pool.referee, ids[1], "legal")
    expect exported(pool) == ["1,1,1,Otters,legal,"]
    _ = try_review(pool.head, ids[1], "early", reviews_seen: 1)
    expect exported(pool) == ["1,1,1,Otters,disqualified,2"]
  })
}

test "a relay's latest finish says if it has no time, once its exchanges are decided" {
  with_pool(pool => {
    relay = pool.enter(1)
    _ = pool.finish(pool.enter(2), timed(10320))
    _ = pool.finish(relay, scratched)
    expect exported(pool) == ["1,1,1,Otters,scratched,", "1,1,2,Otters,pending,"]
    ids = swim(pool, relay, [legal_times, no_touch, legal_times])
    expect exported(pool)[0] == "1,1,1,Otters,pending,"
    _ = try_review(pool.referee, ids[1], "legal")
    expect exported(pool)[0] == "1,1,1,Otters,scratched,"
    _ = try_correct(pool.referee, relay, timed(10320))
    expect exported(pool)[0] == "1,1,1,Otters,legal,"
    _ = try_correct(pool.referee, relay, did_not_finish, corrections_seen: 1)
    expect exported(pool)[0] == "1,1,1,Otters,did_not_finish,"
    _ = try_review(pool.referee, ids[0], "early")
    expect exported(pool) == ["1,1,1,Otters,disqualified,1", "1,1,2,Otters,pending,"]
  })
}

test "only a referee downloads the results" {
  with_pool(pool => {
    path = "/meets/{pool.meet}/results.csv"
    expect pool.judge.get(path).status() == 403
    expect pool.head.get(path).header("content-type") == "text/csv; charset=utf-8"
    expect pool.head.get("/meets/99/results.csv").status() == 404
  })
}
