import keys { FakeKeys }
import server/scenarios
import ./scenes { early_times, legal_times, no_touch, try_doubt, try_review, with_pool }

with scenarios, Keys, KeyChecks = FakeKeys.with_keys([("DATABASE_URL", "".bytes)])

test "referees are listed every exchange that's waiting, and no other" {
  with_pool(pool => {
    var waiting = List<Int>(), lane = 0
    for readings in [legal_times, early_times, no_touch] {
      for is_doubted in [false, true] {
        for is_reviewed in [false, true] {
          lane += 1
          id = pool.record(pool.enter(lane: lane), 1, readings).int_at("id")
          if is_doubted { expect try_doubt(pool.judge, id).status() == 200 }
          if is_reviewed {
            expect try_review(pool.referee, id, "legal", doubt_seen: is_doubted).status() == 201
          }

          if pool.judge.get("/exchanges/{id}").text_at("standing") == "waiting" { waiting.push(id) }
        }
      }
    }

    first = pool.referee.get("/waiting?limit=3")
    rest = pool.referee.get("/waiting?after={first.text_at("next")}")
    expect waiting.size == 4 and rest.int_at("items.size") == 1
    for i in 0..3 { expect first.int_at("items.{i}.exchange.id") == waiting[i] }
    expect rest.int_at("items.0.exchange.id") == waiting[3] and rest.int_at("items.0.lane") == 11
    expect pool.judge.get("/waiting").status() == 403
  })
}
