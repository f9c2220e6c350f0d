import keys { FakeKeys }
import sql
import tasks
import server/scenarios
import ./scenes { breaks, early_times, is_conflict, is_saved, try_doubt, try_review, with_pool }

with scenarios, Keys, KeyChecks = FakeKeys.with_keys([("DATABASE_URL", "".bytes)])

test "a doubted ruling waits, and can't be reopened once a referee has reviewed it" {
  with_pool(pool => {
    id = pool.record(pool.enter(), 1, early_times).int_at("id")
    doubted = try_doubt(pool.judge, id)
    expect doubted.text_at("ruling") == "early" and doubted.text_at("standing") == "waiting"
    expect is_conflict(try_doubt(pool.head, id, "Me too"), "already_doubted")

    upheld = try_review(pool.referee, id, "early", doubt_seen: true)
    expect upheld.text_at("standing") == "early" and upheld.text_at("doubted_by") == "jo"
    expect upheld.text_at("doubt") == "Splash on the pad"
    expect is_conflict(try_doubt(pool.judge, id), "already_reviewed")
  })
}

test "the database refuses to alter or clear a doubt, or to add one after a review" {
  with_pool(pool => {
    relay = pool.enter()
    ids = [1, 2, 3].map(number => pool.record(relay, number, early_times).int_at("id"))
    expect try_doubt(pool.judge, ids[0]).status() == 200
    expect try_review(pool.referee, ids[1], "early").status() == 201

    // Clearing it would disqualify the team with no review.
    expect breaks("doubt_is_kept", "update exchange set doubt = null, doubted_by = null")
    expect breaks("doubt_is_kept", "update exchange set doubt = 'Nothing' where number = 1")
    expect breaks("doubt_is_kept", "update exchange set doubted_by = 'ray' where number = 1")
    expect breaks("doubt_comes_before_reviews", doubting(ids[1]))
    expect is_saved(doubting(ids[2]))
  })
}

fn doubting(exchange: Int) -> sql.Statement {
  "update exchange set doubt = 'Splash', doubted_by = 'jo' where id = {exchange}"
}

test "of a doubt and a review that race, exactly one is accepted" {
  readings = each(early_times, `{"departure":2500}`)
  with_pool(pool => {
    id = pool.record(pool.enter(), 1, readings).int_at("id")
    replies = simulate(only: [], () => tasks.map_index(2, i => {
      if i == 0 { try_doubt(pool.judge, id) } else { try_review(pool.referee, id, "legal") }
    }))

    (doubted, reviewed, stored) = (replies[0], replies[1], pool.judge.get("/exchanges/{id}"))
    if doubted.status() == 200 {
      expect is_conflict(reviewed, "doubt_not_seen")
      expect stored.body == doubted.body and stored.text_at("standing") == "waiting"
    } else {
      expect is_conflict(doubted, "already_reviewed")
      expect reviewed.status() == 201 and reviewed.text_at("standing") == "legal"
      expect stored.body == reviewed.body and not stored.contains("doubted_by")
    }
  })
}
