// What an official reports after an exchange was recorded has to reach a referee.
import json
import keys { FakeKeys }
import server/scenarios
import ./scenes { Pool, try_doubt, try_form, with_pool }

with scenarios, Keys, KeyChecks = FakeKeys.with_keys([("DATABASE_URL", "".bytes)])

// Enters a relay of two legs, so that its one exchange decides it.
fn enter_pair(pool: Pool, lane: Int = 1) -> Int {
  entry = json.object().put("event", 1).put("heat", 1).put("lane", lane).put("team", "Otters")
  pool.referee.post("/meets/{pool.meet}/relays", entry.put("legs", 2).finish()).int_at("id")
}

// The export's result and early exchanges, for the meet's last relay.
fn exported(pool: Pool) -> Text {
  pool.referee.get("/meets/{pool.meet}/results.csv").body.trim().split_text("Otters,").last()
    else panic("a split has a part")
}

// ## A doubt that comes after the referee has looked

test "a page that was opened before a doubt can't settle it, and leads to one that can" {
  with_pool(pool => {
    jim = scenes.add_official(pool.head, "jim", "judge")
    id = pool.record(enter_pair(pool), 1, `{"departure":2500}`).int_at("id")
    stale = pool.referee.get("/review").body
    expect try_doubt(jim, id, "I saw her leave before the touch").status() == 200

    refused = try_form(pool.referee, stale, id, "legal")
    expect refused.status() == 409 and refused.contains("a doubt has come in since")
    expect refused.contains("<a href='/review'>")
    expect pool.judge.get("/exchanges/{id}").int_at("reviews.size") == 0
    expect exported(pool) == "pending,"

    fresh = pool.referee.get("/review").body
    expect fresh.contains("Doubted by jim: <q>I saw her leave before the touch</q>")
    expect try_form(pool.referee, fresh, id, "early").status() == 303
    expect exported(pool) == "disqualified,1"
  })
}
