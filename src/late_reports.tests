// What an official reports after an exchange was recorded has to reach a referee.
import json
import keys { FakeKeys }
import tasks
import server/scenarios
import ./scenes { Pool, try_doubt, try_form, try_review, with_pool }

with scenarios, Keys, KeyChecks = FakeKeys.with_keys([("DATABASE_URL", "".bytes)])

// Enters a relay of two legs, so that its one exchange decides it.
fn enter_pair(pool: Pool, lane: Int = 1) -> Int {
  entry = json.object().put("event", 1).put("heat", 1).put("lane", lane).put("team", "Otters")
  pool.referee.post("/meets/{pool.meet}/relays", entry.put("legs", 2).finish()).int_at("id")
}

// The export's result and early exchanges, for the meet's last relay.
fn exported(pool: Pool) -> Text {
  pool.referee.get("/meets/{pool.meet}/results.csv").body.trim().split_text("Otters,").last()
    else panic("a split has a part")
}

// ## A doubt that comes after the referee has looked

test "a page that was opened before a doubt can't settle it, and leads to one that can" {
  with_pool(pool => {
    jim = scenes.add_official(pool.head, "jim", "judge")
    id = pool.record(enter_pair(pool), 1, `{"departure":2500}`).int_at("id")
    stale = pool.referee.get("/review").body
    expect try_doubt(jim, id, "I saw her leave before the touch").status() == 200

    refused = try_form(pool.referee, stale, id, "legal")
    expect refused.status() == 409 and refused.contains("a doubt has come in since")
    expect refused.contains("<a href='/review'>")
    expect pool.judge.get("/exchanges/{id}").int_at("reviews.size") == 0
    expect exported(pool) == "pending,"

    fresh = pool.referee.get("/review").body
    expect fresh.contains("Doubted by jim: <q>I saw her leave before the touch</q>")
    expect try_form(pool.referee, fresh, id, "early").status() == 303
    expect exported(pool) == "disqualified,1"
  })
}

// ## A pad that's reported failed after its time was recorded

const first_times: Str = `{"touch":2540,"departure":2500}`
const pad_report: Str = `{"touch":2540,"departure":2500,"pad_failed":true}`

test "a late pad report holds a disqualification until a referee has seen it" {
  with_pool(pool => {
    jim = scenes.add_official(pool.head, "jim", "judge")
    path = "/relays/{enter_pair(pool)}/exchanges/1"
    id = pool.judge.put(path, first_times).int_at("id")
    expect exported(pool) == "disqualified,1"

    reported = jim.put(path, pad_report)
    expect reported.status() == 202 and reported.body == jim.get("/exchanges/{id}").body
    expect reported.json_at("readings") == `{"touch":2540,"departure":2500,"pad_failed":false}`
    expect ["ruling", "recorded_by", "doubt", "doubted_by", "standing"].map(
      field => reported.text_at(field)
    ) == ["early", "jo", "The pad was reported failed.", "jim", "waiting"]
    expect pool.referee.get("/waiting").int_at("items.0.exchange.id") == id
    expect pool.referee.get("/review").contains("Doubted by jim: <q>The pad was reported failed.")
    expect exported(pool) == "pending,"

    // Neither the report nor the first readings change anything when they're sent again.
    for (sent, status) in [(pad_report, 202), (first_times, 200)] {
      again = pool.judge.put(path, sent)
      expect again.status() == status and again.body == reported.body
    }

    unaware = try_review(pool.referee, id, "legal")
    expect unaware.status() == 409 and unaware.text_at("code") == "doubt_not_seen"
    cleared = try_review(pool.referee, id, "legal", doubt_seen: true)
    expect cleared.status() == 201 and exported(pool) == "legal,"

    repeated = jim.put(path, pad_report)
    expect repeated.status() == 202 and repeated.text_at("standing") == "legal"
    expect repeated.body == cleared.body
    expect try_review(pool.referee, id, "early", reviews_seen: 1).status() == 201
  })
}

test "a late pad report with no touch holds a team that was cleared" {
  with_pool(pool => {
    relay = enter_pair(pool)
    _ = pool.record(relay, 1, `{"touch":2500,"departure":2520}`)
    expect exported(pool) == "legal,"

    reported = pool.record(relay, 1, `{"departure":2520,"pad_failed":true}`)
    expect reported.status() == 202 and reported.int_at("readings.touch") == 2500
    expect reported.text_at("ruling") == "legal" and exported(pool) == "pending,"
  })
}

test "any other change of readings isn't a late pad report" {
  with_pool(pool => {
    relay = enter_pair(pool)
    first = pool.record(relay, 1, first_times)
    for sent in [
      `{"touch":2540,"departure":2501,"pad_failed":true}`,
      `{"touch":2541,"departure":2500,"pad_failed":true}`,
      `{"pad_failed":true}`,
      `{"departure":2500}`,
    ] {
      refused = pool.record(relay, 1, sent)
      expect refused.status() == 409 and refused.text_at("code") == "already_recorded"
    }

    expect pool.judge.get("/exchanges/{first.int_at("id")}").body == first.body
    expect not first.contains("doubt") and exported(pool) == "disqualified,1"
  })
}

test "a late pad report is refused as a doubt would be" {
  with_pool(pool => {
    jim = scenes.add_official(pool.head, "jim", "judge")
    path = "/relays/{enter_pair(pool)}/exchanges/1"
    id = pool.judge.put(path, first_times).int_at("id")
    doubted = try_doubt(pool.judge, id, "Wrong lane?")

    second = jim.put(path, pad_report)
    expect second.status() == 409 and second.text_at("code") == "already_doubted"
    expect jim.get("/exchanges/{id}").body == doubted.body and doubted.text_at("doubted_by") == "jo"

    expect try_review(pool.referee, id, "early", doubt_seen: true).status() == 201
    too_late = jim.put(path, pad_report)
    expect too_late.status() == 409 and too_late.text_at("code") == "already_reviewed"
    expect exported(pool) == "disqualified,1"
  })
}

test "when two officials report a pad as a referee decides, both are accepted or the referee is" {
  with_pool(pool => {
    path = "/relays/{enter_pair(pool)}/exchanges/1"
    id = pool.judge.put(path, first_times).int_at("id")
    replies = simulate(only: [], () => tasks.map_index(3, i => match i {
      0 => pool.judge.put(path, pad_report)
      1 => pool.head.put(path, `{"departure":2500,"pad_failed":true}`)
      else => try_review(pool.referee, id, "early")
    }))

    (statuses, stored) = (replies.map(reply => reply.status()), pool.judge.get("/exchanges/{id}"))
    if statuses[2] == 201 {
      expect statuses == [409, 409, 201] and stored.body == replies[2].body
      expect replies[..2].all(reply => reply.text_at("code") == "already_reviewed")
      expect not stored.contains("doubted_by") and exported(pool) == "disqualified,1"
    } else {
      expect statuses == [202, 202, 409] and replies[2].text_at("code") == "doubt_not_seen"
      expect replies[..2].all(reply => reply.body == stored.body) and exported(pool) == "pending,"
    }
  })
}

test "a tablet that loses the reply to a late pad report can send it again" {
  has_key = each(false, true)
  with_pool(pool => {
    path = "/relays/{enter_pair(pool)}/exchanges/1"
    _ = pool.judge.put(path, first_times)
    tablet = if has_key { pool.head.with_header("idempotency-key", "k") } else { pool.head }
    _ = simulate(only: [:lost_reply], () => tablet.put(path, pad_report))
    again = tablet.put(path, pad_report)
    expect again.status() == 202 and again.text_at("doubted_by") == "hana"
    expect exported(pool) == "pending,"
  })
}
