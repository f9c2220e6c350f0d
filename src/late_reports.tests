// What an official reports after an exchange was recorded has to reach a referee.
import json
import keys { FakeKeys }
import sql
import tasks
import server/db { Schema }
import server/scenarios { TestClient }
import server/test_db
import ./database
import ./main
import ./scenes {
  Pool, Swum, add_official, breaks, is_conflict, is_conflict_saying, jumped, try_correct_entry,
  try_doubt, try_final, try_form, try_form_at, try_reopen, try_review, with_pool,
}

with scenarios, Keys, KeyChecks = FakeKeys.with_keys([("DATABASE_URL", "".bytes)])

// ## A doubt that comes after the referee has looked

test "a page that was opened before a doubt can't settle it, and leads to one that can" {
  with_pool(pool => {
    jim = add_official(pool.head, "jim", "judge")
    id = pool.record(pool.enter(legs: 2), 1, `{"departure":2500}`).int_at("id")
    stale = pool.referee.get("/review").body
    expect try_doubt(jim, id, "I saw her leave before the touch").status() == 200

    refused = try_form(pool.referee, stale, id, "legal")
    expect is_conflict_saying(refused, "a doubt has come in since")
    expect refused.contains("<a href='/review'>")
    expect pool.judge.get("/exchanges/{id}").int_at("reviews.size") == 0
    expect pool.meet_rows() == ["1,1,1,Otters,pending,"]

    fresh = pool.referee.get("/review").body
    expect fresh.contains("Doubted by jim: <q>I saw her leave before the touch</q>")
    expect try_form(pool.referee, fresh, id, "early").status() == 303
    expect pool.meet_rows() == ["1,1,1,Otters,disqualified,1"]
  })
}

// ## A pad that's reported failed after its time was recorded

// Both are late reports of `jumped`.
const pad_report: Str = `{"touch":2540,"departure":2500,"pad_failed":true}`
const bare_report: Str = `{"pad_failed":true}`

test "a late pad report holds a disqualification until a referee has seen it" {
  with_pool(pool => {
    jim = add_official(pool.head, "jim", "judge")
    path = "/relays/{pool.enter(legs: 2)}/exchanges/1"
    id = pool.judge.put(path, jumped).int_at("id")
    expect pool.meet_rows() == ["1,1,1,Otters,disqualified,1"]

    reported = jim.put(path, pad_report)
    expect reported.status() == 202 and reported.body == jim.get("/exchanges/{id}").body
    expect reported.json_at("readings") == `{"touch":2540,"departure":2500,"pad_failed":false}`
    expect ["ruling", "recorded_by", "doubt", "doubted_by", "standing"].map(
      field => reported.text_at(field)
    ) == ["early", "jo", "The pad was reported failed.", "jim", "waiting"]
    expect pool.referee.get("/waiting").int_at("items.0.exchange.id") == id
    expect pool.referee.get("/review").contains("Doubted by jim: <q>The pad was reported failed.")
    expect pool.meet_rows() == ["1,1,1,Otters,pending,"]

    // Neither the report nor the first readings change anything when they're sent again.
    for (sent, status) in [(pad_report, 202), (jumped, 200)] {
      again = pool.judge.put(path, sent)
      expect again.status() == status and again.body == reported.body
    }

    unaware = try_review(pool.referee, id, "legal")
    expect is_conflict(unaware, "doubt_not_seen")
    cleared = try_review(pool.referee, id, "legal", doubt_seen: true)
    expect cleared.status() == 201 and pool.meet_rows() == ["1,1,1,Otters,legal,"]

    repeated = jim.put(path, pad_report)
    expect repeated.status() == 202 and repeated.text_at("standing") == "legal"
    expect repeated.body == cleared.body
    expect try_review(pool.referee, id, "early", reviews_seen: 1).status() == 201
  })
}

test "a late pad report with no touch holds a team that was cleared" {
  with_pool(pool => {
    relay = pool.enter(legs: 2)
    _ = pool.record(relay, 1, `{"touch":2500,"departure":2520}`)
    expect pool.meet_rows() == ["1,1,1,Otters,legal,"]

    reported = pool.record(relay, 1, `{"departure":2520,"pad_failed":true}`)
    expect reported.status() == 202 and reported.int_at("readings.touch") == 2500
    expect reported.text_at("ruling") == "legal" and pool.meet_rows() == ["1,1,1,Otters,pending,"]
  })
}

test "any other change of readings isn't a late pad report" {
  with_pool(pool => {
    relay = pool.enter(legs: 2)
    first = pool.record(relay, 1, jumped)
    for sent in [
      `{"touch":2540,"departure":2501,"pad_failed":true}`,
      `{"touch":2541,"departure":2500,"pad_failed":true}`,
      `{"departure":2501,"pad_failed":true}`,
      `{"touch":2541,"pad_failed":true}`,
      `{"departure":2500}`,
    ] {
      refused = pool.record(relay, 1, sent)
      expect is_conflict(refused, "already_recorded")
    }

    expect pool.judge.get("/exchanges/{first.int_at("id")}").body == first.body
    expect not first.contains("doubt") and pool.meet_rows() == ["1,1,1,Otters,disqualified,1"]
  })
}

test "a late pad report needs no times, and as the first doubt it only has to be seen as one" {
  with_pool(pool => {
    jim = add_official(pool.head, "jim", "judge")
    rays = pool.swim(3, 1, 4, "Rays", 10320, jumped)
    reported = jim.put("/relays/{rays.relay}/exchanges/1", bare_report)
    expect reported.status() == 202
    expect ["pad_reported_by", "doubted_by", "doubt"].map(field => reported.text_at(field))
      == ["jim", "jim", "The pad was reported failed."]
    expect try_review(pool.referee, rays.exchange, "legal", doubt_seen: true).status() == 201
  })
}

test "a late pad report after a review holds the exchange until a referee has seen it" {
  with_pool(pool => {
    (jim, rob) =
      (add_official(pool.head, "jim", "judge"), add_official(pool.head, "rob", "referee"))
    pike = pool.swim(1, 1, 4, "Pike", 10320, jumped)
    (path, id) = ("/relays/{pike.relay}/exchanges/1", pike.exchange)
    reviewed = try_review(pool.referee, id, "early")

    report = `{"departure":2500,"pad_failed":true}`
    reported = jim.put(path, report)
    expect reported.status() == 202 and reported.text_at("pad_reported_by") == "jim"
    expect reported.text_at("standing") == "waiting" and not reported.contains("doubt")
    for field in ["readings", "ruling", "reviews"] {
      expect reported.json_at(field) == reviewed.json_at(field)
    }

    expect pool.referee.get("/waiting").text_at("items.0.exchange.pad_reported_by") == "jim"
    for page in ["/review", "/review/meets/{pool.meet}/events/1"] {
      shown = pool.referee.get(page).body
      expect shown.contains("Pad reported failed by jim")
      expect shown.contains("Found early by ray: <q>Seen on video</q>")
    }

    expect pool.event_rows(1) == [",1,4,Pike,,pending,,provisional"]
    expect pool.meet_rows() == ["1,1,4,Pike,pending,"]
    expect is_conflict(try_final(pool.referee, pool.meet, 1), "not_settled")

    expect is_conflict(try_review(rob, id, "legal"), "already_reviewed")
    expect is_conflict(try_review(rob, id, "legal", reviews_seen: 1), "pad_report_not_seen")
    cleared = try_review(rob, id, "legal", reviews_seen: 1, pad_report_seen: true)
    expect cleared.status() == 201

    repeated = pool.judge.put(path, report)
    expect repeated.status() == 202 and repeated.body == cleared.body
    expect repeated.text_at("pad_reported_by") == "jim"
    expect pool.event_rows(1) == ["1,1,4,Pike,10320,legal,,provisional"]
    expect try_review(rob, id, "early", reviews_seen: 2).status() == 201
  })
}

test "a late pad report after any doubt can only be decided from a card that shows it" {
  reason = each("Looked close", "The pad was reported failed.")
  with_pool(pool => {
    jim = add_official(pool.head, "jim", "judge")
    bass = pool.swim(2, 1, 4, "Bass", 10320, jumped)
    expect try_doubt(pool.judge, bass.exchange, reason).status() == 200
    stale = pool.referee.get("/review").body

    reported = jim.put("/relays/{bass.relay}/exchanges/1", bare_report)
    expect reported.status() == 202
    expect reported.text_at("doubted_by") == "jo" and reported.text_at("doubt") == reason

    refused = try_form(pool.referee, stale, bass.exchange, "early")
    expect is_conflict_saying(refused, "pad has been reported failed since")
    expect jim.get("/exchanges/{bass.exchange}").body == reported.body

    fresh = pool.referee.get("/review").body
    expect fresh.contains("Doubted by jo: <q>{reason}</q>")
    expect fresh.contains("Pad reported failed by jim")
    expect try_form(pool.referee, fresh, bass.exchange, "early").status() == 303
    expect pool.event_rows(2) == [",1,4,Bass,,disqualified,1,provisional"]
  })
}

test "a final event takes a late pad report once it's reopened, and its page can decide it" {
  with_pool(pool => {
    eels = pool.swim(4, 1, 4, "Eels", 10320, jumped)
    expect try_review(pool.referee, eels.exchange, "early", "<b>Jumped").status() == 201
    expect try_final(pool.referee, pool.meet, 4).status() == 200
    expect is_conflict(pool.record(eels.relay, 1, bare_report), "event_final")

    expect try_reopen(pool.head, pool.meet, 4).status() == 200
    expect pool.record(eels.relay, 1, bare_report).status() == 202
    expect pool.event_rows(4) == [",1,4,Eels,,pending,,provisional"]

    path = "/review/meets/{pool.meet}/events/4"
    page = pool.referee.get(path).body
    expect page.contains("Found early by ray: <q>&lt;b&gt;Jumped</q>")
    decided = try_form_at(pool.referee, page, "{path}/exchanges/{eels.exchange}", "early")
    expect decided.status() == 303
    expect pool.event_rows(4) == [",1,4,Eels,,disqualified,1,provisional"]
  })
}

// Pike's exchange is doubted, rae opens the referees' page, and then its pad is reported failed.
// Returns the page that she has open.
fn report_pad_behind_card(pool: Pool, rae: TestClient) -> (Swum, Text) {
  relay = pool.enter(5, 1, 4, "Pike", legs: 2)
  exchange = pool.record(relay, 1, jumped).int_at("id")
  expect try_doubt(pool.judge, exchange).status() == 200
  page = rae.get("/review").body
  expect pool.record(relay, 1, bare_report).status() == 202
  (Swum { relay, exchange }, page)
}

test "a card that missed a corrected entry and a pad report is told of the entry first" {
  with_pool(pool => {
    (rae, rob) =
      (add_official(pool.head, "rae", "referee"), add_official(pool.head, "rob", "referee"))
    (pike, page) = report_pad_behind_card(pool, rae)
    for (fields, why) in [
      (`{"team":"Cod"}`, "entry has changed"),
      (`{"team":"Pike"}`, "pad has been reported failed"),
    ] {
      expect try_correct_entry(rob, pike.relay, fields).status() == 200
      refused = try_form(rae, page, pike.exchange, "early")
      expect is_conflict_saying(refused, why)
    }

    expect pool.event_rows(5) == [",1,4,Pike,,pending,,provisional"]
  })
}

fn field_names(object: Str) -> List<Text> {
  json.parse(object).root().entries().map(member => "{member.name}")
}

test "an exchange with a late pad report has just its public fields" {
  with_pool(pool => {
    (pike, _) = report_pad_behind_card(pool, add_official(pool.head, "rae", "referee"))
    fields: List<Text> = [
      "id", "relay_id", "number", "readings", "ruling", "recorded_by", "recorded_at", "doubt",
      "doubted_by", "pad_reported_by",
    ]
    expect field_names(pool.referee.get("/waiting").json_at("items.0.exchange")) == fields
    expect field_names(pool.judge.get("/exchanges/{pike.exchange}").body)
      == fields + ["reviews", "standing"]
  })
}

test "a review that's sent as JSON can't say which entry was seen, and needn't" {
  with_pool(pool => {
    rae = add_official(pool.head, "rae", "referee")
    (pike, _) = report_pad_behind_card(pool, rae)
    review = json.object()
      .put("verdict", "legal")
      .put("reason", "Seen on video")
      .put("doubt_seen", true)
      .put("pad_report_seen", true)
    path = "/exchanges/{pike.exchange}/reviews"
    expect rae.post(path, review.put("entry_seen", "x").finish()).status() == 400
    expect rae.post(path, review.finish()).status() == 201
  })
}

// What the exchange has before the race.
type Earlier = nothing | doubt | review

test "when two officials report a pad as a referee decides, the report is left waiting" {
  set_time_limit(5m)
  earlier = each(Earlier.all)
  with_pool(pool => {
    path = "/relays/{pool.enter(legs: 2)}/exchanges/1"
    id = pool.judge.put(path, jumped).int_at("id")
    if earlier == :doubt { expect try_doubt(pool.judge, id).status() == 200 }
    if earlier == :review { expect try_review(pool.referee, id, "legal").status() == 201 }
    seen = if earlier == :review { 1 } else { 0 }
    replies = simulate(only: [], () => tasks.map_index(3, i => match i {
      0 => pool.judge.put(path, pad_report)
      1 => pool.head.put(path, bare_report)
      else => try_review(pool.referee, id, "early", "Jumped", seen, doubt_seen: earlier == :doubt)
    }))

    (reviewed, stored) = (replies[2], pool.judge.get("/exchanges/{id}"))
    expect replies[..2].all(reply => reply.status() == 202 and reply.body == stored.body)
    expect stored.text_at("standing") == "waiting" and pool.meet_rows() == ["1,1,1,Otters,pending,"]
    if reviewed.status() == 201 {
      expect not reviewed.contains("pad_reported_by") and stored.int_at("reviews.size") == seen + 1
    } else {
      code = if earlier == :nothing { "doubt_not_seen" } else { "pad_report_not_seen" }
      expect is_conflict(reviewed, code) and stored.int_at("reviews.size") == seen
    }
  })
}

test "a tablet that loses the reply to a late pad report can send it again" {
  has_key = each(false, true)
  with_pool(pool => {
    path = "/relays/{pool.enter(legs: 2)}/exchanges/1"
    _ = pool.judge.put(path, jumped)
    tablet = if has_key { pool.head.with_header("idempotency-key", "k") } else { pool.head }
    _ = simulate(only: [:lost_reply], () => tablet.put(path, pad_report))
    again = tablet.put(path, pad_report)
    expect again.status() == 202 and again.text_at("doubted_by") == "hana"
    expect pool.meet_rows() == ["1,1,1,Otters,pending,"]
  })
}

// ## What the database keeps

test "the database refuses to alter or clear a late pad report" {
  with_pool(pool => {
    pike = pool.swim(1, 1, 4, "Pike", 10320, jumped)
    expect try_review(pool.referee, pike.exchange, "early").status() == 201
    expect pool.record(pike.relay, 1, bare_report).status() == 202
    changes: List<sql.Statement> = [
      "update exchange set pad_reported_by = null, reviews_before_pad_report = null",
      "update exchange set pad_reported_by = 'ray'",
      "update exchange set reviews_before_pad_report = 0",
    ]
    for change in changes { expect breaks("pad_report_is_kept", change) }
  })
}

// The migrations before the first whose statement has these words.
fn steps_before(words: Str) -> List<db.Step> {
  steps = database.Migrations.steps
  at = steps.find_where(step => step.statement().with_placeholders().contains(words))
  copy steps[..at else panic("no migration has those words")]
}

test "a report that an older build kept as a doubt still counts as one, even in a final event" {
  older = steps_before("add column pad_reported_by")
  rows: List<Sql> = [
    "insert into official values ('jim', 'judge', null), ('rae', 'referee', 'a hash')",
    "insert into meet (name, tolerance) values ('Gala', 3)",
    "insert into relay (meet_id, event, heat, lane, team, legs) values (1, 1, 1, 4, 'Pike', 3)",
    """
      insert into exchange
        (relay_id, number, touch, departure, pad_failed, ruling, recorded_by, doubt, doubted_by)
      values (1, 1, 2540, 2500, false, 'early', 'rae', 'The pad was reported failed.', 'jim'),
        (1, 2, 2540, 2500, false, 'early', 'rae', 'Looked close', 'jim')
      """,
    """
      insert into review (exchange_id, number, verdict, reason, referee)
      select id, 1, 'early', 'Seen on video', 'rae' from exchange
      """,
    """
      insert into status_change (meet_id, event, number, action, referee)
      values (1, 1, 1, 'made_final', 'rae')
      """,
  ]
  test_db.run(main.main, older, settings: scenes.settings, inserts: rows, () => {
    hana = scenes.sign_in("hana")
    repeated = hana.put("/relays/1/exchanges/1", bare_report)
    expect repeated.status() == 202 and repeated.text_at("pad_reported_by") == "jim"
    expect repeated.text_at("standing") == "early"
    expect is_conflict(hana.put("/relays/1/exchanges/2", bare_report), "event_final")
  })
}
