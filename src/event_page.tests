import keys { FakeKeys }
import server/scenarios { anonymous }
import ./scenes {
  clean, did_not_finish, early_times, is_conflict_saying, jumped, no_touch, scratched, timed,
  try_doubt, try_final, try_form_at, try_review, with_pool,
}

with scenarios, Keys, KeyChecks = FakeKeys.with_keys([("DATABASE_URL", "".bytes)])

expect minutes_and_seconds(10320) == "1:43.20" and minutes_and_seconds(6001) == "1:00.01"
expect minutes_and_seconds(5999) == "0:59.99" and minutes_and_seconds(370_000) == "61:40.00"

// What's between each of those tags and its end.
fn inside(page: Str, tag: Str) -> List<Text> {
  page.split_text("<{tag}>").list()[1..].map(rest => "{rest.cut_text("</{tag}>").0}")
}

fn table_rows(page: Str) -> List<Text> {
  inside(page, "tr")[1..].map(row => inside(row, "td").join("|"))
}

fn link_named(page: Str, name: Str) -> Text {
  (before, after) = page.cut_text("'>{name}</a>")
  expect after is not none
  "{before.cut_last('\'').1 else panic("a link has an address")}"
}

test "a referee follows links to an event, decides its early exchange there, and makes it final" {
  with_pool(pool => {
    pike = pool.swim(3, 1, 4, "Pike", 9900, jumped)
    _ = (pool.swim(3, 1, 5, "Carp", 10100), pool.swim(12, 1, 5, "Others", 10100, no_touch))
    meet_page = pool.referee.get(link_named(pool.referee.get("/review").body, "Events")).body
    expect inside(meet_page, "li").size == 2
    path = link_named(meet_page, "Event 3")

    page = pool.referee.get(path).body
    rows: List<Text> = ["1|1|5|Carp|1:41.00|legal", "|1|4|Pike||disqualified (early at exchange 1)"]
    expect table_rows(page) == rows and inside(page, "strong") == ["provisional"]
    expect inside(page, "li") == ["Pike (heat 1, lane 4) needs a decision on exchange 1."]
    expect inside(page, "dd") == ["25.40 s", "25.00 s", "0.40 s before", "0.03 s", "early"]
    expect not page.contains("{path}/final")
    refused = pool.referee.post("{path}/final", "", :form)
    expect refused.status() == 409 and link_named(refused.body, "Back to the event") == path

    decided = try_form_at(pool.referee, page, "{path}/exchanges/{pike.exchange}", "early")
    expect decided.status() == 303 and decided.header("location") == path
    settled = pool.referee.get(path).body
    expect not settled.contains("<article>") and settled.contains("action=\"{path}/final\"")

    made = pool.referee.post("{path}/final", "", :form)
    expect made.status() == 303 and made.header("location") == path
    after = pool.referee.get(path).body
    expect table_rows(after) == rows and inside(after, "strong") == ["final"]
    expect not after.contains("<form")
    expect pool.referee.get(link_named(after, "Results for the scoreboard")).body.lines()[1..]
      == ["1,1,5,Carp,10100,legal,,final", ",1,4,Pike,,disqualified,1,final"]
  })
}

test "the page names all that keeps an event from being final, and nothing else" {
  with_pool(pool => {
    relays = [1, 2, 3, 4, 5, 6].map(lane => pool.enter(lane: lane, team: "<b>{lane}"))
    _ = (pool.finish(relays[1], timed(10000)), pool.record(relays[1], 2, no_touch))
    _ = (pool.finish(relays[2], did_not_finish), pool.record(relays[2], 1, no_touch))
    _ = (pool.record(relays[3], 1, early_times), pool.record(relays[3], 3, no_touch))
    _ = pool.finish(relays[4], scratched)
    for number in 1..=3 { _ = pool.record(relays[5], number, clean) }

    page = pool.referee.get("/review/meets/{pool.meet}/events/1").body
    expect inside(page, "li") == [
      "&lt;b&gt;1 (heat 1, lane 1) needs readings for exchanges 1, 2, 3 and a finish.",
      "&lt;b&gt;2 (heat 1, lane 2) needs a decision on exchange 2 and readings for exchanges 1, 3.",
      "&lt;b&gt;3 (heat 1, lane 3) needs a decision on exchange 1.",
      "&lt;b&gt;4 (heat 1, lane 4) needs a decision on exchanges 1, 3.",
      "&lt;b&gt;6 (heat 1, lane 6) needs a finish.",
    ]
    expect page.count("<article>") == 4 and not page.contains("<b>")
  })
}

test "a decision from an event's page is refused if it missed a doubt, and leads back there" {
  with_pool(pool => {
    id = pool.swim(1, 1, 4, "Pike", 9900, early_times).exchange
    path = "/review/meets/{pool.meet}/events/1"
    (stale, action) = (pool.referee.get(path).body, "{path}/exchanges/{id}")
    expect try_doubt(pool.judge, id).status() == 200

    refused = try_form_at(pool.referee, stale, action, "early")
    expect is_conflict_saying(refused, "a doubt has come in since")
    fresh = pool.referee.get(link_named(refused.body, "Back to the event")).body
    expect fresh.contains("Doubted by jo")
    expect try_form_at(pool.referee, fresh, action, "legal").status() == 303

    expect try_final(pool.head, pool.meet, 1).status() == 200
    expect try_form_at(pool.referee, fresh, action, "early").contains("that event is final")
  })
}

test "an event's forms come a page at a time, and each page leads to the others" {
  with_pool(pool => {
    relay = pool.enter()
    ids = [1, 2, 3].map(number => pool.record(relay, number, early_times).int_at("id"))
    path = "/review/meets/{pool.meet}/events/1"
    first = pool.referee.get("{path}?limit=2").body
    expect first.count("<article>") == 2 and first.contains("a decision on exchanges 1, 2, 3")

    later = link_named(first, "Later exchanges")
    expect pool.referee.get(later).contains("{path}/exchanges/{ids[2]}\"")
    _ = try_review(pool.head, ids[2], "early")
    expect link_named(pool.referee.get(later).body, "Earlier exchanges") == path
  })
}

test "an event's page is for referees, and only takes decisions on its own exchanges" {
  with_pool(pool => {
    (_, other) = (pool.enter(), pool.swim(2, 1, 4, "Pike", 9900, early_times))
    (meet, form) = ("/review/meets/{pool.meet}", "verdict=early&reason=Jumped")
    for (client, status) in [(anonymous(), 401), (pool.judge, 403)] {
      for path in [meet, "{meet}/events/1"] { expect client.get(path).status() == status }
      expect client.post("{meet}/events/1/final", "", :form).status() == status
      expect client.post("{meet}/events/2/exchanges/{other.exchange}", form, :form).status()
        == status
    }

    expect pool.referee.get("{meet}/events/7").status() == 404
    expect pool.referee.get("/review/meets/99").status() == 404
    expect pool.referee.post("{meet}/events/1/exchanges/{other.exchange}", form, :form).status()
      == 404
  })
}

test "the page of a meet with no relays says so, and links back to the referees' page" {
  with_pool(pool => {
    page = pool.referee.get("/review/meets/{pool.meet}")
    expect page.status() == 200 and inside(page.body, "p")[0] == "No relays are entered."
    expect link_named(page.body, "Back to the exchanges") == "/review"
  })
}
