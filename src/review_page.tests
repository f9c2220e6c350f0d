import keys { FakeKeys }
import server/scenarios { BrowserClient, TestClient, anonymous }
import ./scenes {
  early_times, hidden_fields, is_conflict_saying, is_signed_in, legal_times, no_touch, try_doubt,
  try_form, try_review, with_pool,
}

with scenarios, Keys, KeyChecks = FakeKeys.with_keys([("DATABASE_URL", "".bytes)])

fn browser_of(name: Str) -> BrowserClient {
  var browser = anonymous().with_cookies()
  _ = browser.post("/review/sign-in", "name={name}&password={name}+at+the+pool")
  browser
}

test "the page shows what's waiting, with people's words escaped" {
  with_pool(pool => {
    _ = pool.record(pool.enter(lane: 1, team: "Settled"), 1, legal_times)
    _ = pool.record(pool.enter(lane: 2, team: "<b>Eels"), 3, no_touch)
    _ = pool.record(pool.enter(lane: 3), 1, `{"touch":2600,"departure":2400,"pad_failed":true}`)
    _ = try_doubt(
      pool.judge,
      pool.record(pool.enter(lane: 4), 1, early_times).int_at("id"),
      "<i>Splash",
    )

    var browser = browser_of("ray")
    shown = browser.get("/review").body
    for part in [
      "lane 2: &lt;b&gt;Eels",
      "leg 3 to 4",
      "Touch</dt><dd>missing",
      "26.00 s (pad failed)",
      "0.04 s before",
      "Doubted by jo: <q>&lt;i&gt;Splash",
      "/meets/{pool.meet}/results.csv",
    ] {
      expect shown.contains(part)
    }

    expect shown.count("<article>") == 3 and not shown.contains("Settled")
    expect browser.get("/review?limit=2").contains("Later exchanges")
  })
}

test "a referee decides on the page, unless a colleague got there first" {
  with_pool(pool => {
    relay = pool.enter()
    (mine, taken) =
      (pool.record(relay, 1, no_touch).int_at("id"), pool.record(relay, 2, no_touch).int_at("id"))
    var browser = browser_of("ray")
    page = browser.get("/review").body
    expect try_review(pool.head, taken, "legal").status() == 201
    late = try_form(pool.referee, page, taken, "early")
    expect is_conflict_saying(late, "has been reviewed since")

    path = "/review/exchanges/{mine}"
    seen = hidden_fields(page, path)
    expect browser.post(path, "verdict=early&reason=+{seen}").status() == 400
    expect browser.post_cross_site(path, "verdict=legal&reason=Forged{seen}").status() == 403
    decided = browser.post(path, "verdict=early&reason=Jumped{seen}")
    expect decided.contains("No exchanges are waiting")
    report = pool.judge.get("/exchanges/{mine}")
    expect report.text_at("standing") == "early" and report.text_at("reviews.0.referee") == "ray"
  })
}

test "the page links to the ten newest meets, and an older one is still there" {
  with_pool(pool => {
    for meet in 2..=11 { expect scenes.open_meet(pool.head, 3) == meet }
    newest_first = List.filled_by(11, i => 11 - i)
    page = pool.referee.get("/review").body
    for address in ["/meets/", "/review/meets/"] {
      links = page.split_text("<a href='{address}").list()[1..]
      expect links.filter_map(rest => rest.cut('\'').0.cut('/').0.to_int()) == newest_first[..10]
    }

    expect pool.referee.get("/review/meets/1").status() == 200
    listed = pool.judge.get("/meets")
    expect List.filled_by(listed.int_at("items.size"), i => listed.int_at("items.{i}.id"))
      == newest_first
  })
}

test "anyone but a referee is asked to sign in" {
  with_pool(pool => {
    _ = pool.record(pool.enter(), 1, no_touch)
    for (client, status) in [(anonymous(), 401), (pool.judge, 403)] {
      reply = client.get("/review")
      expect reply.status() == status and reply.contains("/review/sign-in")
      expect not reply.contains("Otters")
    }

    var browser = browser_of("ray")
    expect browser.post("/review/sign-out", "").status() == 401
  })
}

test "the head referee signs out the other tablets from the page" {
  with_pool(pool => {
    var hana = browser_of("hana"), ray = browser_of("ray")
    expect hana.get("/review").contains("/review/end-others")
    expect not ray.get("/review").contains("/review/end-others")
    expect ray.post("/review/end-others", "password=ray+at+the+pool").status() == 403
    expect hana.post("/review/end-others", "password=hana+at+the+pool").status() == 200
    expect hana.get("/review").status() == 200 and ray.get("/review").status() == 401
    expect not is_signed_in(pool.judge) and not is_signed_in(pool.head)

    // An ended session's cookie doesn't get in the way of signing in again.
    expect ray.post("/review/sign-in", "name=ray&password=ray+at+the+pool").status() == 200
  })
}

// What a referee sees on that page, and on those that its links lead to.
fn pages_from(referee: TestClient, first: Str) -> Text {
  var paths: List<Text> = [first], seen = "", at = 0
  while at < paths.size {
    body = referee.get(paths[at]).body
    for rest in body.split_text("<a href='/review").list()[1..] {
      paths.push_unique("/review{rest.cut('\'').0}")
    }

    seen.add(body)
    at += 1
  }

  seen
}

test "whichever page a referee has open, and whatever is decided, it leads to all that's waiting" {
  is_decided = [each(false, true), each(false, true), each(false, true)]
  with_pool(pool => {
    relay = pool.enter()
    ids = [1, 2, 3].map(number => pool.record(relay, number, no_touch).int_at("id"))
    later =
      [1, 2].map(n => "/review?after={pool.referee.get("/waiting?limit={n}").text_at("next")}")
    for i, id in ids {
      if is_decided[i] { expect try_review(pool.head, id, "legal").status() == 201 }
    }

    for path in ["/review", "/review?limit=1", later[0], later[1]] {
      seen = pages_from(pool.referee, path)
      expect seen.contains("No exchanges are waiting") == not is_decided.has(false)
      for i, id in ids {
        expect seen.contains("/review/exchanges/{id}\"") == not is_decided[i]
      }
    }
  })
}
