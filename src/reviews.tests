import keys { FakeKeys }
import tasks
import server/scenarios { kill, start }
import ./scenes {
  breaks, early_times, is_conflict, is_saved, legal_times, no_touch, try_doubt, try_review,
  with_pool,
}

with scenarios, Keys, KeyChecks = FakeKeys.with_keys([("DATABASE_URL", "".bytes)])

test "an overruled ruling keeps the original, the referee and the reason" {
  with_pool(pool => {
    id = pool.record(pool.enter(), 1, early_times).int_at("id")
    overruled = try_review(pool.referee, id, "legal", "Soft touch")
    expect overruled.status() == 201 and overruled.text_at("standing") == "legal"

    // It all outlasts another overruling, the first referee's removal and a crash.
    expect try_review(pool.head, id, "early", "Video is clear", reviews_seen: 1).status() == 201
    expect pool.head.delete("/officials/ray").status() == 204
    kill()
    start([])

    report = pool.judge.get("/exchanges/{id}")
    expect report.text_at("ruling") == "early" and report.text_at("standing") == "early"
    fields = ["verdict", "referee", "reason"]
    expect fields.map(field => report.text_at("reviews.0.{field}"))
      == ["legal", "ray", "Soft touch"]
    expect fields.map(field => report.text_at("reviews.1.{field}"))
      == ["early", "hana", "Video is clear"]
  })
}

test "a failed pad waits for a referee, and its ruling stays referred whatever they find" {
  with_pool(pool => {
    for lane, verdict in ["legal", "early"] {
      recorded = pool.record(pool.enter(lane: lane), 1, no_touch)
      expect recorded.text_at("standing") == "waiting"
      reviewed = try_review(pool.referee, recorded.int_at("id"), verdict)
      expect reviewed.text_at("ruling") == "referred" and reviewed.text_at("standing") == verdict
    }
  })
}

test "only a referee overrules, and only with a reason" {
  with_pool(pool => {
    id = pool.record(pool.enter(), 1, legal_times).int_at("id")
    expect try_review(pool.judge, id, "early").status() == 403
    for reason in ["", " \n", "\u{a0}", "x".repeat(1001)] {
      expect try_review(pool.referee, id, "early", reason).status() == 400
    }

    expect pool.referee.post("/exchanges/{id}/reviews", `{"verdict":"early"}`).status() == 400
    expect try_review(pool.referee, id, "referred").status() == 400
    expect try_review(pool.referee, id + 1, "early").status() == 404
    expect pool.judge.get("/exchanges/{id}").text_at("standing") == "legal"
  })
}

test "a reason that nobody can see is refused, for a doubt or a review" {
  with_pool(pool => {
    id = pool.record(pool.enter(), 1, early_times).int_at("id")
    for reason in ["\u{200b}", " \u{feff} ", "\u{3164}", "\u{2800}", "\u{0}"] {
      expect try_doubt(pool.judge, id, reason).status() == 400
      expect try_review(pool.referee, id, "legal", reason).status() == 400
      form = "verdict=legal&reason={reason.percent_encode()}"
      expect pool.referee.post("/review/exchanges/{id}", form, :form).status() == 400
    }

    // Postgres can't keep this one as it was written.
    expect try_review(pool.referee, id, "legal", "Soft\u{0}touch").status() == 400
    expect pool.judge.get("/exchanges/{id}").text_at("standing") == "early"

    for seen, reason in ["タッチ\u{200b}が弱い", "水".repeat(1000)] {
      reviewed = try_review(pool.referee, id, "legal", reason, reviews_seen: seen)
      expect reviewed.text_at("reviews.{seen}.reason") == reason
    }
  })
}

test "when two referees review an exchange at once, the second is told" {
  with_pool(pool => {
    id = pool.record(pool.enter(), 1, no_touch).int_at("id")
    (referees, verdicts) = ([pool.head, pool.referee], ["legal", "early"])
    replies = tasks.map_index(2, i => try_review(referees[i], id, verdicts[i]))
    expect replies.map(reply => reply.status()).sorted() == [201, 409]

    first = replies.find_where(reply => reply.status() == 201) else panic("one was saved")
    expect is_conflict(replies[1 - first], "already_reviewed")
    report = pool.judge.get("/exchanges/{id}")
    expect report.int_at("reviews.size") == 1 and report.text_at("standing") == verdicts[first]
  })
}

test "a review that's sent again after a lost reply is saved once" {
  with_pool(pool => {
    id = pool.record(pool.enter(), 1, early_times).int_at("id")
    referee = pool.referee.with_header("idempotency-key", "k")
    _ = simulate(only: [:lost_reply], () => try_review(referee, id, "legal"))
    expect try_review(referee, id, "legal").status() == 201
    expect pool.judge.get("/exchanges/{id}").int_at("reviews.size") == 1
  })
}

test "the database refuses to alter or lose a review" {
  with_pool(pool => {
    id = pool.record(pool.enter(), 1, early_times).int_at("id")
    expect try_review(pool.referee, id, "legal").status() == 201
    expect breaks("review_is_fixed", "update review set referee = 'hana'")
    expect breaks("review_is_kept", "delete from review")
    expect breaks("review_referee_fkey", "delete from official where name = 'ray'")
  })
}

fn reviewing(exchange: Int, number: Int, referee: Str) -> sql.Statement {
  """
    insert into review (exchange_id, number, verdict, reason, referee)
    values ({exchange}, {number}, 'legal', 'Seen on video', {referee})
    """
}

test "the database only takes a review from a current referee, and as the next in line" {
  with_pool(pool => {
    id = pool.record(pool.enter(), 1, early_times).int_at("id")
    not_a_referee = "only a current referee"
    expect breaks(not_a_referee, reviewing(id, 1, "jo"))
    expect breaks("reviews_have_no_gaps", reviewing(id, 2, "ray"))
    expect is_saved(reviewing(id, 1, "ray"))

    // Their review stays when they're removed, and when they come back as a judge.
    expect pool.head.delete("/officials/ray").status() == 204
    expect breaks(not_a_referee, reviewing(id, 2, "ray"))
    _ = scenes.add_official(pool.head, "ray", "judge")
    expect breaks(not_a_referee, reviewing(id, 2, "ray"))
    expect is_saved(reviewing(id, 2, "hana"))
    expect pool.judge.get("/exchanges/{id}").text_at("reviews.0.referee") == "ray"
  })
}

test "a review that's on its way when its referee is made a judge isn't saved" {
  // If the body is several seconds late, the library turns it away itself, as never started.
  (delay, refusal) = each((2s, 401), (10s, 503))
  with_pool(pool => {
    id = pool.record(pool.enter(), 1, early_times).int_at("id")
    statuses = tasks.map_index(2, i => {
      if i == 0 {
        return try_review(pool.referee.with_slow_body(delay), id, "legal").status()
      }

      scenarios.wait(1s)
      expect pool.head.delete("/officials/ray").status() == 204
      scenes.try_add_official(pool.head, "ray", "judge").status()
    })

    expect statuses == [refusal, 201]
    expect pool.judge.get("/exchanges/{id}").int_at("reviews.size") == 0
  })
}
