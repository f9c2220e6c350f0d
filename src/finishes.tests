import keys { FakeKeys }
import tasks
import server/scenarios { kill, start }
import ./scenes {
  breaks, did_not_finish, is_conflict, is_saved, scratched, timed, try_correct_finish, with_pool,
}

with scenarios, Keys, KeyChecks = FakeKeys.with_keys([("DATABASE_URL", "".bytes)])

test "a finish is recorded once, with who and when, and may be sent again" {
  with_pool(pool => {
    finishes = [timed(1), timed(999_999_999_999_999), "{scratched}", "{did_not_finish}"]
    for lane, finish in finishes {
      path = "/relays/{pool.enter(lane: lane)}/finish"
      expect pool.judge.get(path).status() == 404
      recorded = pool.judge.put(path, finish)
      expect recorded.status() == 200 and recorded.json_at("current") == finish
      expect recorded.json_at("first").contains(finish.trim_chars(ascii_set("\{}")))
      expect recorded.text_at("first.recorded_by") == "jo"
      expect recorded.text_at("first.recorded_at").starts_with("2027-03-01T09:")

      for other in finishes {
        again = pool.referee.put(path, other)
        if other == finish {
          expect again.status() == 200 and again.body == recorded.body
        } else {
          expect is_conflict(again, "already_recorded")
        }
      }

      expect pool.judge.get(path).body == recorded.body
    }
  })
}

test "a finish needs exactly one of a time above 0 and a reason for having none" {
  with_pool(pool => {
    relay = pool.enter()
    for finish in [
      `{}`,
      `{"time":null}`,
      `{"time":0}`,
      `{"time":-1}`,
      `{"time":103.2}`,
      `{"time":"10320"}`,
      `{"time":1000000000000000}`,
      `{"time":10320,"no_time":"scratched"}`,
      `{"no_time":"disqualified"}`,
      `{"time":10320,"place":1}`,
    ] {
      expect pool.finish(relay, finish).status() == 400
    }

    expect pool.judge.get("/relays/{relay}/finish").status() == 404
    expect pool.finish(relay + 1, scratched).status() == 404
    expect pool.finish(relay, `{"time":null,"no_time":"scratched"}`).json_at("current") == scratched
  })
}

test "when two officials record different finishes at once, the second is told" {
  with_pool(pool => {
    path = "/relays/{pool.enter()}/finish"
    tablets = [pool.judge, pool.referee]
    replies = simulate(only: [], () => tasks.map_index(2, i => tablets[i].put(path, timed(i + 1))))
    first = replies.find_where(reply => reply.status() == 200) else panic("one was saved")
    expect is_conflict(replies[1 - first], "already_recorded")
    expect pool.judge.get(path).body == replies[first].body
  })
}

test "the database refuses to alter or lose a finish, or to keep half of one" {
  with_pool(pool => {
    expect pool.finish(pool.enter(), timed(10320)).status() == 200
    expect breaks("finish_is_fixed", "update finish set time = 10255")
    expect breaks("finish_is_kept", "delete from finish")
    expect breaks(
      "finish_has_one_answer",
      "insert into finish (relay_id, recorded_by) values ({pool.enter(lane: 2)}, 'jo')",
    )
  })
}

// ## Corrections

test "a corrected finish keeps the original, who changed it and why" {
  with_pool(pool => {
    relay = pool.enter()
    first = pool.finish(relay, timed(10455)).json_at("first")
    corrected = try_correct_finish(pool.referee, relay, timed(10255))
    expect corrected.status() == 201 and corrected.json_at("current") == timed(10255)
    expect corrected.body == pool.judge.get("/relays/{relay}/finish").body

    // It all outlasts another correction, the first referee's removal and a crash.
    expect try_correct_finish(pool.head, relay, did_not_finish, "Wrong lane", 1).status() == 201
    expect pool.head.delete("/officials/ray").status() == 204
    kill()
    start([])

    report = pool.judge.get("/relays/{relay}/finish")
    expect report.json_at("first") == first and report.json_at("current") == did_not_finish
    expect report.int_at("corrections.size") == 2
    expect ["time", "referee", "reason"].map(field => report.text_at("corrections.0.{field}"))
      == ["10255", "ray", "Backup watch"]
    expect ["no_time", "referee", "reason"].map(field => report.text_at("corrections.1.{field}"))
      == ["did_not_finish", "hana", "Wrong lane"]
    expect report.text_at("corrections.1.corrected_at").starts_with("2027-03-01T09:")

    // Only the first finish may be sent again, and it doesn't undo the corrections.
    expect pool.finish(relay, timed(10455)).body == report.body
    expect is_conflict(pool.finish(relay, did_not_finish), "already_recorded")
  })
}

test "a correction needs a referee, a finish to correct, one answer, a reason and the right count" {
  with_pool(pool => {
    relay = pool.enter()
    expect try_correct_finish(pool.referee, relay, timed(10255)).status() == 404
    recorded = pool.finish(relay, timed(10455))
    expect try_correct_finish(pool.judge, relay, timed(10255)).status() == 403
    for body in [
      `{"reason":"Backup watch"}`,
      `{"time":0,"reason":"Backup watch"}`,
      `{"time":10255,"no_time":"scratched","reason":"Backup watch"}`,
      `{"time":10255}`,
      `{"time":10255,"reason":" "}`,
      `{"time":10255,"reason":"Backup watch","corrections_seen":-1}`,
      `{"time":10255,"reason":"Backup watch","reviews_seen":0}`,
    ] {
      expect pool.referee.post("/relays/{relay}/finish/corrections", body).status() == 400
    }

    ahead = try_correct_finish(pool.referee, relay, timed(10255), corrections_seen: 1)
    expect is_conflict(ahead, "already_corrected")
    expect pool.judge.get("/relays/{relay}/finish").body == recorded.body
  })
}

test "when two referees correct a finish at once, the second is told" {
  with_pool(pool => {
    relay = pool.enter()
    _ = pool.finish(relay, scratched)
    referees = [pool.head, pool.referee]
    replies = simulate(only: [], () => tasks.map_index(2, i => {
      try_correct_finish(referees[i], relay, timed(i + 1))
    }))

    first = replies.find_where(reply => reply.status() == 201) else panic("one was saved")
    expect is_conflict(replies[1 - first], "already_corrected")
    expect pool.judge.get("/relays/{relay}/finish").body == replies[first].body
  })
}

fn correcting(relay: Int, number: Int) -> sql.Statement {
  """
    insert into correction (relay_id, number, time, reason, referee)
    values ({relay}, {number}, 10255, 'Backup watch', 'ray')
    """
}

test "the database only takes a correction as the next in line, and never alters or loses it" {
  with_pool(pool => {
    relay = pool.enter()
    expect breaks("correction_relay_id_fkey", correcting(relay, 1))
    _ = pool.finish(relay, timed(10455))
    expect breaks("corrections_have_no_gaps", correcting(relay, 2))
    expect is_saved(correcting(relay, 1))
    expect breaks("correction_is_fixed", "update correction set referee = 'hana'")
    expect breaks("correction_is_kept", "delete from correction")
  })
}
