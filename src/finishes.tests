import keys { FakeKeys }
import tasks
import server/scenarios
import ./scenes { breaks, did_not_finish, is_conflict, scratched, timed, with_pool }

with scenarios, Keys, KeyChecks = FakeKeys.with_keys([("DATABASE_URL", "".bytes)])

test "a finish is recorded once, with who and when, and may be sent again" {
  with_pool(pool => {
    finishes = [timed(1), timed(999_999_999_999_999), "{scratched}", "{did_not_finish}"]
    for lane, finish in finishes {
      path = "/relays/{pool.enter(lane)}/finish"
      expect pool.judge.get(path).status() == 404
      recorded = pool.judge.put(path, finish)
      expect recorded.status() == 200 and recorded.json_at("current") == finish
      expect recorded.json_at("first").contains(finish.trim_chars(ascii_set("\{}")))
      expect recorded.text_at("first.recorded_by") == "jo"
      expect recorded.text_at("first.recorded_at").starts_with("2027-03-01T09:")

      for other in finishes {
        again = pool.referee.put(path, other)
        if other == finish {
          expect again.status() == 200 and again.body == recorded.body
        } else {
          expect is_conflict(again, "already_recorded")
        }
      }

      expect pool.judge.get(path).body == recorded.body
    }
  })
}

test "a finish needs exactly one of a time above 0 and a reason for having none" {
  with_pool(pool => {
    relay = pool.enter(1)
    for finish in [
      `{}`,
      `{"time":null}`,
      `{"time":0}`,
      `{"time":-1}`,
      `{"time":103.2}`,
      `{"time":"10320"}`,
      `{"time":1000000000000000}`,
      `{"time":10320,"no_time":"scratched"}`,
      `{"no_time":"disqualified"}`,
      `{"time":10320,"place":1}`,
    ] {
      expect pool.finish(relay, finish).status() == 400
    }

    expect pool.judge.get("/relays/{relay}/finish").status() == 404
    expect pool.finish(relay + 1, scratched).status() == 404
    expect pool.finish(relay, `{"time":null,"no_time":"scratched"}`).json_at("current") == scratched
  })
}

test "when two officials record different finishes at once, the second is told" {
  with_pool(pool => {
    path = "/relays/{pool.enter(1)}/finish"
    tablets = [pool.judge, pool.referee]
    replies = simulate(only: [], () => tasks.map_index(2, i => tablets[i].put(path, timed(i + 1))))
    first = replies.find_where(reply => reply.status() == 200) else panic("one was saved")
    expect is_conflict(replies[1 - first], "already_recorded")
    expect pool.judge.get(path).body == replies[first].body
  })
}

test "the database refuses to alter or lose a finish, or to keep half of one" {
  with_pool(pool => {
    expect pool.finish(pool.enter(1), timed(10320)).status() == 200
    expect breaks("finish_is_fixed", "update finish set time = 10255")
    expect breaks("finish_is_kept", "delete from finish")
    expect breaks(
      "finish_has_one_answer",
      "insert into finish (relay_id, recorded_by) values ({pool.enter(2)}, 'jo')",
    )
  })
}
