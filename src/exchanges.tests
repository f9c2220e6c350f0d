import keys { FakeKeys }
import tasks
import server/scenarios
import ./scenes { breaks, early_times, is_saved, legal_times, no_touch, with_pool }

with scenarios, Keys, KeyChecks = FakeKeys.with_keys([("DATABASE_URL", "".bytes)])

test "an exchange is ruled by its own meet's tolerance" {
  with_pool(pool => {
    relay = pool.enter()
    expect pool.record(relay, 1, legal_times).text_at("ruling") == "legal"
    expect pool.record(relay, 2, early_times).text_at("ruling") == "early"

    lenient = pool.at_new_meet(4).enter()
    expect pool.record(lenient, 1, early_times).text_at("ruling") == "legal"
    strict = pool.at_new_meet(2).enter()
    expect pool.record(strict, 1, legal_times).text_at("ruling") == "early"

    listed = pool.referee.get("/relays/{relay}/exchanges")
    expect listed.int_at("items.size") == 2 and listed.text_at("items.1.recorded_by") == "jo"
    expect listed.json_at("items.1.readings")
      == `{"touch":2500,"departure":2496,"pad_failed":false}`
  })
}

test "a missing or failed reading is referred" {
  with_pool(pool => {
    for lane, readings in [
      no_touch,
      `{"touch":null,"departure":2400}`,
      `{"touch":2500,"departure":2400,"pad_failed":true}`,
      `{"departure":2400,"pad_failed":true}`,
      `{"touch":2500}`,
    ] {
      expect pool.record(pool.enter(lane: lane), 1, readings).text_at("ruling") == "referred"
    }
  })
}

test "a time of 0 is a real time" {
  with_pool(pool => {
    expect pool.record(pool.enter(), 1, `{"touch":3,"departure":0}`).text_at("ruling") == "legal"
    expect pool.record(pool.enter(lane: 2), 1, `{"touch":4,"departure":0}`).text_at("ruling")
      == "early"
  })
}

test "times that aren't whole hundredths, and exchanges that a relay lacks, are refused" {
  with_pool(pool => {
    relay = pool.enter()
    for readings in [
      `{"touch":25.04,"departure":2500}`,
      `{"touch":"2504","departure":2500}`,
      `{"touch":2500,"departure":-1}`,
      `{"touch":9223372036854775807,"departure":0}`,
      `{"touch":2500,"departure":2400,"pad_faild":true}`,
      `{"touch":2500,"departure":2400,"ruling":"legal"}`,
    ] {
      expect pool.record(relay, 1, readings).status() == 400
    }

    expect pool.record(relay, 0, legal_times).status() == 404
    expect pool.record(relay, 4, legal_times).status() == 404
    expect pool.record(relay + 1, 1, legal_times).status() == 404
    expect pool.judge.get("/relays/{relay}/exchanges").int_at("items.size") == 0
  })
}

test "when two officials record different readings at once, the second is told" {
  with_pool(pool => {
    path = "/relays/{pool.enter()}/exchanges/1"
    (tablets, readings) = ([pool.judge, pool.referee], [legal_times, early_times])
    replies = tasks.map_index(2, i => tablets[i].put(path, readings[i]))
    expect replies.map(reply => reply.status()).sorted() == [200, 409]

    first = replies.first_where(reply => reply.status() == 200) else panic("one was saved")
    expect pool.judge.get("/exchanges/{first.int_at("id")}").body == first.body
  })
}

test "a tablet that loses a reply can send its readings again" {
  with_pool(pool => {
    relay = pool.enter()
    _ = simulate(only: [:lost_reply], () => pool.record(relay, 1, early_times))
    expect pool.record(relay, 1, early_times).text_at("ruling") == "early"
    expect pool.judge.get("/relays/{relay}/exchanges").int_at("items.size") == 1
  })
}

fn insertion(number: Int, pad_failed: Bool) -> sql.Statement {
  """
    insert into exchange (relay_id, number, touch, departure, pad_failed, ruling, recorded_by)
    values (1, {number}, 2500, 2400, {pad_failed}, 'early', 'jo')
    """
}

test "the database refuses to rule on a failed pad, or to alter or lose a ruling" {
  with_pool(pool => {
    _ = pool.enter()
    expect breaks("bad_readings_are_referred", insertion(1, pad_failed: true))
    expect breaks("exchange_stays_between_legs", insertion(4, pad_failed: false))
    expect is_saved(insertion(1, pad_failed: false))
    expect breaks("ruling_is_fixed", "update exchange set ruling = 'legal'")
    expect breaks("ruling_is_fixed", "update exchange set departure = 2500")
    expect breaks("exchange_is_kept", "delete from exchange")
  })
}

fn ruled(relay: Int, touch: Int, departure: Int, ruling: Str) -> sql.Statement {
  """
    insert into exchange (relay_id, number, touch, departure, pad_failed, ruling, recorded_by)
    values ({relay}, 1, {touch}, {departure}, false, {ruling}, 'jo')
    """
}

test "the database takes the ruling that the readings and their meet give, and no other" {
  latest = 999_999_999_999_999
  with_pool(pool => {
    for (touch, departure, tolerance, right, wrong) in [
      (2500, 2497, 3, "legal", "early"),
      (2500, 2496, 3, "early", "legal"),
      (2500, 2496, 4, "legal", "early"),
      (2500, 2500, 0, "legal", "early"),
      (2500, 2499, 0, "early", "legal"),
      (2500, 2600, 3, "legal", "early"),
      (0, latest, 0, "legal", "early"),
      (latest, 0, latest, "legal", "early"),
      (latest, 0, latest - 1, "early", "legal"),
    ] {
      relay = pool.at_new_meet(tolerance).enter()
      expect breaks("ruling_follows_readings", ruled(relay, touch, departure, wrong))
      expect breaks("bad_readings_are_referred", ruled(relay, touch, departure, "referred"))

      readings = json.object().put("touch", touch).put("departure", departure).finish()
      expect pool.record(relay, 1, readings).text_at("ruling") == right
    }
  })
}
