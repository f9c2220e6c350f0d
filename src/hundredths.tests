// A time or a tolerance that's written with a decimal point is probably in seconds.
import keys { FakeKeys }
import server/scenarios { Reply }
import ./scenes { Pool, clean, timed, try_correct_finish, with_pool }

with scenarios, Keys, KeyChecks = FakeKeys.with_keys([("DATABASE_URL", "".bytes)])

fn is_refused_for(reply: Reply, field: Str) -> Bool {
  reply.status() == 400
    and reply.text_at("field") == field
    and reply.text_at("error").starts_with("{field}: ")
}

test "seconds aren't taken as hundredths, even if they're whole" {
  with_pool(pool => {
    otters = pool.enter(6, 1, 4, "Otters", legs: 2)
    expect is_refused_for(pool.record(otters, 1, `{"touch":25.0,"departure":24.0}`), "touch")
    expect is_refused_for(pool.record(otters, 1, `{"touch":2500,"departure":2400.0}`), "departure")
    expect is_refused_for(pool.finish(otters, `{"time":103.0}`), "time")

    expect pool.record(otters, 1, clean).status() == 200
    expect pool.finish(otters, timed(10300)).status() == 200
    expect is_refused_for(try_correct_finish(pool.referee, otters, `{"time":104.0}`), "time")
    expect pool.event_rows(6) == ["1,1,4,Otters,10300,legal,,provisional"]

    expect is_refused_for(pool.head.post("/meets", `{"name":"Gala","tolerance":3.0}`), "tolerance")
    expect pool.try_enter(60, 1, 4, "Otters 2.0", legs: 2).text_at("team") == "Otters 2.0"
  })
}

test "a lane may end in .0, but a time may not have an exponent" {
  with_pool(pool => {
    // No helper can write a lane in this way.
    entry = `{"event":3,"heat":1,"lane":4.0,"team":"Otters","legs":2}`
    otters = pool.referee.post("/meets/{pool.meet}/relays", entry)
    expect otters.status() == 201 and otters.json_at("lane") == "4"
    refused = pool.record(otters.int_at("id"), 1, `{"touch":25e2,"departure":2400}`)
    expect is_refused_for(refused, "touch")
  })
}

type Field = touch | departure | reported_touch | finish | corrected_finish | tolerance

// Sends a request that's valid apart from how that number is written. Returns the field's name too.
fn send(pool: Pool, field: Field, number: Str) -> (Reply, Text) {
  relay = pool.enter(lane: Int(field))
  (name, others): (Text, Str) = match field {
    :touch => ("touch", `,"departure":2400`)
    :departure => ("departure", `,"touch":2500`)
    :reported_touch => ("touch", `,"pad_failed":true`)
    :finish | :corrected_finish => ("time", "")
    :tolerance => ("tolerance", `,"name":"Gala"`)
  }

  body = "\{\"{name}\": {number} {others}}"
  reply = match field {
    :touch | :departure | :reported_touch => pool.record(relay, 1, body)
    :finish => pool.finish(relay, body)
    :corrected_finish => {
      expect pool.finish(relay, timed(10300)).status() == 200
      try_correct_finish(pool.referee, relay, body)
    }
    :tolerance => pool.head.post("/meets", body)
  }

  (reply, name)
}

type Whole = Int where 1 <= it <= 999_999_999_999_999

test "each time and tolerance is taken exactly if it's written with no point" (whole: Whole) {
  suffix = each("", ".0", ".00", ".2", ".0e0")
  with_pool(pool => {
    for field in Field.all {
      (reply, name) = send(pool, field, "{whole}{suffix}")
      if suffix.is_empty() {
        expect reply.status() is 200 | 201 and reply.body.contains("\"{name}\":{whole}")
      } else {
        expect is_refused_for(reply, name)
      }
    }
  })
}
