// A time or a tolerance that's written with a decimal point is probably in seconds.
import keys { FakeKeys }
import server/scenarios { Reply }
import ./scenes { clean, timed, try_correct, with_pool }

with scenarios, Keys, KeyChecks = FakeKeys.with_keys([("DATABASE_URL", "".bytes)])

fn is_refused_for(reply: Reply, field: Str) -> Bool {
  reply.status() == 400
    and reply.text_at("field") == field
    and reply.text_at("error").starts_with("{field}: ")
}

test "seconds aren't taken as hundredths, even if they're whole" {
  with_pool(pool => {
    otters = pool.try_enter_in(6, 1, 4, "Otters").int_at("id")
    expect is_refused_for(pool.record(otters, 1, `{"touch":25.0,"departure":24.0}`), "touch")
    expect is_refused_for(pool.record(otters, 1, `{"touch":2500,"departure":2400.0}`), "departure")
    expect is_refused_for(pool.finish(otters, `{"time":103.0}`), "time")

    expect pool.record(otters, 1, clean).status() == 200
    expect pool.finish(otters, timed(10300)).status() == 200
    expect is_refused_for(try_correct(pool.referee, otters, `{"time":104.0}`), "time")
    expect pool.event_rows(6) == ["1,1,4,Otters,10300,legal,,provisional"]

    expect is_refused_for(pool.head.post("/meets", `{"name":"Gala","tolerance":3.0}`), "tolerance")
    expect pool.try_enter_in(60, 1, 4, "Otters 2.0").text_at("team") == "Otters 2.0"
  })
}
