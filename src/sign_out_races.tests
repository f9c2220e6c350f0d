// The head referee's sign-out takes several steps. These tests act at each point of it.
import json
import keys { FakeKeys }
import tasks
import server/scenarios { Reply, as_user, wait }
import server/test_db
import ./scenes {
  Pool, is_signed_in, legal_times, password_of, sign_in, try_add_official, try_end_others,
  try_sign_in, with_pool,
}

with scenarios, Keys, KeyChecks = FakeKeys.with_keys([("DATABASE_URL", "".bytes)])

// A request takes about 50 ms of a test's time, and each of its statements a few. Each round acts a
// little later, so that they go from before the sign-out to after it.
const rounds = 60
const round_length = 3ms
const sign_out_begins = 100ms

type Timing = before | during | after
data Raced { reply: Reply, timing: Timing, is_saved_afterward: Bool }

fn saved_rows() -> List<List<Text?>> {
  test_db.rows("""
    select id::text from exchange
    union all select name || role || coalesce(password_hash, '') from official order by 1
    """)
}

fn race(pool: Pool, round: Int, act: concurrent fn() -> Reply) -> Raced {
  ((began, ended, saved_by_then), (sent, reply, answered)) = tasks.all(
    () => {
      wait(sign_out_begins)
      began = Clock.now()
      expect try_end_others(pool.head).status() == 204
      (began, Clock.now(), saved_rows())
    },
    () => {
      wait(round_length * round)
      (Clock.now(), act(), Clock.now())
    },
  )

  expect is_signed_in(pool.head)
  timing: Timing = if answered < began { :before } else if sent > ended { :after } else { :during }

  // If requests come to take longer, the rounds have to grow with them.
  if round == 0 { expect timing == :before }
  if round == rounds - 1 { expect timing == :after }
  Raced { reply, timing, is_saved_afterward: saved_rows() != saved_by_then }
}

// Checks a write from a tablet that's being signed out, and returns whether it was accepted.
fn Raced.was_accepted(self, success: Int) -> Bool {
  status = @reply.status()
  match @timing {
    :before => expect status == success
    :during => expect status == success or status == 401
    :after => expect status == 401
  }

  expect not @is_saved_afterward
  status == success
}

test "a recording is saved before the sign-out ends, or is refused" {
  with_pool(pool => {
    for round in 0..rounds {
      relay = pool.try_enter(lane: round, by: pool.head).int_at("id")
      (jo, exchanges) = (sign_in("jo"), "/relays/{relay}/exchanges")
      raced = race(pool, round, () => jo.put("{exchanges}/1", legal_times))
      expect raced.was_accepted(200) == (pool.head.get(exchanges).int_at("items.size") == 1)
      expect not is_signed_in(jo)
    }
  })
}

test "signing in during the sign-out works, and brings no other tablet back" {
  name = each("jo", "hana")
  with_pool(pool => {
    for round in 0..rounds {
      old_tablet = sign_in(name)
      raced = race(pool, round, () => try_sign_in(name, password_of(name)))
      expect raced.reply.status() == 204 and not is_signed_in(old_tablet)
      stays_in = is_signed_in(as_user(name).with_login(raced.reply))
      if raced.timing != :during { expect stays_in == (raced.timing == :after) }
    }
  })
}

test "changing a password doesn't get a tablet through the sign-out" {
  with_pool(pool => {
    var password = password_of("jo")
    for round in 0..rounds {
      jo = as_user("jo").with_login(try_sign_in("jo", password))
      chosen = "known to jo alone {round}"
      change = json.object().put("old_password", password).put("new_password", chosen).finish()
      raced = race(pool, round, () => jo.post("/password", change))
      if raced.was_accepted(204) { password = chosen }
      expect not is_signed_in(jo) and not raced.reply.contains("set-cookie")
    }

    expect try_sign_in("jo", password).status() == 204
  })
}

test "being removed and added again during the sign-out brings no tablet back" {
  with_pool(pool => {
    for round in 0..rounds {
      (jo, ray) = (sign_in("jo"), sign_in("ray"))
      raced = race(pool, round, () => {
        expect pool.head.delete("/officials/jo").status() == 204
        try_add_official(pool.head, "jo", "judge")
      })

      expect raced.reply.status() == 201 and not is_signed_in(jo) and not is_signed_in(ray)
      expect is_signed_in(sign_in("jo"))
    }
  })
}

test "the head referee's spare tablet adds an official before the sign-out ends, or is refused" {
  with_pool(pool => {
    for round in 0..rounds {
      expect pool.head.delete("/officials/jo").status() == 204
      spare = sign_in("hana")
      raced = race(pool, round, () => try_add_official(spare, "jo", "judge"))
      again = try_add_official(pool.head, "jo", "judge")
      expect again.status() == if raced.was_accepted(201) { 409 } else { 201 }
      expect not is_signed_in(spare)
    }
  })
}
