import keys { FakeKeys }
import tasks
import server/scenarios { Reply, TestClient, kill, start, wait }
import ./scenes {
  add_official, is_signed_in, legal_times, try_end_others, try_sign_in, with_pool, with_server,
}

with scenarios, Keys, KeyChecks = FakeKeys.with_keys([("DATABASE_URL", "".bytes)])

test "the head referee signs in with the password from the settings" {
  with_server(() => {
    expect try_sign_in("hana", "hana at the pool").status() == 204
    expect try_sign_in("Hana ", "hana at the pool").status() == 204
    expect try_sign_in("hana", "a wrong guess").status() == 401
    expect try_sign_in("nobody", "hana at the pool").status() == 401
  })
}

test "signing out ends that tablet's session alone" {
  with_server(() => {
    (first, second) = (scenes.sign_in("hana"), scenes.sign_in("hana"))
    expect first.delete("/session").status() == 204
    expect not is_signed_in(first) and is_signed_in(second)
  })
}

test "an official changes the password that they were given" {
  with_server(() => {
    hana = scenes.sign_in("hana")
    (jo, other) = (add_official(hana, "jo", "judge"), scenes.sign_in("jo"))
    wrong = `{"old_password":"a wrong guess","new_password":"known to jo alone"}`
    expect jo.post("/password", wrong).status() == 403

    changed = jo.post("/password", wrong.replace("a wrong guess", "jo at the pool"))
    expect changed.status() == 204 and is_signed_in(jo) and not is_signed_in(other)
    expect try_sign_in("jo", "jo at the pool").status() == 401
    expect try_sign_in("jo", "known to jo alone").status() == 204

    // The next start would undo this, since the settings have the head referee's password.
    expect hana.post("/password", wrong.replace("a wrong guess", "hana at the pool")).status()
      == 409
  })
}

// ## Signing out the other tablets

test "the head referee signs out every tablet but the one in their hand" {
  with_pool(pool => {
    others = [pool.judge, pool.referee, scenes.sign_in("jo"), scenes.sign_in("hana")]
    relay = pool.enter()
    expect try_end_others(pool.head).status() == 204
    expect is_signed_in(pool.head) and not others.any(is_signed_in)
    expect pool.record(relay, 1, legal_times).status() == 401

    kill()
    start([])
    expect is_signed_in(pool.head) and not others.any(is_signed_in)

    // Officials can sign in for the next session, which ends in the same way.
    next_session = scenes.sign_in("jo")
    expect is_signed_in(next_session) and not is_signed_in(pool.judge)
    expect try_end_others(pool.head).status() == 204
    expect is_signed_in(pool.head) and not is_signed_in(next_session)
  })
}

test "signing out the tablets takes the head referee and their password" {
  with_pool(pool => {
    expect try_end_others(pool.referee, "ray at the pool").status() == 403
    expect try_end_others(pool.referee).status() == 403
    expect try_end_others(pool.head, "a wrong guess").status() == 403
    expect [pool.head, pool.referee, pool.judge].all(is_signed_in)
  })
}

test "when two of the head referee's tablets ask at once, one stays signed in" {
  with_pool(pool => {
    tablets = [pool.head, scenes.sign_in("hana")]
    statuses = tasks.map_index(2, i => try_end_others(tablets[i]).status())
    expect statuses.sorted() == [204, 401]
    for i, tablet in tablets { expect is_signed_in(tablet) == (statuses[i] == 204) }
    expect not is_signed_in(pool.judge)
  })
}

test "whatever fails, the head referee stays in, and is never wrongly told that the rest are out" {
  set_time_limit(120s)
  with_pool(pool => {
    others = [pool.judge, pool.referee, scenes.sign_in("hana")]
    reply = simulate(() => try_end_others(pool.head))
    if reply.end is not :status(204) { expect try_end_others(pool.head).status() == 204 }
    expect is_signed_in(pool.head) and not others.any(is_signed_in)
  })
}

test "whatever fails, a password is changed whole or not at all, and its tablet stays in" {
  set_time_limit(120s)
  with_pool(pool => {
    other = scenes.sign_in("jo")
    change = `{"old_password":"jo at the pool","new_password":"known to jo alone"}`
    reply = simulate(() => pool.judge.post("/password", change))
    is_changed = try_sign_in("jo", "known to jo alone").status() == 204
    if reply.end is :status(204) { expect is_changed }
    expect try_sign_in("jo", "jo at the pool").status() == if is_changed { 401 } else { 204 }
    expect is_signed_in(pool.judge) and is_signed_in(other) == not is_changed
  })
}

// The tablets and the spectators' phones may share one address, as every client does here.
fn while_guessing(guess: concurrent fn() -> Reply, act: concurrent fn()) {
  _ = tasks.all(
    () => tasks.map_index(3, _ => {
      until = Clock.now() + 6s
      while Clock.now() < until {
        _ = guess()
        wait(300ms)
      }
    }),
    () => {
      wait(4s)
      act()
    },
  )
}

test "nobody else's wrong passwords hold up the head referee's sign-out" {
  is_stranger = each(true, false)
  with_pool(pool => {
    guess = `{"old_password":"a wrong guess","new_password":"known to jo alone"}`
    while_guessing(
      () => if is_stranger {
        try_sign_in("hana", "a wrong guess")
      } else {
        pool.judge.post("/password", guess)
      },
      () => {
        began = Clock.now()
        expect try_end_others(pool.head).status() == 204
        expect Clock.now() - began < 1s
      },
    )

    expect is_signed_in(pool.head) and not is_signed_in(pool.judge)
  })
}

test "a tablet that the head referee left signed in only gets ten guesses at a time" {
  with_pool(pool => {
    for _ in 0..10 {
      expect try_end_others(pool.head, "a wrong guess").status() == 403
    }

    expect try_end_others(pool.head).status() == 429 and is_signed_in(pool.judge)
    wait(30s)
    expect try_end_others(pool.head).status() == 204
  })
}
