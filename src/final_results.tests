import keys { FakeKeys }
import sql
import tasks
import server/scenarios
import ./scenes {
  Pool, breaks, clean, did_not_finish, is_conflict, is_saved, jumped, no_touch, scratched, timed,
  try_doubt, try_final, try_reopen, try_review, with_pool,
}

with scenarios, Keys, KeyChecks = FakeKeys.with_keys([("DATABASE_URL", "".bytes)])

fn is_unsettled(pool: Pool, event: Int) -> Bool {
  is_conflict(try_final(pool.referee, pool.meet, event), "not_settled")
}

test "a referee makes an event final, the head referee reopens it, and both are kept" {
  with_pool(pool => {
    _ = (pool.swim(1, 1, 5, "Seals", 10290), pool.swim(2, 1, 5, "Seals", 10290))
    other_meet = pool.at_new_meet()
    _ = other_meet.swim(1, 1, 5, "Seals", 10290)
    path = "/meets/{pool.meet}/events/1"
    expect pool.judge.get(path).body == `{"status":"provisional","history":[]}`
    expect try_final(pool.judge, pool.meet, 1).status() == 403
    expect is_conflict(try_reopen(pool.head, pool.meet, 1), "not_final")

    made = try_final(pool.referee, pool.meet, 1)
    expect made.status() == 200 and made.text_at("status") == "final"
    again = try_final(pool.head, pool.meet, 1)
    expect again.status() == 200 and again.body == made.body
    expect pool.judge.get(path).body == made.body
    expect pool.event_rows(1) == ["1,1,5,Seals,10290,legal,,final"]
    provisional: List<Text> = ["1,1,5,Seals,10290,legal,,provisional"]
    expect pool.event_rows(2) == provisional and other_meet.event_rows(1) == provisional

    expect try_reopen(pool.referee, pool.meet, 1).status() == 403
    expect try_reopen(pool.head, pool.meet, 1, " ").status() == 400
    expect pool.head.post("{path}/reopen", `{}`).status() == 400
    reopened = try_reopen(pool.head, pool.meet, 1)
    expect reopened.status() == 200 and reopened.body == pool.judge.get(path).body
    expect is_conflict(try_reopen(pool.head, pool.meet, 1), "not_final")
    expect reopened.text_at("status") == "provisional" and pool.event_rows(1) == provisional
    expect reopened.int_at("history.size") == 2
    expect ["action", "referee"].map(field => reopened.text_at("history.0.{field}"))
      == ["made_final", "ray"]
    expect ["action", "referee", "reason"].map(field => reopened.text_at("history.1.{field}"))
      == ["reopened", "hana", "Protest upheld"]
    expect reopened.text_at("history.1.changed_at").starts_with("2027-03-01T09:")

    // A tablet may send an empty object in place of no body.
    remade = pool.head.post("{path}/final", `{}`)
    expect remade.text_at("status") == "final" and remade.int_at("history.size") == 3
  })
}

test "an event with no relays isn't found" {
  with_pool(pool => {
    _ = pool.enter()
    for (meet, event) in [(pool.meet, 7), (pool.meet + 1, 1)] {
      expect pool.judge.get("/meets/{meet}/events/{event}").status() == 404
      expect try_final(pool.referee, meet, event).status() == 404
      expect try_reopen(pool.head, meet, event).status() == 404
    }
  })
}

test "an event isn't final while a relay is pending" {
  with_pool(pool => {
    _ = pool.swim(1, 1, 5, "Seals", 10290)
    (eels, cod) = (pool.enter(1, 1, 3, "Eels", legs: 2), pool.enter(1, 2, 3, "Cod", legs: 2))
    expect is_unsettled(pool, 1)
    _ = (pool.finish(eels, scratched), pool.finish(cod, timed(10000)))
    expect is_unsettled(pool, 1)
    id = pool.record(cod, 1, clean).int_at("id")
    _ = try_doubt(pool.judge, id)
    expect is_unsettled(pool, 1)
    _ = try_review(pool.referee, id, "legal", doubt_seen: true)
    expect try_final(pool.referee, pool.meet, 1).int_at("history.size") == 1
  })
}

test "a team's disqualification isn't final until a referee has reviewed it" {
  with_pool(pool => {
    pike = pool.swim(3, 1, 4, "Pike", 9900, jumped)
    expect pool.referee.get("/waiting").int_at("items.size") == 0 and is_unsettled(pool, 3)
    _ = try_review(pool.referee, pike.exchange, "early")
    expect try_final(pool.referee, pool.meet, 3).status() == 200
    expect pool.event_rows(3) == [",1,4,Pike,,disqualified,1,final"]
  })
}

test "a relay that didn't finish needs its waiting exchange decided, but not its missing one" {
  with_pool(pool => {
    relay = pool.enter(4, 1, 1, "Sole", legs: 4)
    _ = (pool.record(relay, 1, clean), pool.finish(relay, did_not_finish))
    id = pool.record(relay, 2, no_touch).int_at("id")
    expect pool.event_rows(4) == [",1,1,Sole,,pending,,provisional"] and is_unsettled(pool, 4)
    expect pool.meet_rows() == ["4,1,1,Sole,pending,"]

    _ = try_review(pool.referee, id, "legal")
    expect pool.event_rows(4) == [",1,1,Sole,,did_not_finish,,provisional"]
    expect pool.meet_rows() == ["4,1,1,Sole,did_not_finish,"]
    expect try_final(pool.referee, pool.meet, 4).status() == 200
  })
}

test "a disqualified relay's waiting exchange still has to be decided" {
  with_pool(pool => {
    relay = pool.enter(5, 1, 1, "Sole", legs: 4)
    _ = pool.finish(relay, scratched)
    _ = try_review(pool.referee, pool.record(relay, 1, jumped).int_at("id"), "early")
    id = pool.record(relay, 2, no_touch).int_at("id")
    expect pool.event_rows(5) == [",1,1,Sole,,disqualified,1,provisional"] and is_unsettled(pool, 5)
    _ = try_review(pool.referee, id, "legal")
    expect try_final(pool.referee, pool.meet, 5).status() == 200
  })
}

test "when an event is made final or reopened twice at once, it happens once" {
  with_pool(pool => {
    _ = pool.swim(1, 1, 5, "Seals", 10290)
    referees = [pool.head, pool.referee]
    made = simulate(only: [], () => tasks.map_index(2, i => try_final(referees[i], pool.meet, 1)))
    expect made.all(reply => reply.status() == 200 and reply.int_at("history.size") == 1)

    reopened = tasks.map_index(2, _ => try_reopen(pool.head, pool.meet, 1))
    expect reopened.count(reply => is_conflict(reply, "not_final")) == 1
    expect pool.judge.get("/meets/{pool.meet}/events/1").int_at("history.size") == 2
  })
}

fn changing(number: Int, action: Str, reason: Str?) -> sql.Statement {
  """
    insert into status_change (meet_id, event, number, action, reason, referee)
    values (1, 1, {number}, {action}, {reason}, 'hana')
    """
}

test "the database keeps an event's history whole and in order" {
  with_pool(_ => {
    expect breaks("actions_take_turns", changing(1, "reopened", "Protest"))
    expect breaks("status_changes_have_no_gaps", changing(2, "reopened", "Protest"))
    expect is_saved(changing(1, "made_final", none))
    expect breaks("actions_take_turns", changing(2, "made_final", none))
    expect breaks("reopening_has_reason", changing(2, "reopened", none))
    expect breaks("status_change_is_fixed", "update status_change set referee = 'ray'")
    expect breaks("status_change_is_kept", "delete from status_change")
  })
}
