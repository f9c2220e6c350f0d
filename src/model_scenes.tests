// Plays series of actions, and compares the server with the model after each.
import keys { FakeKeys }
import server/scenarios
import ./model { Ending, Finding, Team }
import ./model_comparison { compare }
import ./model_driver { Action, Driver, Fields, Number, Page, RelayAction, Seen, Times }
import ./scenes { with_pool }

with scenarios, Keys, KeyChecks = FakeKeys.with_keys([("DATABASE_URL", "".bytes)])

// The comparing begins after those in `start`.
fn play(actions: [Action], start: [Action] = []) {
  with_pool(pool => {
    var driver = Driver(pool)
    for action in start { driver.act(action) }
    for action in actions {
      driver.act(action)
      compare(pool, driver.model)
    }
  })
}

type Actions = List<Action> where it.size <= 30

test "the exchanges, the waiting list and the results agree with a plain model" (actions: Actions) {
  set_time_limit(5m)
  play(actions)
}

// Generated actions seldom reach a final event, so these begin with two. Otters are legal, Rays are
// disqualified with an exchange unrecorded, and Eels were cleared after a late pad report.
test "they agree on what follows final results" (actions: Actions) {
  set_time_limit(5m)
  var start: List<Action> = [:record(:rays, 1, :left_early_by(4), :jo), :review(0, :early, :ray)]
  start.extend([:record(:eels, 1, :left_early_by(0), :jo), :report_pad(1, :both, :jo)])
  start.push(:review(1, :legal, :ray))
  for number in 1..=3 { start.push(:record(:otters, number, :left_early_by(0), :jo)) }
  for team in [Team.otters, Team.eels] {
    start.extend([:on_relay(:finish(team, :slow)), :on_relay(:make_final(team))])
  }

  play(actions, start)
}

// Generated actions seldom settle a whole relay, so here the others are legal, and one decides it.
test "they agree through each history of the exchange that decides a relay" {
  times = each(Times.left_early_by(3), Times.left_early_by(4), Times.failed_pad(6))
  (first, second) = each((Finding.legal, Finding.early), (Finding.early, Finding.legal))
  var actions: List<Action> = [
    :record(:otters, 3, :left_early_by(0), :jo),
    :record(:eels, 1, :left_early_by(3), :ray),
    :record(:otters, 1, :left_early_by(3), :jo),
    :record(:otters, 2, times, :jo),
  ]
  if each(false, true) { actions.push(:doubt(3, :jo)) }
  play(
    actions + [
      :review(3, first, :ray),
      :review(3, second, :hana),
      :doubt(3, :jo),
      :review(0, :early, :ray),
      :review(3, second, :ray),
    ]
  )
}

// Another exchange on the page has a doubt all along, and seeing that one doesn't count.
test "they agree wherever a report comes between a referee's looks and decisions" {
  times = each(Times.no_touch, Times.left_early_by(4))
  decision: Action = each(:decide(1, :legal), :unaware_review(1, :legal, Seen {}))
  looking: Action = :look(1, :of_referees)
  var steps: List<Action> = [looking, decision, :stale_review(1, :early), looking, decision]
  report: Action = each(:doubt(1, :jo), :report_pad(1, :both, :jo), :report_pad(1, :departure, :jo))
  steps.insert(each(0..=steps.size), report)
  steps.push(:report_pad(1, :departure, :hana))
  play([:record(:rays, 1, :no_touch, :jo), :doubt(0, :jo), :record(:eels, 1, times, :jo)] + steps)
}

test "they agree wherever a pad report comes among an exchange's doubt and reviews" {
  set_time_limit(5m)
  looking: Action = :look(0, each(Page.all))
  var steps: List<Action> = [
    looking,
    :doubt(0, :jo),
    :decide(0, :legal),
    looking,
    :unaware_review(0, :early, Seen { pad_report: true }),
    :unaware_review(0, :early, Seen { doubt: true }),
    :decide(0, :legal),
    :unaware_review(0, :legal, Seen {}),
  ]
  steps.insert(each(0..=steps.size), :report_pad(0, :neither, :jo))
  steps.extend([:on_relay(:make_final(:eels)), looking, :decide(0, :early)])
  steps.extend([:report_pad(0, :touch, :hana), :on_relay(:make_final(:eels))])
  play(steps, [:record(:eels, 1, :left_early_by(4), :jo), :on_relay(:finish(:eels, :slow))])
}

test "they agree on each kind of readings that's sent after each other kind" {
  times: List<u8?> = [none, 0, 4]
  first = Times.exactly(each(times), each(times), each(false, true))
  var actions: List<Action> = [:record(:eels, 1, first, :jo)]
  for pad_failed in [false, true] {
    for touch in times {
      for departure in times {
        actions.push(:record(:eels, 1, :exactly(touch, departure, pad_failed), :ray))
      }
    }
  }

  play(actions)
}

test "they agree on a relay's result and place through each of its finishes" {
  times = each(Times.left_early_by(3), Times.left_early_by(4), Times.no_touch)
  var start: List<Action> = [:record(:rays, 1, times, :jo), :on_relay(:finish(:otters, :slow))]
  for number in 1..=3 { start.push(:record(:otters, number, :left_early_by(0), :jo)) }
  if each(false, true) { start.push(:record(:rays, 2, :left_early_by(0), :jo)) }
  if each(false, true) { start.push(:review(0, :legal, :ray)) }

  var actions = List<Action>()
  for ending in Ending.all {
    change: RelayAction = if actions.is_empty() {
      :finish(:rays, ending)
    } else {
      :correct_finish(:rays, ending)
    }

    actions.extend([:on_relay(change), :on_relay(:make_final(:rays)), :on_relay(:reopen(:rays))])
  }

  play(actions, start)
}

// Otters and Rays are tied, in events of their own, and either event may be final.
test "they agree on each kind of correction to an entry" {
  set_time_limit(5m)
  var start: List<Action> = [:on_relay(:correct_entry(:rays, Fields { event: 2 }))]
  for team in [Team.otters, Team.rays] {
    for number in 1..team.legs { start.push(:record(team, number, :left_early_by(0), :jo)) }
    start.push(:on_relay(:finish(team, :slow)))
    if each(false, true) { start.push(:on_relay(:make_final(team))) }
  }

  corrections: List<Fields> = [
    Fields {},
    Fields { event: 2, heat: 1, lane: 3, is_in_capitals: false },
    Fields { event: 1, lane: 5 },
    Fields { is_in_capitals: true },
    Fields { event: 1 },
    Fields { legs: 2, lane: 5 },
    Fields { legs: 2 },
    Fields { heat: 2 },
    Fields { lane: 5 },
    Fields { heat: 1 },
    Fields { event: 2, heat: 1 },
  ]
  play(corrections.map(fields => Action.on_relay(:correct_entry(:rays, fields))), start)
}

// Some corrections leave the entry as it was, and after some, another refusal comes first.
test "they agree on a decision from a card whose entry may have been corrected" {
  set_time_limit(5m)
  looking: Action = :look(0, each(Page.all))
  (first, others): (Fields, List<Action>) = each(
    (Fields { event: 2 }, []),
    (Fields { heat: 2 }, []),
    (Fields { lane: 4 }, []),
    (Fields { is_in_capitals: true }, []),
    (Fields { event: 1, heat: 1, lane: 3, is_in_capitals: false, legs: 2 }, []),
    (Fields { lane: 4 }, [:on_relay(:correct_entry(:rays, Fields { lane: 3 }))]),
    (Fields { lane: 4 }, [:doubt(0, :jo)]),
    (Fields { lane: 4 }, [:review(0, :early, :hana)]),
    (Fields { lane: 4 }, [:review(0, :early, :hana), :on_relay(:make_final(:rays))]),
  )

  var start: List<Action> = [:record(:rays, 1, :no_touch, :jo), looking]
  start.extend([:on_relay(:finish(:otters, :scratched)), :on_relay(:correct_entry(:rays, first))])
  play([:decide(0, :early), looking, :decide(0, :legal)], start + others)
}

test "they agree on each number of legs, whichever exchange is recorded" {
  set_time_limit(5m)
  recorded: Number = each(1..=3)
  var actions = List<Action>()
  for legs in [each(2, 3), 4, 2] {
    actions.push(:on_relay(:correct_entry(:otters, Fields { legs })))
    actions.push(:record(:otters, Number(legs - 1), :left_early_by(0), :jo))
  }

  start: List<Action> = [
    :record(:otters, recorded, :left_early_by(0), :jo),
    :on_relay(:finish(:otters, :slow)),
  ]
  play(actions, start)
}
