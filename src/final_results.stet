// A referee makes an event's results final, and the head referee may reopen it.
import error
import json { Json }
import server/db { Tx }
import server/http
import server/row_ids { Id }
import server/verbs { Verbs }
import ./access { HeadReferee, Meets, Official, Referee }
import ./events { Event }
import ./finality { Status, StatusChange }
import ./placings
import ./readable { Reason }
import ./relays { Number }
import ./results

pub fn add_routes(edit router: http.Router<Text>) {
  router.query("GET /meets/:meet_id/events/:number", find_state)
  router.change("POST /meets/:meet_id/events/:number/final", make_final)
  router.change("POST /meets/:meet_id/events/:number/reopen", reopen)
}

pub data EventState is Json { status: Status, history: List<StatusChange> }

fn find_state(official: Official, edit tx: Tx, meet_id: Id<Meets>, number: Number) -> EventState {
  event = events.find_event(official, edit tx, meet_id, number)
  history = finality.find_history(official, edit tx, event)
  EventState { status: finality.status_after(history), history }
}

// This has to read all that the event's export depends on, in this transaction. That's how Postgres
// knows that a change which races it can't be saved too.
pub fn make_final(referee: Referee, edit tx: Tx, meet_id: Id<Meets>, number: Number) -> EventState {
  // Nothing is saved unless this event's relays were looked up, and found to be settled.
  claim before Tx.execute(_, _) {
    any results.find_swims(_, _, event) returned swims {
      event.meet_id == meet_id and event.number == number and placings.is_settled(swims)
    }
  }

  state = find_state(referee.caller, edit tx, meet_id, number)
  if state.status == :final { return state }

  swims = results.find_swims(referee.caller, edit tx, Event { meet_id, number })
  if not placings.is_settled(swims) {
    fail error.conflict(
      "that event has a relay that's pending, or an exchange that a referee has to decide",
      code: "not_settled",
    )
  }

  tx.execute("""
    insert into {access.finals_to_add(referee)} (meet_id, event, number, action, referee)
    values ({meet_id}, {number}, {state.history.size + 1}, 'made_final', {referee.caller.id})
    """)
  find_state(referee.caller, edit tx, meet_id, number)
}

data Reopening is Json { reason: Reason }

fn reopen(
  head: HeadReferee,
  edit tx: Tx,
  meet_id: Id<Meets>,
  number: Number,
  reopening: Reopening,
) -> EventState {
  reopenings = access.reopenings_to_add(head, edit tx)
  state = find_state(head.caller, edit tx, meet_id, number)
  if state.status != :final {
    fail error.conflict("that event isn't final", code: "not_final")
  }

  tx.execute("""
    insert into {reopenings} (meet_id, event, number, action, reason, referee)
    values ({meet_id}, {number}, {state.history.size + 1}, 'reopened', {reopening.reason},
      {head.caller.id})
    """)
  find_state(head.caller, edit tx, meet_id, number)
}
