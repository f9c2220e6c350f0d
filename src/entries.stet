// Referees enter a meet's relays, and correct their entries. An entry is a relay's event, heat,
// lane, team and number of legs.
import error
import json { Json }
import sql
import server/db { Db, Page, Tx }
import server/http { Created }
import server/owned
import server/row
import server/row_ids { Id }
import server/verbs { Verbs }
import ./access { Meets, Official, Referee, Relays }
import ./events { Event, relays_in }
import ./finality
import ./meets { find_meet }
import ./readable { Name }
import ./relays { Legs, Number, Relay, find_relay }

pub fn add_routes(edit router: http.Router<Text>) {
  router.query("GET /meets/:meet_id/relays", list_relays)
  router.change("POST /meets/:meet_id/relays", enter_relay)
  router.change("PATCH /relays/:relay_id", correct_entry)
}

// Far more than any real meet has. With the limit on legs, it keeps a meet's results in memory.
const max_relays = 10_000

type Paging = owned.Wanted<200>

fn list_relays(official: Official, edit tx: Tx, meet_id: Id<Meets>, paging: Paging) -> Page<Relay> {
  meet = find_meet(official, edit tx, meet_id)
  relays = access.relays(official).where("meet_id = {meet.id}")
  tx.page<Relay>(relays, "event, heat, lane", paging.page())
}

data NewRelay is Json { event: Number, heat: Number, lane: Number, team: Name, legs: Legs = 4 }

fn enter_relay(referee: Referee, edit tx: Tx, meet_id: Id<Meets>, new: NewRelay) -> Created<Relay> {
  meet = find_meet(referee.caller, edit tx, meet_id)
  finality.check_open(referee.caller, edit tx, Event { meet_id, number: new.event })
  relays = access.relays_to_change(referee)
  entered = row.required(tx.one<Int>("select count(*) from {relays} where meet_id = {meet.id}"))
  if entered >= max_relays {
    fail error.conflict("a meet can have {max_relays} relays", code: "meet_full")
  }

  relay = tx.execute_one<Relay>("""
    insert into {relays} (meet_id, event, heat, lane, team, legs)
    values ({meet.id}, {new.event}, {new.heat}, {new.lane}, {new.team}, {new.legs})
    on conflict (meet_id, event, heat, lane) do nothing returning *
    """)
  Created(relay else fail lane_taken())
}

fn lane_taken() -> error.Error {
  error.conflict("that lane already has a relay", code: "lane_taken")
}

// A field that's none stays as it was.
data EntryCorrection is Json {
  event: Number?,
  heat: Number?,
  lane: Number?,
  team: Name?,
  legs: Legs?,
}
  where event is not none
      or heat is not none
      or lane is not none
      or team is not none
      or legs is not none, "must have at least one of event, heat, lane, team and legs"

// The highest number among the relay's recorded exchanges, if it has any.
fn find_last_exchange(official: Official, edit tx: Tx, relay_id: Id<Relays>) -> Int? {
  tx.one<Int>("""
    select number from {access.exchanges(official)} where relay_id = {relay_id}
    order by number desc limit 1
    """)
}

// All that's recorded of a relay refers to its id, and so follows it to wherever it's moved.
fn correct_entry(
  referee: Referee,
  edit tx: Tx,
  relay_id: Id<Relays>,
  new: EntryCorrection,
) -> Relay {
  // The reply is that relay, with the fields that were sent and the rest as they were.
  claim if succeeds {
    any find_relay(_, _, asked) returned found {
      asked == relay_id
        and (result.id, result.meet_id) == (found.id, found.meet_id)
        and result.event == (new.event else found.event)
        and result.heat == (new.heat else found.heat)
        and result.lane == (new.lane else found.lane)
        and result.team == (new.team else found.team)
        and result.legs == (new.legs else found.legs)
    }
  }

  // If that differs it's saved, and nothing else is, so the relay's records are left alone.
  claim never uses Db.write except [Tx.save]
  claim if succeeds {
    any find_relay(_, _, _) returned found {
      if result == found {
        Tx.save never called
      } else {
        Tx.save.calls.size == 1
          and Tx.save<Relays, sql.Everyone, Relay>(_, _, found, result) returned _
      }
    }
  }

  // Nothing is saved unless the relay's event, and the one that it joins, were found to be open.
  claim before Tx.save<Relays, sql.Everyone, Relay>(_, _, was, now) {
    finality.check_open(_, _, Event { meet_id: was.meet_id, number: was.event }) returned _
      and finality.check_open(_, _, Event { meet_id: now.meet_id, number: now.event }) returned _
  }

  // It never loses a leg that a recorded exchange leads to.
  claim before Tx.save<Relays, sql.Everyone, Relay>(_, _, was, now) {
    now.legs >= was.legs or any find_last_exchange(_, _, asked) returned found {
      asked == was.id and (found else 0) + 1 <= now.legs
    }
  }

  relay = find_relay(referee.caller, edit tx, relay_id)
  corrected = Relay {
    ..relay,
    event: new.event else relay.event,
    heat: new.heat else relay.heat,
    lane: new.lane else relay.lane,
    team: new.team else relay.team,
    legs: new.legs else relay.legs,
  }

  if corrected == relay { return relay }

  // A move changes the results of the event that it leaves, and of the one that it joins.
  finality.check_open(referee.caller, edit tx, Event.of(relay))
  finality.check_open(referee.caller, edit tx, Event.of(corrected))
  other = tx.one<Int>("""
    select id from {relays_in(referee.caller, Event.of(corrected))}
    where heat = {corrected.heat} and lane = {corrected.lane} and id <> {relay.id}
    """)
  if other is not none { fail lane_taken() }

  if corrected.legs < relay.legs
      and find_last_exchange(referee.caller, edit tx, relay.id) is some(number)
      and number >= corrected.legs {
    fail error.conflict(
      "that relay has a recorded exchange that needs more legs",
      code: "exchange_recorded",
    )
  }

  tx.save(access.relays_to_change(referee), relay, corrected)
  corrected
}
