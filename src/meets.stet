// A meet states its tolerance, and lists the relays that will swim.
import codec
import error
import json { Json }
import sql { Row }
import server/db { Db, Page, Tx }
import server/http { Created }
import server/owned
import server/row
import server/row_ids { Id }
import server/verbs { Verbs }
import ./access { HeadReferee, Meets, Official, Referee, Relays }
import ./finality
import ./readable { has_visible_char }
import ./hundredths { Hundredths }

pub fn add_routes(edit router: http.Router<Text>) {
  router.query("GET /meets", list_meets)
  router.change("POST /meets", add_meet)
  router.query("GET /meets/:meet_id/relays", list_relays)
  router.change("POST /meets/:meet_id/relays", enter_relay)
  router.change("PATCH /relays/:relay_id", correct_entry)
}

// Far more than any real meet has. With the limit on legs, it keeps a meet's results in memory.
const max_relays = 10_000

type Paging = owned.Wanted<200>

type Name = Text
  where it.char_count() <= 100 and has_visible_char(it),
    "must have 1 to 100 characters, and not be blank"

// The number of an event, a heat or a lane. A pool with ten lanes has a lane 0.
pub type Number = Int where 0 <= it <= 99_999

pub type Legs = Int where 2 <= it <= 20

pub data Meet is Json, Row { id: Id<Meets>, name: Text, tolerance: Hundredths }

pub fn find_meet(official: Official, edit tx: Tx, id: Id<Meets>) -> Meet {
  error.found(tx.find<Meet>(access.meets(official), id))
}

pub fn latest_meets(official: Official, edit tx: Tx) -> List<Meet> {
  tx.all<Meet>("select * from {access.meets(official)} order by id desc limit 10")
}

fn list_meets(official: Official, edit tx: Tx, paging: Paging) -> Page<Meet> {
  tx.page<Meet>(access.meets(official), "id desc", paging.page())
}

data NewMeet is Json { name: Name, tolerance: Hundredths }

fn add_meet(head: HeadReferee, edit tx: Tx, new: NewMeet) -> Created<Meet> {
  meets = access.meets_to_add(head, edit tx)
  Created(row.required(tx.execute_one<Meet>("""
    insert into {meets} (name, tolerance) values ({new.name}, {new.tolerance}) returning *
    """)))
}

// One team's swim in one heat.
pub data Relay is Json, Row {
  id: Id<Relays>,
  meet_id: Id<Meets>,
  event: Int,
  heat: Int,
  lane: Int,
  team: Text,
  legs: Legs,
}

pub fn find_relay(official: Official, edit tx: Tx, id: Id<Relays>) -> Relay {
  error.found(tx.find<Relay>(access.relays(official), id))
}

// Nobody can correct its entry until the transaction ends.
pub fn lock_relay(referee: Referee, edit tx: Tx, id: Id<Relays>) -> Relay {
  error.found(tx.find_for_update<Relay>(access.relays_to_change(referee), id))
}

// Stands for an entry in a form. The team is in hex, since a browser would alter a line break.
pub fn entry_key(event: Int, heat: Int, lane: Int, team: Str) -> Text {
  "{event}.{heat}.{lane}.{codec.hex(team)}"
}

// The relays of one meet that have the same event number.
pub data Event { meet_id: Id<Meets>, number: Int }

pub fn Event.of(relay: Relay) -> Event { Event { meet_id: relay.meet_id, number: relay.event } }

pub fn relays_in(official: Official, event: Event) -> sql.Rows<Relays> {
  access.relays(official).where("meet_id = {event.meet_id} and event = {event.number}")
}

pub fn find_event(official: Official, edit tx: Tx, meet_id: Id<Meets>, number: Number) -> Event {
  event = Event { meet_id, number }
  _ = error.found(tx.one<Int>("select id from {relays_in(official, event)} limit 1"))
  event
}

pub fn list_events(official: Official, edit tx: Tx, meet_id: Id<Meets>) -> List<Event> {
  numbers = tx.all<Int>("""
    select distinct event from {access.relays(official)} where meet_id = {meet_id} order by event
    """)
  numbers.map(number => Event { meet_id, number })
}

fn list_relays(official: Official, edit tx: Tx, meet_id: Id<Meets>, paging: Paging) -> Page<Relay> {
  meet = find_meet(official, edit tx, meet_id)
  relays = access.relays(official).where("meet_id = {meet.id}")
  tx.page<Relay>(relays, "event, heat, lane", paging.page())
}

data NewRelay is Json { event: Number, heat: Number, lane: Number, team: Name, legs: Legs = 4 }

fn enter_relay(referee: Referee, edit tx: Tx, meet_id: Id<Meets>, new: NewRelay) -> Created<Relay> {
  meet = find_meet(referee.caller, edit tx, meet_id)
  finality.check_open(referee.caller, edit tx, Event { meet_id, number: new.event })
  relays = access.relays_to_change(referee)
  entered = row.required(tx.one<Int>("select count(*) from {relays} where meet_id = {meet.id}"))
  if entered >= max_relays {
    fail error.conflict("a meet can have {max_relays} relays", code: "meet_full")
  }

  relay = tx.execute_one<Relay>("""
    insert into {relays} (meet_id, event, heat, lane, team, legs)
    values ({meet.id}, {new.event}, {new.heat}, {new.lane}, {new.team}, {new.legs})
    on conflict (meet_id, event, heat, lane) do nothing returning *
    """)
  Created(relay else fail lane_taken())
}

fn lane_taken() -> error.Error {
  error.conflict("that lane already has a relay", code: "lane_taken")
}

// A field that's none stays as it was.
data EntryCorrection is Json {
  event: Number?,
  heat: Number?,
  lane: Number?,
  team: Name?,
  legs: Legs?,
}
  where event is not none
      or heat is not none
      or lane is not none
      or team is not none
      or legs is not none, "must have at least one of event, heat, lane, team and legs"

// The highest number among the relay's recorded exchanges, if it has any.
fn find_last_exchange(official: Official, edit tx: Tx, relay_id: Id<Relays>) -> Int? {
  tx.one<Int>("""
    select number from {access.exchanges(official)} where relay_id = {relay_id}
    order by number desc limit 1
    """)
}

// All that's recorded of a relay refers to its id, and so follows it to wherever it's moved.
fn correct_entry(
  referee: Referee,
  edit tx: Tx,
  relay_id: Id<Relays>,
  new: EntryCorrection,
) -> Relay {
  // The reply is that relay, with the fields that were sent and the rest as they were.
  claim if succeeds {
    any find_relay(_, _, asked) returned found {
      asked == relay_id
        and (result.id, result.meet_id) == (found.id, found.meet_id)
        and result.event == (new.event else found.event)
        and result.heat == (new.heat else found.heat)
        and result.lane == (new.lane else found.lane)
        and result.team == (new.team else found.team)
        and result.legs == (new.legs else found.legs)
    }
  }

  // If that differs it's saved, and nothing else is, so the relay's records are left alone.
  claim never uses Db.write except [Tx.save]
  claim if succeeds {
    any find_relay(_, _, _) returned found {
      if result == found {
        Tx.save never called
      } else {
        Tx.save.calls.size == 1
          and Tx.save<Relays, sql.Everyone, Relay>(_, _, found, result) returned _
      }
    }
  }

  // Nothing is saved unless the relay's event, and the one that it joins, were found to be open.
  claim before Tx.save<Relays, sql.Everyone, Relay>(_, _, was, now) {
    finality.check_open(_, _, Event { meet_id: was.meet_id, number: was.event }) returned _
      and finality.check_open(_, _, Event { meet_id: now.meet_id, number: now.event }) returned _
  }

  // It never loses a leg that a recorded exchange leads to.
  claim before Tx.save<Relays, sql.Everyone, Relay>(_, _, was, now) {
    now.legs >= was.legs or any find_last_exchange(_, _, asked) returned found {
      asked == was.id and (found else 0) + 1 <= now.legs
    }
  }

  relay = find_relay(referee.caller, edit tx, relay_id)
  corrected = Relay {
    ..relay,
    event: new.event else relay.event,
    heat: new.heat else relay.heat,
    lane: new.lane else relay.lane,
    team: new.team else relay.team,
    legs: new.legs else relay.legs,
  }

  if corrected == relay { return relay }

  // A move changes the results of the event that it leaves, and of the one that it joins.
  finality.check_open(referee.caller, edit tx, Event.of(relay))
  finality.check_open(referee.caller, edit tx, Event.of(corrected))
  other = tx.one<Int>("""
    select id from {relays_in(referee.caller, Event.of(corrected))}
    where heat = {corrected.heat} and lane = {corrected.lane} and id <> {relay.id}
    """)
  if other is not none { fail lane_taken() }

  if corrected.legs < relay.legs
      and find_last_exchange(referee.caller, edit tx, relay.id) is some(number)
      and number >= corrected.legs {
    fail error.conflict(
      "that relay has a recorded exchange that needs more legs",
      code: "exchange_recorded",
    )
  }

  tx.save(access.relays_to_change(referee), relay, corrected)
  corrected
}
