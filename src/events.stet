// An event has no row of its own, so it's found by its relays.
import error
import sql
import server/db { Tx }
import server/row_ids { Id }
import ./access { Meets, Official, Relays }
import ./relays { Number, Relay }

// The relays of one meet that have the same event number.
pub data Event { meet_id: Id<Meets>, number: Int }

pub fn Event.of(relay: Relay) -> Event { Event { meet_id: relay.meet_id, number: relay.event } }

pub fn relays_in(official: Official, event: Event) -> sql.Rows<Relays> {
  access.relays(official).where("meet_id = {event.meet_id} and event = {event.number}")
}

pub fn find_event(official: Official, edit tx: Tx, meet_id: Id<Meets>, number: Number) -> Event {
  event = Event { meet_id, number }
  _ = error.found(tx.one<Int>("select id from {relays_in(official, event)} limit 1"))
  event
}

pub fn list_events(official: Official, edit tx: Tx, meet_id: Id<Meets>) -> List<Event> {
  numbers = tx.all<Int>("""
    select distinct event from {access.relays(official)} where meet_id = {meet_id} order by event
    """)
  numbers.map(number => Event { meet_id, number })
}
