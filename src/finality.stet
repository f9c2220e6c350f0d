// Whether an event's results are final, and how they came to be.
import error
import json { Json }
import sql { Row }
import server/db { Tx }
import server/row_ids { Id }
import ./access { Official, Relays, StatusChanges }
import ./events { Event }
import ./relays

pub type Status = provisional | final
pub Status is Json

pub type Action = made_final | reopened
pub Action is Json
pub Action is Row

pub data StatusChange is Json, Row {
  id: Id<StatusChanges>,
  action: Action,
  reason: Text?,
  referee: Text,
  changed_at: Moment,
}

// Oldest first.
pub fn find_history(official: Official, edit tx: Tx, event: Event) -> List<StatusChange> {
  tx.all<StatusChange>("""
    select * from {access.status_changes(official)}
    where meet_id = {event.meet_id} and event = {event.number} order by number
    """)
}

pub fn status_after(history: [StatusChange]) -> Status {
  if history.last()?.action == some(:made_final) { :final } else { :provisional }
}

pub fn find_status(official: Official, edit tx: Tx, event: Event) -> Status {
  status_after(find_history(official, edit tx, event))
}

pub fn refusal() -> error.Error { error.conflict("that event is final", code: "event_final") }

// Each change to an event's relays begins with this, or makes the same test if it may be a repeat.
pub fn check_open(official: Official, edit tx: Tx, event: Event) {
  if find_status(official, edit tx, event) == :final { fail refusal() }
}

pub fn check_relay_open(official: Official, edit tx: Tx, relay_id: Id<Relays>) {
  check_open(official, edit tx, Event.of(relays.find_relay(official, edit tx, relay_id)))
}
