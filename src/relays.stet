// A relay, and how to find one. Entering one and correcting its entry are in entries.stet.
import error
import json { Json }
import sql { Row }
import server/db { Tx }
import server/row_ids { Id }
import ./access { Meets, Official, Referee, Relays }

// The number of an event, a heat or a lane. A pool with ten lanes has a lane 0.
pub type Number = Int where 0 <= it <= 99_999

pub type Legs = Int where 2 <= it <= 20

// One team's swim in one heat.
pub data Relay is Json, Row {
  id: Id<Relays>,
  meet_id: Id<Meets>,
  event: Int,
  heat: Int,
  lane: Int,
  team: Text,
  legs: Legs,
}

pub fn find_relay(official: Official, edit tx: Tx, id: Id<Relays>) -> Relay {
  error.found(tx.find<Relay>(access.relays(official), id))
}

// Nobody can correct its entry until the transaction ends.
pub fn lock_relay(referee: Referee, edit tx: Tx, id: Id<Relays>) -> Relay {
  error.found(tx.find_for_update<Relay>(access.relays_to_change(referee), id))
}
