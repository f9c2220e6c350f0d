// Officials record the readings of each exchange, and get its ruling.
import error
import json { Json }
import sql { Row }
import server/db { Tx }
import server/http
import server/row
import server/row_ids { Id }
import server/verbs { Verbs }
import ./access { Exchanges, Official, Relays }
import ./meets
import ./rulings { Readings, Ruling }

pub fn add_routes(edit router: http.Router<Text>) {
  router.change("PUT /relays/:relay_id/exchanges/:number", record_exchange)
  router.query("GET /relays/:relay_id/exchanges", list_exchanges)
  router.query("GET /exchanges/:id", find_exchange)
}

// Exchange number n is from leg n to the next one.
pub data Exchange is Json, Row {
  id: Id<Exchanges>,
  relay_id: Id<Relays>,
  number: Int,
  readings: Readings,
  ruling: Ruling,
  recorded_by: Text,
  recorded_at: Moment,
}

pub fn find_exchange(official: Official, edit tx: Tx, id: Id<Exchanges>) -> Exchange {
  error.found(tx.find<Exchange>(access.exchanges(official), id))
}

// An exchange is recorded once. A tablet may send the same readings again, as when it loses a
// reply.
fn record_exchange(
  official: Official,
  edit tx: Tx,
  relay_id: Id<Relays>,
  number: Int,
  readings: Readings,
) -> Exchange {
  relay = meets.find_relay(official, edit tx, relay_id)
  if not (1 <= number < relay.legs) { fail error.not_found("the relay has no such exchange") }

  meet = meets.find_meet(official, edit tx, relay.meet_id)
  ruling = rulings.rule(readings, meet.tolerance)
  exchanges = access.exchanges(official)
  tx.execute("""
    insert into {exchanges} (relay_id, number, touch, departure, pad_failed, ruling, recorded_by)
    values ({relay.id}, {number}, {readings.touch}, {readings.departure}, {readings.pad_failed},
      {ruling}, {official.id})
    on conflict (relay_id, number) do nothing
    """)

  saved = row.required(tx.one<Exchange>("""
    select * from {exchanges} where relay_id = {relay.id} and number = {number}
    """))
  if saved.readings != readings {
    fail error.conflict("that exchange has other readings", code: "already_recorded")
  }

  saved
}

data ExchangeList is Json { items: List<Exchange> }

fn list_exchanges(official: Official, edit tx: Tx, relay_id: Id<Relays>) -> ExchangeList {
  relay = meets.find_relay(official, edit tx, relay_id)
  items = tx.all<Exchange>("""
    select * from {access.exchanges(official)} where relay_id = {relay.id} order by number
    """)
  ExchangeList { items }
}
