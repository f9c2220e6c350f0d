// Officials record the readings of each exchange, and get its ruling.
import error
import format { Flat }
import json { Json }
import sql { Row }
import server/db { Tx }
import server/http
import server/row
import server/row_ids { Id }
import server/verbs { Verbs }
import ./access { Exchanges, Official, Relays, Reviews }
import ./meets
import ./rulings { Readings, Ruling, Standing, Verdict }

pub fn add_routes(edit router: http.Router<Text>) {
  router.change("PUT /relays/:relay_id/exchanges/:number", record_exchange)
  router.query("GET /relays/:relay_id/exchanges", list_exchanges)
  router.query("GET /exchanges/:id", find_report)
}

// Exchange number n is from leg n to the next one.
pub data Exchange is Json, Row {
  id: Id<Exchanges>,
  relay_id: Id<Relays>,
  number: Int,
  readings: Readings,
  ruling: Ruling,
  recorded_by: Text,
  recorded_at: Moment,
  doubt: Text?,  // Why an official asked for a review.
  doubted_by: Text?,
}

pub data Review is Json, Row {
  id: Id<Reviews>,
  verdict: Verdict,
  reason: Text,
  referee: Text,
  reviewed_at: Moment,
}

// An exchange as it was recorded, with each review of it, oldest first.
pub data Report is Json { exchange: Flat<Exchange>, reviews: List<Review>, standing: Standing }

fn report_on(official: Official, edit tx: Tx, take exchange: Exchange) -> Report {
  reviews = tx.all<Review>("""
    select * from {access.reviews(official)} where exchange_id = {exchange.id} order by number
    """)
  standing = rulings.standing(exchange.ruling, exchange.doubt is not none, reviews.last()?.verdict)
  Report { exchange: Flat(exchange), reviews, standing }
}

pub fn find_report(official: Official, edit tx: Tx, id: Id<Exchanges>) -> Report {
  exchange = error.found(tx.find<Exchange>(access.exchanges(official), id))
  report_on(official, edit tx, exchange)
}

// An exchange is recorded once. A tablet may send the same readings again, as when it loses a
// reply.
fn record_exchange(
  official: Official,
  edit tx: Tx,
  relay_id: Id<Relays>,
  number: Int,
  readings: Readings,
) -> Report {
  relay = meets.find_relay(official, edit tx, relay_id)
  if not (1 <= number < relay.legs) { fail error.not_found("the relay has no such exchange") }

  meet = meets.find_meet(official, edit tx, relay.meet_id)
  ruling = rulings.rule(readings, meet.tolerance)
  exchanges = access.exchanges(official)
  tx.execute("""
    insert into {exchanges} (relay_id, number, touch, departure, pad_failed, ruling, recorded_by)
    values ({relay.id}, {number}, {readings.touch}, {readings.departure}, {readings.pad_failed},
      {ruling}, {official.id})
    on conflict (relay_id, number) do nothing
    """)

  saved = row.required(tx.one<Exchange>("""
    select * from {exchanges} where relay_id = {relay.id} and number = {number}
    """))
  if saved.readings != readings {
    fail error.conflict("that exchange has other readings", code: "already_recorded")
  }

  report_on(official, edit tx, saved)
}

data Reports is Json { items: List<Report> }

fn list_exchanges(official: Official, edit tx: Tx, relay_id: Id<Relays>) -> Reports {
  relay = meets.find_relay(official, edit tx, relay_id)
  exchanges = tx.all<Exchange>("""
    select * from {access.exchanges(official)} where relay_id = {relay.id} order by number
    """)
  Reports { items: exchanges.map(exchange => report_on(official, edit tx, exchange)) }
}
