// Officials record the readings of each exchange, and get its ruling.
import error
import format { Flat }
import json { Json }
import sql { Row }
import server/db { Db, Tx }
import server/http { Accepted, Reply, Response }
import server/row
import server/row_ids { Id }
import server/verbs { Verbs }
import ./access { Exchanges, Official, Relays, Reviews }
import ./events { Event }
import ./finality
import ./meets
import ./relays
import ./rulings { Readings, Ruling, Standing, Verdict }

pub fn add_routes(edit router: http.Router<Text>) {
  router.change("PUT /relays/:relay_id/exchanges/:number", record_exchange)
  router.query("GET /relays/:relay_id/exchanges", list_exchanges)
  router.query("GET /exchanges/:id", find_history)
}

// Exchange number n is from leg n to the next one.
pub data Exchange is Row {
  id: Id<Exchanges>,
  relay_id: Id<Relays>,
  number: Int,
  readings: Readings,
  ruling: Ruling,
  recorded_by: Text,
  recorded_at: Moment,
  doubt: Text?,  // Why an official asked for a review.
  doubted_by: Text?,
  pad_reported_by: Text?,  // Who sent the first late pad report.
  // It's none if there's been no such report, and also if the report became the exchange's doubt.
  // What follows from it is worked out under "Late pad reports".
  reviews_before_pad_report: Int?,
}

pub Exchange is Json { skip reviews_before_pad_report }
pub Exchange is row_ids.Searchable

pub data Review is Json, Row {
  id: Id<Reviews>,
  verdict: Verdict,
  reason: Text,
  referee: Text,
  reviewed_at: Moment,
}

// An exchange as it was recorded, with each review of it, oldest first.
pub data ExchangeHistory is Json {
  exchange: Flat<Exchange>,
  reviews: List<Review>,
  standing: Standing,
}

fn Exchange.standing(self, reviews: [Review]) -> Standing {
  verdict = reviews.last()?.verdict
  rulings.standing(@ruling, @doubt is not none, verdict, @has_open_pad_report(reviews))
}

pub fn find_reviews(official: Official, edit tx: Tx, id: Id<Exchanges>) -> List<Review> {
  tx.all<Review>(
    "select * from {access.reviews(official)} where exchange_id = {id} order by number"
  )
}

data ReviewOf is Row { exchange_id: Int, review: Review }

// The reviews of each of these exchanges, in one statement.
pub fn find_reviews_of(
  official: Official,
  edit tx: Tx,
  ids: [Id<Exchanges>],
) -> List<List<Review>> {
  if ids.is_empty() { return [] }
  found = tx.all<ReviewOf>("""
    select * from {access.reviews(official)} where exchange_id = any({ids}) order by number
    """)
  by_exchange = found.group_by(row => row.exchange_id)
  ids.map(id => (by_exchange.get(id.value) else []).map(row => row.review))
}

fn history_of(official: Official, edit tx: Tx, take exchange: Exchange) -> ExchangeHistory {
  reviews = find_reviews(official, edit tx, exchange.id)
  standing = exchange.standing(reviews)
  ExchangeHistory { exchange: Flat(exchange), reviews, standing }
}

pub fn find_history(official: Official, edit tx: Tx, id: Id<Exchanges>) -> ExchangeHistory {
  exchange = error.found(tx.find<Exchange>(access.exchanges(official), id))
  history_of(official, edit tx, exchange)
}

data ExchangeHistories is Json { items: List<ExchangeHistory> }

fn list_exchanges(official: Official, edit tx: Tx, relay_id: Id<Relays>) -> ExchangeHistories {
  relay = relays.find_relay(official, edit tx, relay_id)
  exchanges = tx.all<Exchange>("""
    select * from {access.exchanges(official)} where relay_id = {relay.id} order by number
    """)
  ExchangeHistories { items: exchanges.map(exchange => history_of(official, edit tx, exchange)) }
}

// ## Late pad reports
// If a report is the first word against a ruling, it becomes the exchange's doubt, and waits as any
// doubt does. One that comes after a doubt or a review is *open* until a review follows it.

pub fn Exchange.has_open_pad_report(self, reviews: [Review]) -> Bool {
  @reviews_before_pad_report == some(reviews.size)
}

// The exports and the lists read too many exchanges to fetch their reviews, so they ask in SQL.
// There a report is open if the first of these holds, and no review meets the second.
pub const pad_report_is_not_the_doubt: Sql = "exchange.reviews_before_pad_report is not null"

pub const review_is_since_any_pad_report: Sql = """
  review.exchange_id = exchange.id
    and review.number > coalesce(exchange.reviews_before_pad_report, 0)
  """

const pad_doubt: Str = "The pad was reported failed."

// The exchange once `sender` has sent its first late pad report.
fn Exchange.with_pad_report(self, sender: Str, reviews: [Review]) -> Exchange {
  // Whatever came before, it waits for a referee, and names the sender.
  claim result.standing(reviews) == :waiting and result.pad_reported_by == sender

  // It only becomes the doubt if it's the first word against the ruling. Nothing else changes.
  claim if @doubt is none and reviews.is_empty() {
    result.doubt == pad_doubt and result.doubted_by == sender
  } else {
    result.doubt == @doubt and result.doubted_by == @doubted_by
  }

  claim (result.id, result.readings, result.ruling) == (@id, @readings, @ruling)

  reported = Exchange { ..self, pad_reported_by: sender }
  if @doubt is none and reviews.is_empty() {
    Exchange { ..reported, doubt: pad_doubt, doubted_by: sender }
  } else {
    Exchange { ..reported, reviews_before_pad_report: reviews.size }
  }
}

// ## Recording

// How a recording compares with the stored exchange. One that was just saved has the same readings.
type RecordingKind = same_readings | first_pad_report | repeated_pad_report | other_readings

fn Exchange.kind_of(self, readings: Readings) -> RecordingKind {
  if readings == @readings { return :same_readings }
  if not readings.is_late_pad_report(@readings) { return :other_readings }
  if @pad_reported_by is none { :first_pad_report } else { :repeated_pad_report }
}

// A late pad report's reply has the first readings, so it's told apart by its status.
type RecordingReply = ruled(ExchangeHistory) | pad_reported(ExchangeHistory)

RecordingReply is Reply {
  fn respond(take self) -> Response {
    match take self {
      :ruled(history) => Reply.respond(history)
      :pad_reported(history) => Accepted(history).respond()
    }
  }
}

// An exchange is recorded once. A tablet may send the same readings again, as when it loses a
// reply, or report that the pad failed, which holds the exchange for a referee.
fn record_exchange(
  official: Official,
  edit tx: Tx,
  relay_id: Id<Relays>,
  number: Int,
  readings: Readings,
) -> RecordingReply {
  // The readings that were sent are saved, with the ruling that their relay's own meet gives them.
  claim before save_once(by, _, saved_relay, saved_number, saved_readings, ruling) {
    by.id == official.id
      and saved_relay == relay_id
      and saved_number == number
      and saved_readings == readings
      and any relays.find_relay(_, _, asked) returned relay {
        asked == relay_id and any meets.find_meet(_, _, meet_id) returned meet {
          meet_id == relay.meet_id and ruling == rulings.rule(readings, meet.tolerance)
        }
      }
  }

  // A reply of 200 only ever carries the readings that were sent.
  claim if succeeds and result is :ruled(history) { history.exchange.value.readings == readings }

  // Word of a failed pad is never accepted and then dropped.
  claim if succeeds and readings.pad_failed {
    any find_stored(_, _, asked_relay, asked_number) returned found {
      (asked_relay, asked_number) == (relay_id, number)
        and found is some(stored)
        and (stored.readings.pad_failed
          or stored.pad_reported_by is not none
          or Tx.save<Exchanges, sql.Everyone, Exchange>(_, _, stored, _) returned _)
    }
  }

  // Only the first late pad report changes a stored exchange. It does so in the sender's name, and
  // leaves it waiting after all the reviews that it has.
  claim never uses Db.write except [save_once, Tx.save]
  claim before Tx.save<Exchanges, sql.Everyone, Exchange>(_, _, was, now) {
    save_once(_, _, _, _, _, _) returned was
      and readings.is_late_pad_report(was.readings)
      and was.pad_reported_by is none
      and any find_reviews(_, _, id) returned reviews {
        id == was.id and now == was.with_pad_report(official.id, reviews)
      }
  }

  relay = relays.find_relay(official, edit tx, relay_id)
  if not (1 <= number < relay.legs) { fail error.not_found("the relay has no such exchange") }

  is_final = finality.find_status(official, edit tx, Event.of(relay)) == :final
  stored = if is_final {
    find_stored(official, edit tx, relay_id, number) else fail finality.refusal()
  } else {
    meet = meets.find_meet(official, edit tx, relay.meet_id)
    save_once(official, edit tx, relay_id, number, readings, rulings.rule(readings, meet.tolerance))
  }

  match stored.kind_of(readings) {
    :same_readings => :ruled(history_of(official, edit tx, stored))
    :repeated_pad_report => :pad_reported(history_of(official, edit tx, stored))
    :first_pad_report | :other_readings if is_final => fail finality.refusal()
    :first_pad_report => {
      reported = stored.with_pad_report(official.id, find_reviews(official, edit tx, stored.id))
      tx.save(access.exchanges(official), stored, reported)
      :pad_reported(find_history(official, edit tx, stored.id))
    }
    :other_readings =>
      fail error.conflict("that exchange has other readings", code: "already_recorded")
  }
}

// Returns the exchange as it's now stored, which is an earlier one if there was one.
fn save_once(
  official: Official,
  edit tx: Tx,
  relay_id: Id<Relays>,
  number: Int,
  readings: Readings,
  ruling: Ruling,
) -> Exchange {
  claim if succeeds { find_stored(_, _, relay_id, number) returned some(result) }

  exchanges = access.exchanges(official)
  tx.execute("""
    insert into {exchanges} (relay_id, number, touch, departure, pad_failed, ruling, recorded_by)
    values ({relay_id}, {number}, {readings.touch}, {readings.departure}, {readings.pad_failed},
      {ruling}, {official.id})
    on conflict (relay_id, number) do nothing
    """)

  row.required(find_stored(official, edit tx, relay_id, number))
}

fn find_stored(official: Official, edit tx: Tx, relay_id: Id<Relays>, number: Int) -> Exchange? {
  tx.one<Exchange>("""
    select * from {access.exchanges(official)} where relay_id = {relay_id} and number = {number}
    """)
}
