// Compares all that the server shows with the model. An exchange, the exports, the waiting list and
// an event's page each have a statement of their own, and this is what keeps them in step.
import json
import ./model { Model, ModelEvent, ModelExchange, ModelReview, Sent, tolerance_of }
import ./scenes { Pool }

pub fn compare(pool: Pool, model: Model) {
  for exchange in model.exchanges { compare_exchange(pool, exchange) }
  compare_waiting(pool, model)
  for meet in [1, 2] { compare_results(Pool { ..pool, meet }, model) }
}

fn compare_exchange(pool: Pool, exchange: ModelExchange) {
  history = pool.judge.get("/exchanges/{exchange.id}")
  expect history.text_at("ruling") == exchange.ruling()
  expect history.text_at("standing") == exchange.standing()
  expect history.text_at("recorded_by") == exchange.recorded_by.name
  expect json.decode<Sent>(history.json_at("readings")) == exchange.readings
  expect history.contains("doubted_by") == (exchange.doubt is not none)
  if exchange.doubt is some(doubt) {
    expect history.text_at("doubted_by") == doubt.by.name
      and history.text_at("doubt") == doubt.reason
  }

  expect history.contains("pad_reported_by") == (exchange.pad_reported_by is not none)
  if exchange.pad_reported_by is some(by) { expect history.text_at("pad_reported_by") == by.name }

  reviews = List.filled_by(history.int_at("reviews.size"), i => ModelReview {
    verdict: history.text_at("reviews.{i}.verdict"),
    referee: history.text_at("reviews.{i}.referee"),
    reason: history.text_at("reviews.{i}.reason"),
  })

  expect reviews == exchange.reviews
}

// The page has a card for it, which shows any pad report and each of its reviews.
fn compare_card(page: Str, exchange: ModelExchange) {
  cards = page.split_text("<article>").filter(card => card.contains("/exchanges/{exchange.id}\""))
  expect cards.size == 1
  card = cards[0]
  expect card.contains("Pad reported failed") == (exchange.pad_reported_by is not none)
  if exchange.pad_reported_by is some(by) {
    expect card.contains("Pad reported failed by {by.name}")
  }

  expect card.count("<p>Found ") == exchange.reviews.size
  for review in exchange.reviews {
    expect card.contains("Found {review.verdict} by {review.referee}: <q>{review.reason}</q>")
  }
}

fn compare_waiting(pool: Pool, model: Model) {
  waiting = model.exchanges.filter(exchange => exchange.standing() == "waiting")
  (listed, shown) = (pool.referee.get("/waiting"), pool.referee.get("/review").body)
  expect listed.int_at("items.size") == waiting.size and shown.count("<article>") == waiting.size
  for i, exchange in waiting {
    expect listed.int_at("items.{i}.exchange.id") == exchange.id
    expect model.relay(exchange.team).entry.shown()
      == (
        listed.int_at("items.{i}.event"),
        listed.int_at("items.{i}.heat"),
        listed.int_at("items.{i}.lane"),
        listed.text_at("items.{i}.team"),
      )

    expect listed.int_at("items.{i}.tolerance") == tolerance_of(exchange.team.meet)
    expect shown.contains("/review/exchanges/{exchange.id}\"")
    compare_card(shown, exchange)
  }
}

// Compares those of the pool's own meet.
fn compare_results(pool: Pool, model: Model) {
  expect pool.meet_rows() == model.relays_of(pool.meet).map(relay => model.meet_row(relay))
  for number in [1, 2] {
    event = ModelEvent { meet: pool.meet, number }
    if model.relays_in(event).is_empty() {
      expect pool.referee.get("/meets/{pool.meet}/events/{number}/results.csv").status() == 404
    } else {
      expect pool.event_rows(number) == model.event_rows(event)
      compare_event_page(pool, model, event)
    }
  }
}

fn compare_event_page(pool: Pool, model: Model, event: ModelEvent) {
  shown = pool.referee.get("/review/meets/{event.meet}/events/{event.number}").body
  undecided = model.undecided_in(event)
  expect shown.count("<article>") == undecided.size
  for exchange in undecided { compare_card(shown, exchange) }
  expect shown.contains("/final\"")
    == (model.can_be_final(event) and not model.final_events.has(event))
  for relay in model.relays_in(event) {
    is_holding_up = model.event_result(relay) == "pending"
      or undecided.any(exchange => exchange.team == relay.team)
    expect shown.contains("<li>{relay.entry.name} ") == is_holding_up
  }
}
