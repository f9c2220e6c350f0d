// The pages that list a meet's events, and where referees settle an event and make it final.
import error
import markup
import server/db { Tx }
import server/http { Response }
import server/owned
import server/row_ids { Id }
import server/verbs { Verbs }
import ./access { Exchanges, Meets, Referee }
import ./events { Event }
import ./exchanges
import ./final_results
import ./finality { Status }
import ./meets
import ./outcomes { FinishTime }
import ./placings { Line }
import ./relays { Number }
import ./results
import ./review_page { Card, Decision, back_link, respond }
import ./scoreboard { Swim }
import ./undecided

pub fn add_routes(edit router: http.Router<Text>) {
  router.query("GET /review/meets/:meet_id", show_meet)
  router.query("GET /review/meets/:meet_id/events/:number", show_event)
  router.change("POST /review/meets/:meet_id/events/:number/exchanges/:id", decide)
  router.change("POST /review/meets/:meet_id/events/:number/final", make_final)
}

// The link back from one of an event's forms, if that's what the path is.
pub fn link_back_from(path: Str) -> Html? {
  ["", "review", "meets", meet, "events", event, _, ..] = path.split('/').list() else return none
  (meet_id, number) = (try meet.to_u64(), try event.to_u64())
  link: Html = "<p><a href='/review/meets/{meet_id}/events/{number}'>Back to the event</a></p>"
  link
}

// ## Handlers

fn show_meet(referee: Referee, edit tx: Tx, meet_id: Id<Meets>) -> Response {
  meet = meets.find_meet(referee.caller, edit tx, meet_id)
  links = events.list_events(referee.caller, edit tx, meet_id).map(event_link)
  list: Html = if links.is_empty() { "<p>No relays are entered.</p>" } else { "<ul>{links}</ul>" }
  respond(200, meet.name, "{list}{back_link}")
}

// More than a real event has exchanges. The largest that's allowed has too many for one page.
type Paging = owned.Wanted<500>

fn show_event(
  referee: Referee,
  edit tx: Tx,
  meet_id: Id<Meets>,
  number: Number,
  paging: Paging,
) -> Response {
  event = events.find_event(referee.caller, edit tx, meet_id, number)
  meet = meets.find_meet(referee.caller, edit tx, meet_id)
  status = finality.find_status(referee.caller, edit tx, event)
  swims = results.find_swims(referee.caller, edit tx, event)
  listed = undecided.list_in_event(referee, edit tx, event, paging.page())
  cards = review_page.find_cards(referee, edit tx, listed.items)
  respond(
    200,
    "{meet.name}, event {number}",
    """
      <p>These results are <strong>{status.name}</strong>.</p>
      {results_table(placings.lines(swims))}
      {next_step(event, status, swims)}
      {queue(event, cards, listed.next, is_first_page: paging.page().after is none)}
      <p><a href='/meets/{meet_id.value}/events/{number}/results.csv'>Results for the scoreboard</a></p>
      <p><a href='/review/meets/{meet_id.value}'>All of the meet's events</a></p>{back_link}
      """,
  )
}

fn decide(
  referee: Referee,
  edit tx: Tx,
  meet_id: Id<Meets>,
  number: Number,
  id: Id<Exchanges>,
  decision: Decision,
) -> Response {
  exchange = exchanges.find_history(referee.caller, edit tx, id).exchange.value
  event = Event.of(relays.find_relay(referee.caller, edit tx, exchange.relay_id))
  if event.meet_id != meet_id or event.number != number {
    fail error.not_found("the event has no such exchange")
  }

  decision.save(referee, edit tx, id)
  http.redirect("/review/meets/{meet_id.value}/events/{number}")
}

fn make_final(referee: Referee, edit tx: Tx, meet_id: Id<Meets>, number: Number) -> Response {
  _ = final_results.make_final(referee, edit tx, meet_id, number)
  http.redirect("/review/meets/{meet_id.value}/events/{number}")
}

// ## Markup

fn event_link(event: Event) -> Html {
  """
    <li><a href='/review/meets/{event.meet_id.value}/events/{event.number}'>Event {event.number}</a></li>
    """
}

fn results_table(lines: [Line]) -> Html {
  """
    <table>
      <tr><th>Place</th><th>Heat</th><th>Lane</th><th>Team</th><th>Time</th><th>Result</th></tr>
      {lines.map(result_row)}
    </table>
    """
}

fn result_row(line: Line) -> Html {
  (relay, early) = (line.swim.relay, line.swim.early_numbers())
  time = if line.time is some(hundredths) { minutes_and_seconds(hundredths) } else { "" }
  why = if early.is_empty() { "" } else { " (early at {name_exchanges(early)})" }
  cells: List<Text> = [
    placings.or_blank(line.place),
    "{relay.heat}",
    "{relay.lane}",
    relay.team,
    time,
    "{line.outcome.name.replace("_", " ")}{why}",
  ]
  "<tr>{cells.map(cell)}</tr>"
}

fn cell(text: Str) -> Html { "<td>{text}</td>" }

fn minutes_and_seconds(time: FinishTime) -> Text {
  "{time / 6000}:{Int(time / 100 % 60).zero_pad(2)}.{Int(time % 100).zero_pad(2)}"
}

fn name_exchanges(numbers: [Int]) -> Text {
  noun = if numbers.size == 1 { "exchange" } else { "exchanges" }
  "{noun} {numbers.map(number => "{number}").join(", ")}"
}

fn next_step(event: Event, status: Status, swims: [Swim]) -> Html {
  if status == :final { return "<p>Only the head referee can reopen this event.</p>" }
  if not placings.is_settled(swims) {
    return "<h2>Before it can be made final</h2><ul>{swims.filter_map(needs_item)}</ul>"
  }

  """
    <form method="post" action="/review/meets/{event.meet_id.value}/events/{event.number}/final">
      <button>Make this event final</button>
    </form>
    """
}

fn needs_item(swim: Swim) -> Html? {
  (relay, needs) = (swim.relay, placings.needs_of(swim))
  if needs.is_empty() { return none }

  var parts = List<Text>()
  if not needs.decisions.is_empty() {
    parts.push("a decision on {name_exchanges(needs.decisions)}")
  }

  if not needs.readings.is_empty() { parts.push("readings for {name_exchanges(needs.readings)}") }
  if needs.finish { parts.push("a finish") }
  item: Html =
    "<li>{relay.team} (heat {relay.heat}, lane {relay.lane}) needs {parts.join(" and ")}.</li>"
  item
}

fn queue(event: Event, cards: [Card], next: Str?, is_first_page: Bool) -> Html {
  (meet, number) = (event.meet_id.value, event.number)
  earlier: Html = if is_first_page {
    ""
  } else {
    "<p><a href='/review/meets/{meet}/events/{number}'>Earlier exchanges</a></p>"
  }

  later: Html = if next is some(after) {
    "<p><a href='/review/meets/{meet}/events/{number}?after={after}'>Later exchanges</a></p>"
  } else {
    ""
  }

  "{earlier}{cards.map(card => article(event, card))}{later}"
}

fn article(event: Event, card: Card) -> Html {
  (meet, id) = (event.meet_id.value, card.undecided.exchange.id.value)
  """
    <article>
      {review_page.describe_exchange(card)}
      <form method="post" action="/review/meets/{meet}/events/{event.number}/exchanges/{id}">
        {review_page.decision_fields(card)}
      </form>
    </article>
    """
}
