// The pages that list a meet's events, and where referees settle an event and make it final.
import error
import markup
import server/db { Tx }
import server/http { Response }
import server/owned
import server/row_ids { Id }
import server/verbs { Verbs }
import ./access { Exchanges, Meets, Referee }
import ./cards { Decision }
import ./events { Event }
import ./exchanges
import ./final_results
import ./finality { Status }
import ./meets
import ./outcomes { FinishTime }
import ./pages { back_link, event_address, respond }
import ./placings { Line }
import ./relays { Number }
import ./results
import ./scoreboard { Swim }
import ./undecided

pub fn add_routes(edit router: http.Router<Text>) {
  router.query("GET /review/meets/:meet_id", show_meet)
  router.query("GET /review/meets/:meet_id/events/:number", show_event)
  router.change("POST /review/meets/:meet_id/events/:number/exchanges/:id", decide)
  router.change("POST /review/meets/:meet_id/events/:number/final", make_final)
}

// ## Handlers

fn show_meet(referee: Referee, edit tx: Tx, meet_id: Id<Meets>) -> Response {
  meet = meets.find_meet(referee.caller, edit tx, meet_id)
  links = events.list_events(referee.caller, edit tx, meet_id).map(event_link)
  list: Html = if links.is_empty() { "<p>No relays are entered.</p>" } else { "<ul>{links}</ul>" }
  respond(200, meet.name, "{list}{back_link}")
}

// More than a real event has exchanges. The largest that's allowed has too many for one page.
type Paging = owned.Wanted<500>

fn show_event(
  referee: Referee,
  edit tx: Tx,
  meet_id: Id<Meets>,
  number: Number,
  paging: Paging,
) -> Response {
  event = events.find_event(referee.caller, edit tx, meet_id, number)
  meet = meets.find_meet(referee.caller, edit tx, meet_id)
  status = finality.find_status(referee.caller, edit tx, event)
  swims = results.find_swims(referee.caller, edit tx, event)
  listed = undecided.list_in_event(referee, edit tx, event, paging.page())
  queue = cards.find_queue(referee, edit tx, listed, paging.page())
  respond(
    200,
    "{meet.name}, event {number}",
    """
      <p>These results are <strong>{status.name}</strong>.</p>
      {results_table(placings.lines(swims))}
      {next_step(event, status, swims)}
      {queue.html(event_address(event))}
      <p><a href='/meets/{meet_id.value}/events/{number}/results.csv'>Results for the scoreboard</a></p>
      <p><a href='/review/meets/{meet_id.value}'>All of the meet's events</a></p>{back_link}
      """,
  )
}

fn decide(
  referee: Referee,
  edit tx: Tx,
  meet_id: Id<Meets>,
  number: Number,
  id: Id<Exchanges>,
  decision: Decision,
) -> Response {
  exchange = exchanges.find_history(referee.caller, edit tx, id).exchange.value
  event = Event.of(relays.find_relay(referee.caller, edit tx, exchange.relay_id))
  if event.meet_id != meet_id or event.number != number {
    fail error.not_found("the event has no such exchange")
  }

  decision.save(referee, edit tx, id)
  http.redirect(event_address(event))
}

fn make_final(referee: Referee, edit tx: Tx, meet_id: Id<Meets>, number: Number) -> Response {
  _ = final_results.make_final(referee, edit tx, meet_id, number)
  http.redirect(event_address(Event { meet_id, number }))
}

// ## Markup

fn event_link(event: Event) -> Html {
  "<li><a href='{event_address(event)}'>Event {event.number}</a></li>"
}

fn results_table(lines: [Line]) -> Html {
  """
    <table>
      <tr><th>Place</th><th>Heat</th><th>Lane</th><th>Team</th><th>Time</th><th>Result</th></tr>
      {lines.map(result_row)}
    </table>
    """
}

fn result_row(line: Line) -> Html {
  (relay, early) = (line.swim.relay, line.swim.early_numbers())
  time = if line.time is some(hundredths) { minutes_and_seconds(hundredths) } else { "" }
  why = if early.is_empty() { "" } else { " (early at {name_exchanges(early)})" }
  cells: List<Text> = [
    placings.or_blank(line.place),
    "{relay.heat}",
    "{relay.lane}",
    relay.team,
    time,
    "{line.outcome.name.replace("_", " ")}{why}",
  ]
  "<tr>{cells.map(cell)}</tr>"
}

fn cell(text: Str) -> Html { "<td>{text}</td>" }

fn minutes_and_seconds(time: FinishTime) -> Text {
  "{time / 6000}:{Int(time / 100 % 60).zero_pad(2)}.{Int(time % 100).zero_pad(2)}"
}

fn name_exchanges(numbers: [Int]) -> Text {
  noun = if numbers.size == 1 { "exchange" } else { "exchanges" }
  "{noun} {numbers.map(number => "{number}").join(", ")}"
}

fn next_step(event: Event, status: Status, swims: [Swim]) -> Html {
  if status == :final { return "<p>Only the head referee can reopen this event.</p>" }
  if not placings.is_settled(swims) {
    return "<h2>Before it can be made final</h2><ul>{swims.filter_map(needs_item)}</ul>"
  }

  """
    <form method="post" action="{event_address(event)}/final">
      <button>Make this event final</button>
    </form>
    """
}

fn needs_item(swim: Swim) -> Html? {
  (relay, needs) = (swim.relay, placings.needs_of(swim))
  if needs.is_empty() { return none }

  var parts = List<Text>()
  if not needs.decisions.is_empty() {
    parts.push("a decision on {name_exchanges(needs.decisions)}")
  }

  if not needs.readings.is_empty() { parts.push("readings for {name_exchanges(needs.readings)}") }
  if needs.finish { parts.push("a finish") }
  item: Html =
    "<li>{relay.team} (heat {relay.heat}, lane {relay.lane}) needs {parts.join(" and ")}.</li>"
  item
}
