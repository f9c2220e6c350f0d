// Referees export a meet's results for the scoreboard.
import csv
import sql { Row }
import server/db { Tx }
import server/http { Response }
import server/row_ids { Id }
import server/sheets
import server/verbs { Verbs }
import ./access { Meets, Official, Referee }
import ./meets { Relay }
import ./rulings { Ruling, Standing, Verdict }

pub fn add_routes(edit router: http.Router<Text>) {
  router.query("GET /meets/:meet_id/results.csv", export_results)
}

// Every relay has a row, so one that isn't final shows as pending and doesn't just go missing.
fn export_results(referee: Referee, edit tx: Tx, meet_id: Id<Meets>) -> Response {
  meet = meets.find_meet(referee.caller, edit tx, meet_id)
  relays = tx.all<Relay>("""
    select * from {access.relays(referee.caller)} where meet_id = {meet.id}
    order by event, heat, lane
    """)
  standings = standings_by_relay(referee.caller, edit tx, meet.id, relays)

  // A scoreboard is a program, which would show the marks that a spreadsheet needs.
  var sheet = csv.Writer.for_programs(',')
  sheet.write_row(["event", "heat", "lane", "team", "result", "early_exchanges"])
  for relay in relays {
    sheet.write_row(cells(relay, standings.get(relay.id.value) else panic("each relay is listed")))
  }

  sheets.download("meet-{meet.id.value}-results.csv", sheet)
}

data Recorded is Row {
  relay_id: Int,
  number: Int,
  ruling: Ruling,
  is_doubted: Bool,
  latest_verdict: Verdict?,
}

// `relays` is all of the meet's. Each gets an item for each exchange, which is none if unrecorded.
fn standings_by_relay(
  official: Official,
  edit tx: Tx,
  meet_id: Id<Meets>,
  relays: [Relay],
) -> Map<Int, List<Standing?>> {
  recorded = tx.all<Recorded>("""
    select relay_id, number, ruling, doubt is not null as is_doubted,
      (select verdict from {access.reviews(official)} where exchange_id = exchange.id
        order by review.number desc limit 1) as latest_verdict
    from {access.exchanges(official)}
    join {access.relays(official)} on relay.id = exchange.relay_id
    where meet_id = {meet_id}
    """)

  var by_relay = Map<Int, List<Standing?>>()
  for relay in relays { by_relay[relay.id.value] = List.filled(relay.legs - 1, none) }
  for exchange in recorded {
    edit standings = by_relay.get(exchange.relay_id) else panic("both are from one snapshot")
    standings[exchange.number - 1] =
      rulings.standing(exchange.ruling, exchange.is_doubted, exchange.latest_verdict)
  }

  by_relay
}

fn cells(relay: Relay, standings: [Standing?]) -> List<Text> {
  var early = List<Text>()
  for i, standing in standings {
    if standing == some(:early) { early.push("{i + 1}") }
  }

  outcome = rulings.outcome(standings)
  ["{relay.event}", "{relay.heat}", "{relay.lane}", relay.team, outcome.name, early.join(" ")]
}
