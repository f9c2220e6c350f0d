// Referees export a meet's results for the scoreboard.
import csv
import server/db { Tx }
import server/http { Response }
import server/row_ids { Id }
import server/sheets
import server/verbs { Verbs }
import ./access { Meets, Official, Referee }
import ./meets { Relay }
import ./scoreboard { Recorded }

pub fn add_routes(edit router: http.Router<Text>) {
  router.query("GET /meets/:meet_id/results.csv", export_results)
}

fn export_results(referee: Referee, edit tx: Tx, meet_id: Id<Meets>) -> Response {
  meet = meets.find_meet(referee.caller, edit tx, meet_id)
  relays = tx.all<Relay>("""
    select * from {access.relays(referee.caller)} where meet_id = {meet.id}
    order by event, heat, lane
    """)
  recorded = find_recorded(referee.caller, edit tx, meet.id)

  // A scoreboard is a program, which would show the marks that a spreadsheet needs.
  var sheet = csv.Writer.for_programs(',')
  sheet.write_row(scoreboard.columns)
  for row in scoreboard.rows(relays, recorded) { sheet.write_row(row) }
  sheets.download("meet-{meet.id.value}-results.csv", sheet)
}

fn find_recorded(official: Official, edit tx: Tx, meet_id: Id<Meets>) -> List<Recorded> {
  tx.all<Recorded>("""
    select relay_id, number, ruling, doubt is not null as is_doubted,
      (select verdict from {access.reviews(official)} where exchange_id = exchange.id
        order by review.number desc limit 1) as latest_verdict
    from {access.exchanges(official)}
    join {access.relays(official)} on relay.id = exchange.relay_id
    where meet_id = {meet_id}
    """)
}
