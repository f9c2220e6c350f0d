// Referees export a meet's or an event's results for the scoreboard.
import csv
import sql
import server/db { Tx }
import server/http { Response }
import server/row_ids { Id }
import server/sheets
import server/verbs { Verbs }
import ./access { Meets, Official, Referee, Relays }
import ./events { Event }
import ./exchanges { pad_report_is_not_the_doubt, review_is_since_any_pad_report }
import ./finality
import ./meets
import ./placings
import ./relays { Number }
import ./scoreboard { Recorded, RelayWithFinish, Swim }

pub fn add_routes(edit router: http.Router<Text>) {
  router.query("GET /meets/:meet_id/results.csv", export_results)
  router.query("GET /meets/:meet_id/events/:number/results.csv", export_event)
}

fn export_results(referee: Referee, edit tx: Tx, meet_id: Id<Meets>) -> Response {
  meet = meets.find_meet(referee.caller, edit tx, meet_id)
  relays = access.relays(referee.caller).where("meet_id = {meet.id}")
  listing = find_relays_with_finishes(referee.caller, edit tx, relays)
  recorded = find_recorded(referee.caller, edit tx, relays)

  // A scoreboard is a program, which would show the marks that a spreadsheet needs.
  var sheet = csv.Writer.for_programs(',')
  sheet.write_row(scoreboard.columns)
  for row in scoreboard.rows(listing, recorded) { sheet.write_row(row) }
  sheets.download("meet-{meet.id.value}-results.csv", sheet)
}

fn export_event(referee: Referee, edit tx: Tx, meet_id: Id<Meets>, number: Number) -> Response {
  event = events.find_event(referee.caller, edit tx, meet_id, number)
  lines = placings.lines(find_swims(referee.caller, edit tx, event))
  status = finality.find_status(referee.caller, edit tx, event)

  var sheet = csv.Writer.for_programs(',')
  sheet.write_row(placings.columns)
  for line in lines { sheet.write_row(placings.row(line, status)) }
  sheets.download("meet-{meet_id.value}-event-{number}-results.csv", sheet)
}

pub fn find_swims(official: Official, edit tx: Tx, event: Event) -> List<Swim> {
  relays = events.relays_in(official, event)
  listing = find_relays_with_finishes(official, edit tx, relays)
  scoreboard.swims(listing, find_recorded(official, edit tx, relays))
}

// In the order of the program. A correction replaces both of a finish's columns, even with a null.
fn find_relays_with_finishes(
  official: Official,
  edit tx: Tx,
  relays: sql.Rows<Relays>,
) -> List<RelayWithFinish> {
  tx.all<RelayWithFinish>("""
    select relay.*, latest.time, latest.no_time from {relays}
    left join lateral (
      select 0 as number, time, no_time from {access.finishes(official)} where relay_id = relay.id
      union all
      select number, time, no_time from {access.finish_corrections(official)}
      where relay_id = relay.id
      order by number desc limit 1) latest on true
    order by event, heat, lane
    """)
}

fn find_recorded(official: Official, edit tx: Tx, relays: sql.Rows<Relays>) -> List<Recorded> {
  tx.all<Recorded>("""
    select relay_id, number, ruling, doubt is not null as is_doubted,
      (select verdict from {access.reviews(official)} where exchange_id = exchange.id
        order by review.number desc limit 1) as latest_verdict,
      {pad_report_is_not_the_doubt} and not exists (
        select 1 from {access.reviews(official)} where {review_is_since_any_pad_report})
        as has_open_pad_report
    from {access.exchanges(official)}
    join {relays} on relay.id = exchange.relay_id
    """)
}
