// Lists the exchanges that a referee has to decide. Those are the ones that are waiting, and the
// ones that were ruled early and have no review, which count as early meanwhile.
import format { Flat }
import json { Json }
import sql { Row }
import server/db { Page, Tx }
import server/http
import server/owned
import server/verbs { Verbs }
import ./access { Official, Referee, Relays }
import ./events { Event }
import ./exchanges { Exchange, review_is_since_any_pad_report }
import ./hundredths { Hundredths }
import ./seen { ShownEntry }

pub fn add_routes(edit router: http.Router<Text>) { router.query("GET /waiting", list_waiting) }

// An exchange, with what a referee needs to find it and decide.
pub data Undecided is Json, Row {
  meet: Text,
  tolerance: Hundredths,
  entry: Flat<ShownEntry>,
  exchange: Exchange,
}

pub type Paging = owned.Wanted<50>

// No verdict counts for these, since they have no review, or have an open pad report.
fn without_verdict(official: Official, relays: sql.Rows<Relays>) -> sql.Rows<Undecided> {
  """
    select meet.name as meet, tolerance, event, heat, lane, team, exchange.*
    from {access.exchanges(official)}
    join {relays} on relay.id = exchange.relay_id
    join {access.meets(official)} on meet.id = relay.meet_id
    where not exists (
      select 1 from {access.reviews(official)} where {review_is_since_any_pad_report})
    """
}

// Oldest first. The condition has to pick just those that `rulings.standing` calls waiting.
pub fn list_waiting(referee: Referee, edit tx: Tx, paging: Paging) -> Page<Undecided> {
  rows = without_verdict(referee.caller, access.relays(referee.caller))
  tx.page<Undecided>(
    rows.where("ruling = 'referred' or doubt is not null or pad_reported_by is not null"),
    "id",
    paging.page(),
  )
}

// The condition has to pick just those that `Recorded.needs_decision` does.
pub fn list_in_event(
  referee: Referee,
  edit tx: Tx,
  event: Event,
  wanted: db.PageRequest,
) -> Page<Undecided> {
  rows = without_verdict(referee.caller, events.relays_in(referee.caller, event))
  tx.page<Undecided>(
    rows.where("ruling <> 'legal' or doubt is not null or pad_reported_by is not null"),
    "heat, lane, number",
    wanted,
  )
}
