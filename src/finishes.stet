// Officials record how each relay finished.
import error
import format { Flat }
import json { Json }
import sql { Row }
import server/db { Tx }
import server/http
import server/row_ids { Id }
import server/verbs { Verbs }
import ./access { Finishes, Official, Relays }
import ./meets
import ./rulings { Finish }

pub fn add_routes(edit router: http.Router<Text>) {
  router.change("PUT /relays/:relay_id/finish", record_finish)
  router.query("GET /relays/:relay_id/finish", find_report)
}

data First is Json, Row {
  id: Id<Finishes>,
  finish: Flat<Finish>,
  recorded_by: Text,
  recorded_at: Moment,
}

data Report is Json { first: First, current: Finish }

fn find_first(official: Official, edit tx: Tx, relay_id: Id<Relays>) -> First? {
  tx.one<First>("select * from {access.finishes(official)} where relay_id = {relay_id}")
}

fn find_report(official: Official, edit tx: Tx, relay_id: Id<Relays>) -> Report {
  first = error.found(find_first(official, edit tx, relay_id))
  Report { first, current: first.finish.value }
}

// A finish is recorded once. A tablet may send it again, as when it loses a reply.
fn record_finish(official: Official, edit tx: Tx, relay_id: Id<Relays>, finish: Finish) -> Report {
  // It's only accepted if it's the first finish.
  claim if succeeds { result.first.finish.value == finish }

  relay = meets.find_relay(official, edit tx, relay_id)
  tx.execute("""
    insert into {access.finishes_to_add(official)} (relay_id, time, no_time, recorded_by)
    values ({relay.id}, {finish.time}, {finish.no_time}, {official.id})
    on conflict (relay_id) do nothing
    """)

  report = find_report(official, edit tx, relay_id)
  if report.first.finish.value != finish {
    fail error.conflict("that relay has another finish", code: "already_recorded")
  }

  report
}
