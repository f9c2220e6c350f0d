// Officials record how each relay finished, and referees correct that. A correction is added beside
// the first finish, and never replaces anything.
import error
import format { Flat }
import json { Json }
import sql { Row }
import server/db { Tx }
import server/http { Created }
import server/row_ids { Id }
import server/verbs { Verbs }
import ./access { Corrections, Finishes, Official, Referee, Relays }
import ./events { Event }
import ./finality
import ./outcomes { Finish }
import ./readable { Reason }
import ./relays

pub fn add_routes(edit router: http.Router<Text>) {
  router.change("PUT /relays/:relay_id/finish", record_finish)
  router.query("GET /relays/:relay_id/finish", find_history)
  router.change("POST /relays/:relay_id/finish/corrections", correct_finish)
}

data First is Json, Row {
  id: Id<Finishes>,
  finish: Flat<Finish>,
  recorded_by: Text,
  recorded_at: Moment,
}

data FinishCorrection is Json, Row {
  id: Id<Corrections>,
  finish: Flat<Finish>,
  reason: Text,
  referee: Text,
  corrected_at: Moment,
}

// The corrections are oldest first.
data FinishHistory is Json { first: First, corrections: List<FinishCorrection>, current: Finish }

fn find_first(official: Official, edit tx: Tx, relay_id: Id<Relays>) -> First? {
  tx.one<First>("select * from {access.finishes(official)} where relay_id = {relay_id}")
}

fn find_history(official: Official, edit tx: Tx, relay_id: Id<Relays>) -> FinishHistory {
  first = error.found(find_first(official, edit tx, relay_id))
  corrections = tx.all<FinishCorrection>("""
    select * from {access.finish_corrections(official)} where relay_id = {relay_id} order by number
    """)
  current = (corrections.last()?.finish else first.finish).value
  FinishHistory { first, corrections, current }
}

// A finish is recorded once. A tablet may send it again, as when it loses a reply.
fn record_finish(
  official: Official,
  edit tx: Tx,
  relay_id: Id<Relays>,
  finish: Finish,
) -> FinishHistory {
  // It's only accepted if it's the first finish.
  claim if succeeds { result.first.finish.value == finish }

  relay = relays.find_relay(official, edit tx, relay_id)
  if finality.find_status(official, edit tx, Event.of(relay)) == :final
      and find_first(official, edit tx, relay_id)?.finish.value != some(finish) {
    fail finality.refusal()
  }

  tx.execute("""
    insert into {access.finishes_to_add(official)} (relay_id, time, no_time, recorded_by)
    values ({relay.id}, {finish.time}, {finish.no_time}, {official.id})
    on conflict (relay_id) do nothing
    """)

  history = find_history(official, edit tx, relay_id)
  if history.first.finish.value != finish {
    fail error.conflict("that relay has another finish", code: "already_recorded")
  }

  history
}

// `corrections_seen` says how many there were when the referee looked, so that nobody overrules a
// colleague without knowing.
data NewFinishCorrection is Json {
  finish: Flat<Finish>,
  reason: Reason,
  corrections_seen: Size = 0,
}

data FinishCorrectionRow is Row {
  relay_id: Id<Relays>,
  number: Int,
  finish: Finish,
  reason: Reason,
  referee: Text,
}

fn correct_finish(
  referee: Referee,
  edit tx: Tx,
  relay_id: Id<Relays>,
  new: NewFinishCorrection,
) -> Created<FinishHistory> {
  // What's saved names the referee who asked, with their own finish and reason.
  claim before Tx.insert<Corrections, sql.Everyone, FinishCorrectionRow>(_, _, saved) {
    saved.referee == referee.caller.id
      and saved.relay_id == relay_id
      and saved.finish == new.finish.value
      and saved.reason == new.reason
      and saved.number == new.corrections_seen + 1
  }

  claim if succeeds { Tx.insert.calls.size == 1 }

  earlier = find_history(referee.caller, edit tx, relay_id).corrections.size
  finality.check_relay_open(referee.caller, edit tx, relay_id)
  if new.corrections_seen != earlier {
    fail error.conflict(
      "that finish has been corrected since you saw it",
      code: "already_corrected",
    )
  }

  tx.insert(access.finish_corrections_to_add(referee), FinishCorrectionRow {
    relay_id,
    number: earlier + 1,
    finish: new.finish.value,
    reason: new.reason,
    referee: referee.caller.id,
  })

  Created(find_history(referee.caller, edit tx, relay_id))
}
