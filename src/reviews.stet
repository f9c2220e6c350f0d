// Referees review rulings. A review is added beside the ruling, and never replaces anything.
import sql { Row }
import server/db { Tx }
import server/http { Created }
import server/row_ids { Id }
import server/verbs { Verbs }
import ./access { Exchanges, Referee, Reviews }
import ./events { Event }
import ./exchanges { ExchangeHistory }
import ./finality
import ./readable { Reason }
import ./relays
import ./rulings { Verdict }
import ./seen { NewReview, ShownEntry, Source }

pub fn add_routes(edit router: http.Router<Text>) {
  router.change("POST /exchanges/:id/reviews", review_from_app)
}

data ReviewRow is Row {
  exchange_id: Id<Exchanges>,
  number: Int,
  verdict: Verdict,
  reason: Reason,
  referee: Text,
}

fn review_from_app(
  referee: Referee,
  edit tx: Tx,
  id: Id<Exchanges>,
  new: NewReview,
) -> Created<ExchangeHistory> {
  Created(review_exchange(referee, edit tx, id, new, :app))
}

pub fn review_exchange(
  referee: Referee,
  edit tx: Tx,
  id: Id<Exchanges>,
  new: NewReview,
  source: Source,
) -> ExchangeHistory {
  // What's saved names the referee who asked, with their own verdict and reason.
  claim before Tx.insert<Reviews, sql.Everyone, ReviewRow>(_, _, saved) {
    saved.referee == referee.caller.id
      and saved.exchange_id == id
      and saved.verdict == new.verdict
      and saved.reason == new.reason
      and saved.number == new.reviews_seen + 1
  }

  // A doubt that's waiting is only settled by a referee who has seen it.
  claim before Tx.insert(_, _, _) {
    any exchanges.find_history(_, _, asked) returned found {
      asked == id
        and (new.doubt_seen or found.exchange.value.doubt is none or not found.reviews.is_empty())
    }
  }

  // So is a late pad report that came after a doubt or a review.
  claim before Tx.insert(_, _, _) {
    any exchanges.find_history(_, _, asked) returned found {
      asked == id
        and (new.pad_report_seen
          or found.exchange.value.reviews_before_pad_report != some(found.reviews.size))
    }
  }

  // A card's review is only saved while its relay has the entry that it showed, and is locked.
  claim before Tx.insert(_, _, _) {
    if source is :card(card) {
      any exchanges.find_history(_, _, asked) returned found {
        asked == id and any relays.lock_relay(_, _, locked) returned relay {
          locked == found.exchange.value.relay_id
            and card.entry_seen
              == ShownEntry {
                event: relay.event,
                heat: relay.heat,
                lane: relay.lane,
                team: relay.team,
              }.key()
        }
      }
    }
  }

  claim if succeeds { Tx.insert.calls.size == 1 }

  history = exchanges.find_history(referee.caller, edit tx, id)
  relay_id = history.exchange.value.relay_id
  relay = match source {
    :app => relays.find_relay(referee.caller, edit tx, relay_id)
    // Without the lock, this could be saved after a corrected entry was, as if it had come first.
    :card(_) => relays.lock_relay(referee, edit tx, relay_id)
  }

  finality.check_open(referee.caller, edit tx, Event.of(relay))
  if new.first_missed(source, history, relay) is some(missed) { fail missed.refusal() }

  tx.insert(access.reviews_to_add(referee), ReviewRow {
    exchange_id: id,
    number: history.reviews.size + 1,
    verdict: new.verdict,
    reason: new.reason,
    referee: referee.caller.id,
  })

  exchanges.find_history(referee.caller, edit tx, id)
}
