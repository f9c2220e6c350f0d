// Referees review exchanges. A review is added beside the ruling, and never replaces anything.
import error
import json { Json }
import unicode
import server/db { Tx }
import server/http { Created }
import server/row_ids { Id }
import server/verbs { Verbs }
import ./access { Exchanges, Referee }
import ./exchanges { Report }
import ./rulings { Verdict }

pub fn add_routes(edit router: http.Router<Text>) {
  router.change("POST /exchanges/:id/reviews", review_exchange)
}

type Reason = Text
  where it.char_count() <= 1000 and not unicode.trim(it).is_empty(),
    "must have 1 to 1000 characters"

// `reviews_seen` is how many reviews the exchange had when the referee looked at it, so that nobody
// overrules a colleague without knowing.
pub data NewReview is Json { verdict: Verdict, reason: Reason, reviews_seen: Size = 0 }

pub fn review_exchange(
  referee: Referee,
  edit tx: Tx,
  id: Id<Exchanges>,
  new: NewReview,
) -> Created<Report> {
  earlier = exchanges.find_report(referee.caller, edit tx, id).reviews.size
  if new.reviews_seen != earlier {
    fail error.conflict(
      "that exchange has been reviewed since you saw it",
      code: "already_reviewed",
    )
  }

  tx.execute("""
    insert into {access.reviews_to_add(referee)} (exchange_id, number, verdict, reason, referee)
    values ({id}, {earlier + 1}, {new.verdict}, {new.reason}, {referee.caller.id})
    """)
  Created(exchanges.find_report(referee.caller, edit tx, id))
}
