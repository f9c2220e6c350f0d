// Any official may hold a ruling for review, but can't reopen what a referee has decided.
import error
import json { Json }
import server/db { Tx }
import server/http
import server/row_ids { Id }
import server/verbs { Verbs }
import ./access { Exchanges, Official }
import ./exchanges { ExchangeHistory }
import ./finality
import ./readable { Reason }

pub fn add_routes(edit router: http.Router<Text>) {
  router.change("POST /exchanges/:id/doubt", add_doubt)
}

data Doubt is Json { reason: Reason }

fn add_doubt(official: Official, edit tx: Tx, id: Id<Exchanges>, doubt: Doubt) -> ExchangeHistory {
  history = exchanges.find_history(official, edit tx, id)
  finality.check_relay_open(official, edit tx, history.exchange.value.relay_id)
  if not history.reviews.is_empty() {
    fail error.conflict("a referee has reviewed that exchange", code: "already_reviewed")
  }

  changed = tx.execute_and_count("""
    update {access.exchanges(official)} set doubt = {doubt.reason}, doubted_by = {official.id}
    where id = {id} and doubt is null
    """)
  if changed == 0 {
    fail error.conflict("that ruling is already doubted", code: "already_doubted")
  }

  exchanges.find_history(official, edit tx, id)
}
