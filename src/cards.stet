// A card shows a referee an exchange that they have to decide, and has the form that decides it.
// The referees' page and an event's page both show a queue of them.
import format { Flat }
import markup
import server/db { Page, PageRequest, Tx }
import server/http
import server/row_ids { Id }
import ./access { Exchanges, Referee }
import ./exchanges { Review }
import ./hundredths { Hundredths }
import ./reviews
import ./seen { CardSeen, NewReview }
import ./undecided { Undecided }

type Card { undecided: Undecided, reviews: List<Review> }

// One page of cards.
pub type Queue { cards: List<Card>, next: Text?, pub readonly is_first_page: Bool }

// `listed` is the page that was `wanted`.
pub fn find_queue(
  referee: Referee,
  edit tx: Tx,
  listed: Page<Undecided>,
  wanted: PageRequest,
) -> Queue {
  items = listed.items
  found = exchanges.find_reviews_of(referee.caller, edit tx, items.map(item => item.exchange.id))
  Queue {
    cards: List.filled_by(items.size, i => Card { undecided: items[i], reviews: found[i] }),
    next: listed.next,
    is_first_page: wanted.after is none,
  }
}

pub fn Queue.is_empty(self) -> Bool { @cards.is_empty() }

// A card's form. Apart from the verdict and the reason, its fields are hidden ones that say what
// the card showed.
pub data Decision is http.Form { review: Flat<NewReview>, card: Flat<CardSeen> }

pub fn Decision.save(self, referee: Referee, edit tx: Tx, id: Id<Exchanges>) {
  _ = reviews.review_exchange(referee, edit tx, id, @review.value, :card(@card.value))
}

// ## Markup

// `address` is that of the page that shows it, which has to take a Decision at exchanges/:id.
pub fn Queue.html(self, address: Href) -> Html {
  earlier: Html = if @is_first_page {
    ""
  } else {
    "<p><a href='{address}'>Earlier exchanges</a></p>"
  }

  later: Html = if @next is some(after) {
    "<p><a href='{address}?after={after}'>Later exchanges</a></p>"
  } else {
    ""
  }

  "{earlier}{@cards.map(card => article(card, address))}{later}"
}

// The form says that all of the card was seen, so nothing but this makes one. Its verdict is a
// choice, and not two buttons, since the Enter key would press the first of those.
fn article(card: Card, address: Href) -> Html {
  (entry, exchange) = (card.undecided.entry.value, card.undecided.exchange)
  fields: Html = """
    <input type='hidden' name='entry_seen' value='{entry.key()}'>
    <input type='hidden' name='reviews_seen' value='{card.reviews.size}'>
    <input type='hidden' name='doubt_seen' value='{exchange.doubt is not none}'>
    <input type='hidden' name='pad_report_seen' value='{exchange.pad_reported_by is not none}'>
    <label><input type="radio" name="verdict" value="legal" required> Legal</label>
    <label><input type="radio" name="verdict" value="early" required> Early</label>
    <label>Reason <input name="reason" maxlength="1000" required></label>
    <button>Decide</button>
    """
  """
    <article>
      {describe_exchange(card)}
      <form method="post" action="{address}/exchanges/{exchange.id.value}">
        {fields}
      </form>
    </article>
    """
}

fn describe_exchange(card: Card) -> Html {
  (item, exchange) = (card.undecided, card.undecided.exchange)
  (entry, readings) = (item.entry.value, exchange.readings)
  failed = if readings.pad_failed { " (pad failed)" } else { "" }
  doubt: Html = if exchange.doubt is some(reason) and exchange.doubted_by is some(official) {
    "<p>Doubted by {official}: <q>{reason}</q></p>"
  } else {
    ""
  }

  pad_report: Html = if exchange.pad_reported_by is some(official) {
    "<p><b>Pad reported failed by {official}.</b></p>"
  } else {
    ""
  }

  """
    <h2>Event {entry.event}, heat {entry.heat}, lane {entry.lane}: {entry.team}</h2>
    <p>{item.meet}, leg {exchange.number} to {exchange.number + 1}, recorded by {exchange.recorded_by}</p>
    <dl>
      <div><dt>Touch</dt><dd>{describe_time(readings.touch)}{failed}</dd></div>
      <div><dt>Departure</dt><dd>{describe_time(readings.departure)}</dd></div>
      <div><dt>Left</dt><dd>{describe_margin(readings.early_by())}</dd></div>
      <div><dt>Tolerance</dt><dd>{seconds(Int(item.tolerance))}</dd></div>
      <div><dt>Ruling</dt><dd>{exchange.ruling.name}</dd></div>
    </dl>
    {doubt}{card.reviews.map(describe_review)}{pad_report}
    """
}

fn describe_review(review: Review) -> Html {
  "<p>Found {review.verdict.name} by {review.referee}: <q>{review.reason}</q></p>"
}

fn seconds(time: Int) -> Text { "{time / 100}.{(time % 100).zero_pad(2)} s" }

fn describe_time(time: Hundredths?) -> Text { seconds(Int(time else return "missing")) }

fn describe_margin(early_by: Int?) -> Text {
  match early_by {
    none => "unknown"
    some(0) => "at the touch"
    some(margin) if margin > 0 => "{seconds(margin)} before"
    some(margin) => "{seconds(-margin)} after"
  }
}
