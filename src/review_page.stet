// The page where referees see the exchanges that are waiting for them. Its forms call the same
// functions as the JSON routes.
import error
import format { Flat }
import markup
import server/account { Password }
import server/db { Tx }
import server/http { Anyone, NoLimit, Request, Response }
import server/page
import server/row_ids { Id }
import server/session
import server/verbs { Verbs }
import ./access { Exchanges, HeadReferee, Official, Referee, Role }
import ./exchanges { Review }
import ./hundredths { Hundredths }
import ./meets { Meet }
import ./reviews
import ./seen { CardSeen, NewReview }
import ./sessions
import ./undecided { Undecided }

pub fn add_routes(edit router: http.Router<Text>) {
  router.query("GET /review", show_waiting)
  router.change("POST /review/exchanges/:id", decide)
  router.write("POST /review/sign-out", sign_out)
  router.with(sessions.password_options, group => {
    group.write("POST /review/sign-in", sign_in)
    group.write("POST /review/end-others", sign_out_other_tablets)
  })
}

pub fn has_path(path: Str) -> Bool { path == "/review" or path.starts_with("/review/") }

// ## Handlers

fn show_waiting(referee: Referee, edit tx: Tx, paging: undecided.Paging) -> Response {
  is_first_page = paging.page().after is none
  listed = undecided.list_waiting(referee, edit tx, paging)
  waiting = queue(find_cards(referee, edit tx, listed.items), listed.next, is_first_page)
  results = result_links(meets.latest_meets(referee.caller, edit tx))
  respond(200, "Waiting for review", "{waiting}{results}{session_forms(referee.caller)}")
}

// What a page shows of an exchange that a referee has to decide.
pub data Card { undecided: Undecided, reviews: List<Review> }

pub fn find_cards(referee: Referee, edit tx: Tx, items: [Undecided]) -> List<Card> {
  found = exchanges.find_reviews_of(referee.caller, edit tx, items.map(item => item.exchange.id))
  List.filled_by(items.size, i => Card { undecided: items[i], reviews: found[i] })
}

// A card's form. Apart from the verdict and the reason, its fields are hidden ones that say what
// the card showed.
pub data Decision is http.Form { review: Flat<NewReview>, card: Flat<CardSeen> }

pub fn Decision.save(self, referee: Referee, edit tx: Tx, id: Id<Exchanges>) {
  _ = reviews.review_exchange(referee, edit tx, id, @review.value, :card(@card.value))
}

fn decide(referee: Referee, edit tx: Tx, id: Id<Exchanges>, decision: Decision) -> Response {
  decision.save(referee, edit tx, id)
  http.redirect("/review")
}

data Login is http.Form { name: Text, password: Password }

fn sign_in(_: Anyone<NoLimit>, request: Request, login: Login) -> Response {
  sessions.begin(request, login.name, login.password, http.redirect("/review"))
}

fn sign_out(_: Official, request: Request) -> Response {
  session.end_current(request, access.session_rules, http.redirect("/review"))
}

data Confirmation is http.Form { password: Password }

fn sign_out_other_tablets(head: HeadReferee, request: Request, form: Confirmation) -> Response {
  sessions.sign_out_other_tablets(head, request, sessions.Confirmation { password: form.password })
  respond(200, "Session ended", "<p>Every other tablet has been signed out.</p>{back_link}")
}

// Someone who isn't signed in, or hasn't the role, gets the form that would mend that.
pub fn explain_error(e: error.Error, back: Html) -> Response {
  message: Html = "<p role='alert'>{e.public_message()}</p>"
  match e.status {
    401 => respond(401, "Sign in", "{message}{sign_in_form}")
    403 => respond(403, "Not allowed", "{message}{back}{sign_in_form}")
    else => respond(e.status, "That didn't work", "{message}{back}")
  }
}

// ## Markup

const style: Html = embed "review_style.html"
pub const back_link: Html = "<p><a href='/review'>Back to the exchanges</a></p>"

const sign_in_form: Html = """
  <form method="post" action="/review/sign-in">
    <label>Name <input name="name" autocomplete="username" required></label>
    <label>Password <input name="password" type="password" required></label>
    <button>Sign in</button>
  </form>
  """

pub fn respond(status: u16, title: Str, content: Html) -> Response {
  page.html(status, """
    <!doctype html><html lang="en"><meta charset="utf-8">
    <meta name="viewport" content="width=device-width, initial-scale=1">
    <title>{title}</title>{style}<h1>{title}</h1>{content}</html>
    """)
}

fn queue(cards: [Card], next: Str?, is_first_page: Bool) -> Html {
  earlier: Html = if is_first_page { "" } else { "<p><a href='/review'>Earlier exchanges</a></p>" }
  if cards.is_empty() {
    if is_first_page { return "<p>No exchanges are waiting.</p>" }
    return "<p>Earlier exchanges may still be waiting.</p>{earlier}"
  }

  more: Html = if next is some(after) {
    "<p><a href='/review?after={after}'>Later exchanges</a></p>"
  } else {
    ""
  }

  "{earlier}{cards.map(article)}{more}"
}

fn article(card: Card) -> Html {
  """
    <article>
      {describe_exchange(card)}
      <form method="post" action="/review/exchanges/{card.undecided.exchange.id.value}">
        {decision_fields(card)}
      </form>
    </article>
    """
}

pub fn describe_exchange(card: Card) -> Html {
  (item, exchange) = (card.undecided, card.undecided.exchange)
  (entry, readings) = (item.entry.value, exchange.readings)
  failed = if readings.pad_failed { " (pad failed)" } else { "" }
  doubt: Html = if exchange.doubt is some(reason) and exchange.doubted_by is some(official) {
    "<p>Doubted by {official}: <q>{reason}</q></p>"
  } else {
    ""
  }

  pad_report: Html = if exchange.pad_reported_by is some(official) {
    "<p><b>Pad reported failed by {official}.</b></p>"
  } else {
    ""
  }

  """
    <h2>Event {entry.event}, heat {entry.heat}, lane {entry.lane}: {entry.team}</h2>
    <p>{item.meet}, leg {exchange.number} to {exchange.number + 1}, recorded by {exchange.recorded_by}</p>
    <dl>
      <div><dt>Touch</dt><dd>{describe_time(readings.touch)}{failed}</dd></div>
      <div><dt>Departure</dt><dd>{describe_time(readings.departure)}</dd></div>
      <div><dt>Left</dt><dd>{describe_margin(readings.early_by())}</dd></div>
      <div><dt>Tolerance</dt><dd>{seconds(Int(item.tolerance))}</dd></div>
      <div><dt>Ruling</dt><dd>{exchange.ruling.name}</dd></div>
    </dl>
    {doubt}{card.reviews.map(describe_review)}{pad_report}
    """
}

fn describe_review(review: Review) -> Html {
  "<p>Found {review.verdict.name} by {review.referee}: <q>{review.reason}</q></p>"
}

// These say that all of the card was seen, so they always go with `describe_exchange`. The verdict
// is a choice, and not two buttons, since the Enter key would press the first of those.
pub fn decision_fields(card: Card) -> Html {
  (entry, exchange) = (card.undecided.entry.value, card.undecided.exchange)
  """
    <input type='hidden' name='entry_seen' value='{entry.key()}'>
    <input type='hidden' name='reviews_seen' value='{card.reviews.size}'>
    <input type='hidden' name='doubt_seen' value='{exchange.doubt is not none}'>
    <input type='hidden' name='pad_report_seen' value='{exchange.pad_reported_by is not none}'>
    <label><input type="radio" name="verdict" value="legal" required> Legal</label>
    <label><input type="radio" name="verdict" value="early" required> Early</label>
    <label>Reason <input name="reason" maxlength="1000" required></label>
    <button>Decide</button>
    """
}

fn seconds(time: Int) -> Text { "{time / 100}.{(time % 100).zero_pad(2)} s" }

fn describe_time(time: Hundredths?) -> Text { seconds(Int(time else return "missing")) }

fn describe_margin(early_by: Int?) -> Text {
  match early_by {
    none => "unknown"
    some(0) => "at the touch"
    some(margin) if margin > 0 => "{seconds(margin)} before"
    some(margin) => "{seconds(-margin)} after"
  }
}

fn result_links(latest: [Meet]) -> Html {
  "<h2>Results for the scoreboard</h2><ul>{latest.map(result_link)}</ul>"
}

fn result_link(meet: Meet) -> Html {
  id = meet.id.value
  """
    <li><a href='/meets/{id}/results.csv'>{meet.name}</a> · <a href='/review/meets/{id}'>Events</a></li>
    """
}

fn session_forms(official: Official) -> Html {
  end_others: Html = if official.role == Int(Role.head_referee) {
    """
      <form method="post" action="/review/end-others">
        <label>Your password <input name="password" type="password" required></label>
        <button>Sign out every other tablet</button>
      </form>
      """
  } else {
    ""
  }

  """
    <h2>Signed in as {official.id}</h2>{end_others}
    <form method="post" action="/review/sign-out"><button>Sign out this tablet</button></form>
    """
}
