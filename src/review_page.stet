// The page where referees see the exchanges that are waiting for them. Its forms call the same
// functions as the JSON routes.
import markup
import server/account { Password }
import server/db { Tx }
import server/http { Anyone, NoLimit, Request, Response }
import server/row_ids { Id }
import server/session
import server/verbs { Verbs }
import ./access { Exchanges, HeadReferee, Official, Referee, Role }
import ./cards { Decision, Queue }
import ./meets { Meet }
import ./pages { back_link, respond, review_address }
import ./sessions
import ./undecided

pub fn add_routes(edit router: http.Router<Text>) {
  router.query("GET /review", show_waiting)
  router.change("POST /review/exchanges/:id", decide)
  router.write("POST /review/sign-out", sign_out)
  router.with(sessions.password_options, group => {
    group.write("POST /review/sign-in", sign_in)
    group.write("POST /review/end-others", sign_out_other_tablets)
  })
}

// ## Handlers

fn show_waiting(referee: Referee, edit tx: Tx, paging: undecided.Paging) -> Response {
  listed = undecided.list_waiting(referee, edit tx, paging)
  queue = cards.find_queue(referee, edit tx, listed, paging.page())
  waiting: Html = "{note_if_empty(queue)}{queue.html(review_address)}"
  results = result_links(meets.latest_meets(referee.caller, edit tx))
  respond(200, "Waiting for review", "{waiting}{results}{session_forms(referee.caller)}")
}

fn decide(referee: Referee, edit tx: Tx, id: Id<Exchanges>, decision: Decision) -> Response {
  decision.save(referee, edit tx, id)
  http.redirect(review_address)
}

data Login is http.Form { name: Text, password: Password }

fn sign_in(_: Anyone<NoLimit>, request: Request, login: Login) -> Response {
  sessions.begin(request, login.name, login.password, http.redirect(review_address))
}

fn sign_out(_: Official, request: Request) -> Response {
  session.end_current(request, access.session_rules, http.redirect(review_address))
}

data Confirmation is http.Form { password: Password }

fn sign_out_other_tablets(head: HeadReferee, request: Request, form: Confirmation) -> Response {
  sessions.sign_out_other_tablets(head, request, sessions.Confirmation { password: form.password })
  respond(200, "Session ended", "<p>Every other tablet has been signed out.</p>{back_link}")
}

// ## Markup

fn note_if_empty(queue: Queue) -> Html {
  if not queue.is_empty() { return "" }
  if queue.is_first_page { return "<p>No exchanges are waiting.</p>" }
  "<p>Earlier exchanges may still be waiting.</p>"
}

fn result_links(latest: [Meet]) -> Html {
  "<h2>Results for the scoreboard</h2><ul>{latest.map(result_link)}</ul>"
}

fn result_link(meet: Meet) -> Html {
  id = meet.id.value
  """
    <li><a href='/meets/{id}/results.csv'>{meet.name}</a> · <a href='/review/meets/{id}'>Events</a></li>
    """
}

fn session_forms(official: Official) -> Html {
  end_others: Html = if official.role == Int(Role.head_referee) {
    """
      <form method="post" action="/review/end-others">
        <label>Your password <input name="password" type="password" required></label>
        <button>Sign out every other tablet</button>
      </form>
      """
  } else {
    ""
  }

  """
    <h2>Signed in as {official.id}</h2>{end_others}
    <form method="post" action="/review/sign-out"><button>Sign out this tablet</button></form>
    """
}
