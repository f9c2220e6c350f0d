// A service that rules on the exchanges of swimming relays. Any number of copies can share its
// database. NOTES.md lists the rules that must always hold.
import cores
import error
import net
import settings
import system
import server/account
import server/config
import server/db { Db }
import server/http
import server/session
import server/session_sql
import ./access
import ./database
import ./doubts
import ./entries
import ./error_page
import ./event_page
import ./exchanges
import ./final_results
import ./finishes
import ./head_referee
import ./meets
import ./officials
import ./pages
import ./results
import ./review_page
import ./reviews
import ./sessions
import ./undecided

// Only signing in begins a session. Another route that did could undo the head referee's sign-out.
claim never uses session.begin except [sessions.begin]
claim never uses sessions.begin except [sessions.sign_in, review_page.sign_in]

// Strangers can use up a name's attempts to sign in, so nothing else may depend on those.
claim never uses account.authenticate except [sessions.begin]

// Any other way to add a review could settle a doubt or overrule a colleague unseen.
claim never uses access.reviews_to_add except [reviews.review_exchange]

// Any other way to make an event final could leave it unsettled.
claim never uses access.finals_to_add except [final_results.make_final]

fn add_routes(edit router: http.Router<Text>) {
  sessions.add_routes(edit router)
  officials.add_routes(edit router)
  meets.add_routes(edit router)
  entries.add_routes(edit router)
  exchanges.add_routes(edit router)
  doubts.add_routes(edit router)
  undecided.add_routes(edit router)
  reviews.add_routes(edit router)
  finishes.add_routes(edit router)
  results.add_routes(edit router)
  final_results.add_routes(edit router)
  review_page.add_routes(edit router)
  event_page.add_routes(edit router)
  router.health("/healthz", () => true)
}

// The pages' errors are read by people, and the rest by programs.
fn explain_error(request: http.Request, e: error.Error) -> http.Response {
  if pages.has_path(request.path) { return error_page.explain(request.path, e) }
  http.json_errors(request, e)
}

// HOSTS lists the names that the server answers to, and DATABASE_URL names the database.
fn main() {
  // A start that can't listen appoints nobody, since another copy may be serving.
  claim before head_referee.appoint(_) { config.reserve_port returned _ }

  system.private_file_modes()
  host = settings.host("HOST") else "127.0.0.1"
  port = settings.port("PORT") else 8080
  head_referee_name = head_referee.name_from_settings()
  http_config = http.Config { max_body: 65_536 }

  // Check the settings and take the port first, since a migration can't be undone. The check only
  // covers what cookies need, such as TLS, if the sessions' provider has been made by then.
  session_store = session_sql.in_db()
  http_config.validate(host)
  config.reserve_port(host, port)
  if port == 0 { _ = net.listen(host, port) }  // That can't be reserved, but its host can be tried.
  account.reserve_hash_memory()

  // Transactions behave as if they ran one at a time, across all copies of the server. So what a
  // handler has checked is still true when it commits.
  var opened = db.open_from_settings(db.all_serializable())
  opened.migrate<database.Migrations>()
  with Db = opened { head_referee.appoint(head_referee_name) }

  cores.each(config.core_count(port), _ => {
    with Db = opened, session.Sessions = session_store {
      http.serve(host, port, http_config, access.sign_in, explain_error, add_routes)
    }
  })
}
