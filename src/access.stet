// Who is calling, and which rows they may reach. A statement takes each table from one of these
// functions, whose parameter says which role it needs.
//
// Don't rename a table's type. A reply that's saved under an idempotency key knows its rows by that
// name, so a retry that crossed the upgrade would get 409.
import error
import json { Json }
import sql { Row }
import server/auth
import server/db { Tx }
import server/http
import server/row_ids
import server/session
import server/tables
import server/verbs

// ## Callers

// In order of rank, since the library knows a role by its number. Each includes those before it.
pub type Role = judge | referee | head_referee
pub Role is Json
pub Role is Row

// A handler's first parameter is one of these.
pub type Official = http.SignedIn<Text>
pub type Referee = verbs.HasRole<Text, 1>
pub type HeadReferee = verbs.HasRole<Text, 2>

expect Int(Role.referee) == 1 and Int(Role.head_referee) == 2

// A tablet holds its session in a cookie, so that a browser can use it too.
pub const session_rules = session.Rules {}

// ## Officials

pub type Officials {}

Officials is tables.Shared {
  name = "official"
  fixed = ["name"]
}

pub data Credentials is Row { name: Text, role: Role, password_hash: Text }

// Returns none if there's no such official, or they've been removed.
pub fn find_credentials(name: Str) -> Credentials? {
  db.one<Credentials>("""
    select name, role, password_hash from {Officials.rows()}
    where name = {name} and password_hash is not null
    """)
}

// The role is read for each request, and a session ends when its official's password changes.
pub fn sign_in(request: http.SignInRequest) -> auth.SignIn<Text> {
  session.identify(request, session_rules, name => {
    official = find_credentials(name) else return session.Account<Text>.unknown
    stamp = session.Stamp { hash: official.password_hash }
    session.Account<Text>.found(stamp, name, Int(official.role))
  })
}

// Every official, with no caller. package.stet says which modules may call this.
pub fn officials_at_startup() -> sql.Writable<Officials, sql.Everyone> { Officials.rows() }

// A caller's role is read before their transaction, and another copy of the server can hand over
// the post in between. Any other loss of a role ends the session, which the library checks.
fn check_holds_post(head: HeadReferee, edit tx: Tx) {
  holder = tx.one<Text>("select name from {Officials.rows()} where role = 'head_referee'")
  if holder != head.caller.id { fail error.forbidden("someone else is now the head referee") }
}

pub fn officials(head: HeadReferee, edit tx: Tx) -> sql.Writable<Officials, sql.Everyone> {
  check_holds_post(head, edit tx)
  Officials.rows()
}

// This gives out no rows, since those would also let an official add others or raise their own
// role.
pub fn replace_own_password(official: Official, edit tx: Tx, old_hash: Str, new_hash: Str) {
  tx.must_change("""
    update {Officials.rows()} set password_hash = {new_hash}
    where name = {official.id} and password_hash = {old_hash}
    """)
}

// ## Meets
// The officials are one crew, so each of them may read every meet.

pub type Meets {}

Meets is tables.Shared {
  name = "meet"
  fixed = ["tolerance"]
}

pub Meets is row_ids.Table {
  Key = Int
  fn column() -> row_ids.Column { Meets.whole().ids_in("id") }
}

pub fn meets(_: Official) -> sql.Rows<Meets> { Meets.rows().read_only() }

pub fn meets_to_add(head: HeadReferee, edit tx: Tx) -> sql.Writable<Meets, sql.Everyone> {
  check_holds_post(head, edit tx)
  Meets.rows()
}

pub type Relays {}

Relays is tables.Shared {
  name = "relay"
  fixed = ["meet_id"]
}

pub Relays is row_ids.Table {
  Key = Int
  fn column() -> row_ids.Column { Relays.whole().ids_in("id") }
}

pub fn relays(_: Official) -> sql.Rows<Relays> { Relays.rows().read_only() }

pub fn relays_to_change(_: Referee) -> sql.Writable<Relays, sql.Everyone> { Relays.rows() }

// ## Exchanges

pub type Exchanges {}
Exchanges is tables.Shared { name = "exchange" }

pub Exchanges is row_ids.Table {
  Key = Int
  fn column() -> row_ids.Column { Exchanges.whole().ids_in("id") }
}

pub fn exchanges(_: Official) -> sql.Writable<Exchanges, sql.Everyone> { Exchanges.rows() }

pub type Reviews {}
Reviews is tables.Shared { name = "review" }

pub Reviews is row_ids.Table {
  Key = Int
  fn column() -> row_ids.Column { Reviews.whole().ids_in("id") }
}

pub fn reviews(_: Official) -> sql.Rows<Reviews> { Reviews.rows().read_only() }

// A row in anyone else's name fails its transaction.
pub fn reviews_to_add(referee: Referee) -> sql.Writable<Reviews, sql.Everyone> {
  Reviews.rows().restrict_to("referee = {referee.caller.id}")
}

// ## Finishes

pub type Finishes {}
Finishes is tables.Shared { name = "finish" }

pub Finishes is row_ids.Table {
  Key = Int
  fn column() -> row_ids.Column { Finishes.whole().ids_in("id") }
}

pub fn finishes(_: Official) -> sql.Rows<Finishes> { Finishes.rows().read_only() }

pub fn finishes_to_add(official: Official) -> sql.Writable<Finishes, sql.Everyone> {
  Finishes.rows().restrict_to("recorded_by = {official.id}")
}

// These are only of finishes. A corrected entry has no row of its own.
pub type Corrections {}
Corrections is tables.Shared { name = "correction" }

pub Corrections is row_ids.Table {
  Key = Int
  fn column() -> row_ids.Column { Corrections.whole().ids_in("id") }
}

pub fn finish_corrections(_: Official) -> sql.Rows<Corrections> { Corrections.rows().read_only() }

pub fn finish_corrections_to_add(referee: Referee) -> sql.Writable<Corrections, sql.Everyone> {
  Corrections.rows().restrict_to("referee = {referee.caller.id}")
}

// ## Events

pub type StatusChanges {}
StatusChanges is tables.Shared { name = "status_change" }

pub StatusChanges is row_ids.Table {
  Key = Int
  fn column() -> row_ids.Column { StatusChanges.whole().ids_in("id") }
}

pub fn status_changes(_: Official) -> sql.Rows<StatusChanges> { StatusChanges.rows().read_only() }

pub fn finals_to_add(referee: Referee) -> sql.Writable<StatusChanges, sql.Everyone> {
  StatusChanges.rows().restrict_to("action = 'made_final' and referee = {referee.caller.id}")
}

pub fn reopenings_to_add(
  head: HeadReferee,
  edit tx: Tx,
) -> sql.Writable<StatusChanges, sql.Everyone> {
  check_holds_post(head, edit tx)
  StatusChanges.rows().restrict_to("action = 'reopened' and referee = {head.caller.id}")
}
