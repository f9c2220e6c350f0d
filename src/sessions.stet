// Officials sign in and out on their tablets.
import error
import json { Json }
import unicode
import server/account { Password }
import server/auth
import server/db
import server/http { Anyone, NoLimit, Request, Response }
import server/session
import server/session_sql
import server/verbs { Verbs }
import ./access { HeadReferee, Official, Role, session_rules }

// Hashing a password is slow, so a rush of sign-ins before a session waits and isn't refused.
pub const password_options = http.Options { time_limit: 60s, cancel_on_disconnect: true }

pub fn add_routes(edit router: http.Router<Text>) {
  router.read("GET /session", show_session)
  router.write("DELETE /session", sign_out)
  router.with(password_options, group => {
    group.write("POST /session", sign_in)
    group.write("POST /session/end-others", sign_out_other_tablets)
    group.write("POST /password", change_password)
  })
}

pub type OfficialName = Text
  where it.char_count() <= 100
    and account.is_valid_name(it)
    and account.is_visible_name(it)
    and fits_in_path(it)

const path_separators = ascii_set("/\\;")

// An official is removed by a path that has their name, and no part of a path may be `.` or `..`.
fn fits_in_path(name: Str) -> Bool {
  not name.split_in(path_separators).any(part => part == "." or part == "..")
}

// A tablet's keyboard adds capitals and spaces by itself, so names ignore those.
pub fn normalize(name: Str) -> Text { unicode.name_key(name) }

fn find_hash(name: Str) -> (Text, Text)? {
  official = try access.find_credentials(name)
  (official.name, official.password_hash)
}

data Login is Json { name: Text, password: Password }

fn sign_in(_: Anyone<NoLimit>, request: Request, login: Login) -> Response {
  begin(request, login.name, login.password, http.empty(204))
}

// Adds a new session's cookie to `response`, or fails with 401. The account library slows down
// guessing, so a route that calls this needs no limit of its own.
pub fn begin(request: Request, name: Str, password: Password, take response: Response) -> Response {
  official = account.authenticate(request, normalize(name), password, find_hash)
  session.begin(request, official, session_rules, response)
}

data Session is Json { name: Text, role: Role }

fn show_session(official: Official) -> Session {
  Session { name: official.id, role: Role.all[official.role] }
}

fn sign_out(_: Official, request: Request) -> Response {
  session.end_current(request, session_rules, http.empty(204))
}

pub data Confirmation is Json { password: Password }

// Signs out every tablet but the one that asks, including the head referee's own spares. If it
// fails part of the way through, that tablet is still signed in and can ask again.
pub fn sign_out_other_tablets(head: HeadReferee, request: Request, confirmation: Confirmation) {
  // Nobody is signed out until the head referee's own password has been checked.
  claim before session_sql.end_others(_, _, _, _) { is_confirmed(head, confirmation) }
  claim before session.end_all(_) { is_confirmed(head, confirmation) }

  // It only reports success once it has ended the sessions of everyone that it found.
  claim if succeeds {
    any end_own_spares(_, _, _) returned others {
      every name in others { session.end_all(name) returned _ }
    }
  }

  verified = confirm(head, request, confirmation)
  others = end_own_spares(head, request, verified)
  for i, name in others {
    invariant every done in others[..i] { session.end_all(done) returned _ }

    session.end_all(name)
  }
}

spec fn is_confirmed(head: HeadReferee, confirmation: Confirmation) -> Bool {
  any account.confirm_password(_, owner, password, _) returned _ {
    identical(password, confirmation.password)
      and any http.SignedIn<Text>.owner(caller) returned own {
        caller.id == head.caller.id and identical(own, owner)
      }
  }
}

// Wrong passwords here are counted apart from wrong sign-ins, so strangers can't use up the tries.
fn confirm(head: HeadReferee, request: Request, confirmation: Confirmation) -> auth.VerifiedUser {
  claim if succeeds { is_confirmed(head, confirmation) }

  var matched_hash = ""
  account.confirm_password(request, head.caller.owner(), confirmation.password, name => {
    found = try find_hash(name)
    matched_hash = found.1
    found
  }) catch error.Error { status: 403, .. } {
    fail error.forbidden("wrong password", code: "wrong_password")
  }

  // `confirm_password` returns no proof, and `end_others` needs one to keep this tablet's session.
  checked = auth.any_sign_in_as(head.caller.id) else panic("a signed-in caller's name is valid")
  checked.with_stamp(matched_hash)
}

// `end_others` only covers the head referee's sessions, so this returns the other officials' names.
fn end_own_spares(head: HeadReferee, request: Request, verified: auth.VerifiedUser) -> List<Text> {
  claim if succeeds { session_sql.end_others returned _ }

  db.transaction(tx => {
    officials = access.officials(head, edit tx)
    session_sql.end_others(edit tx, request, verified, session_rules)
    tx.all<Text>("select name from {officials} where name <> {head.caller.id}")
  })
}

data PasswordChange is Json { old_password: Password, new_password: Password }

// Signs out the official's other tablets. This one keeps its session, since a new one could begin
// just after the head referee had ended the old, and so outlast their sign-out.
fn change_password(official: Official, request: Request, change: PasswordChange) {
  if official.role == Int(Role.head_referee) {
    fail error.conflict("the head referee's password is one of the server's settings")
  }

  // The new hash is saved below, because keeping the session in that transaction takes `verified`.
  var hashes: (Text, Text) = ("", "")
  verified = account.change_password_with_rules(
    request,
    official.owner(),
    change.old_password,
    change.new_password,
    account.PasswordRules {},
    find_hash,
    (_, old_hash, new_hash) => hashes = (old_hash, new_hash),
  )

  (old_hash, new_hash) = hashes
  db.transaction(tx => {
    access.replace_own_password(official, edit tx, old_hash, new_hash)
    session_sql.end_others(edit tx, request, verified, session_rules)
  })
}
