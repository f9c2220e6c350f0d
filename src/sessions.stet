// Officials sign in on their tablets.
import json { Json }
import unicode
import server/account { Password }
import server/http { Anyone, NoLimit, Request, Response }
import server/session
import server/verbs { Verbs }
import ./access { session_rules }

// Hashing a password is slow, so a rush of sign-ins before a session waits and isn't refused.
pub const password_options = http.Options { time_limit: 60s, cancel_on_disconnect: true }

pub fn add_routes(edit router: http.Router<Text>) {
  router.with(password_options, group => { group.write("POST /session", sign_in) })
}

pub type OfficialName = Text
  where it.char_count() <= 100 and account.is_valid_name(it) and account.is_visible_name(it)

// A tablet's keyboard adds capitals and spaces by itself, so names ignore those.
pub fn normalize(name: Str) -> Text { unicode.name_key(name) }

fn find_hash(name: Str) -> (Text, Text)? {
  official = try access.find_credentials(name)
  (official.name, official.password_hash)
}

data Login is Json { name: Text, password: Password }

// The account library slows down guessing, so the route needs no limit of its own.
fn sign_in(_: Anyone<NoLimit>, request: Request, login: Login) -> Response {
  official = account.authenticate(request, normalize(login.name), login.password, find_hash)
  session.begin(request, official, session_rules, http.empty(204))
}
