// Tells a person why one of the referees' pages, or one of their forms, didn't work.
import error
import markup
import server/http { Response }
import ./pages { back_link, respond }

// Someone who isn't signed in, or hasn't the role, gets the form that would mend that.
pub fn explain(path: Str, e: error.Error) -> Response {
  message: Html = "<p role='alert'>{e.public_message()}</p>"
  match e.status {
    401 => respond(401, "Sign in", "{message}{sign_in_form}")
    403 => respond(403, "Not allowed", "{message}{link_back_from(path)}{sign_in_form}")
    else => respond(e.status, "That didn't work", "{message}{link_back_from(path)}")
  }
}

fn link_back_from(path: Str) -> Html {
  event = pages.event_address_above(path) else return back_link
  "<p><a href='{event}'>Back to the event</a></p>"
}

const sign_in_form: Html = """
  <form method="post" action="/review/sign-in">
    <label>Name <input name="name" autocomplete="username" required></label>
    <label>Password <input name="password" type="password" required></label>
    <button>Sign in</button>
  </form>
  """
