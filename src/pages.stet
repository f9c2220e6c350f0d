// What the referees' pages share: their addresses, and the frame around each of them.
import markup
import server/http { Response }
import server/page
import ./events { Event }

pub fn has_path(path: Str) -> Bool { path == "/review" or path.starts_with("/review/") }

pub const review_address: Href = "/review"

pub fn event_address(event: Event) -> Href { event_address_of(event.meet_id.value, event.number) }

// The address of the event's page that this path is below, as its forms are.
pub fn event_address_above(path: Str) -> Href? {
  ["", "review", "meets", meet, "events", event, _, ..] = path.split('/').list() else return none
  event_address_of(try meet.to_u64(), try event.to_u64())
}

// The numbers are wide, since a path's may be too large to be any event's.
fn event_address_of(meet: i128, event: i128) -> Href { "/review/meets/{meet}/events/{event}" }

pub const back_link: Html = "<p><a href='/review'>Back to the exchanges</a></p>"

const style: Html = embed "page_style.html"

pub fn respond(status: u16, title: Str, content: Html) -> Response {
  page.html(status, """
    <!doctype html><html lang="en"><meta charset="utf-8">
    <meta name="viewport" content="width=device-width, initial-scale=1">
    <title>{title}</title>{style}<h1>{title}</h1>{content}</html>
    """)
}
