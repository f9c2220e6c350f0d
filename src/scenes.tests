// Helpers for the tests that run the real server beside an empty database.
import json
import sql
import server/db { Schema }
import server/scenarios { Reply, TestClient, anonymous, as_user }
import server/test_db
import ./database
import ./main

pub fn password_of(name: Str) -> Text { "{name} at the pool" }

pub const settings: [Str] = ["HEAD_REFEREE=hana", "HEAD_REFEREE_PASSWORD=hana at the pool"]

pub fn with_server(scene: fn()) {
  test_db.run(main.main, database.Migrations.steps, settings: settings, scene)
}

pub fn try_sign_in(name: Str, password: Str) -> Reply {
  anonymous().post("/session", json.object().put("name", name).put("password", password).finish())
}

// Each call is another tablet.
pub fn sign_in(name: Str) -> TestClient {
  as_user(name).with_login(try_sign_in(name, password_of(name)))
}

pub fn try_add_official(by: TestClient, name: Str, role: Str) -> Reply {
  body = json.object().put("name", name).put("role", role).put("password", password_of(name))
  by.post("/officials", body.finish())
}

// Adds an official, and returns their tablet.
pub fn add_official(head: TestClient, name: Str, role: Str) -> TestClient {
  expect try_add_official(head, name, role).status() == 201
  sign_in(name)
}

pub fn is_signed_in(tablet: TestClient) -> Bool {
  status = tablet.get("/session").status()
  expect status is 200 | 401
  status == 200
}

pub fn try_end_others(by: TestClient, password: Str = "hana at the pool") -> Reply {
  by.post("/session/end-others", json.object().put("password", password).finish())
}

pub fn open_meet(head: TestClient, tolerance: Int) -> Int {
  body = json.object().put("name", "Winter Open").put("tolerance", tolerance)
  head.post("/meets", body.finish()).int_at("id")
}

// A meet whose tolerance is 3, with a signed-in official in each role.
pub data Pool { head: TestClient, referee: TestClient, judge: TestClient, meet: Int }

pub fn with_pool(scene: fn(Pool)) {
  with_server(() => {
    head = sign_in("hana")
    (referee, judge) = (add_official(head, "ray", "referee"), add_official(head, "jo", "judge"))
    scene(Pool { head, referee, judge, meet: open_meet(head, 3) })
  })
}

// The same officials, at another meet that's added for them.
pub fn Pool.at_new_meet(self, tolerance: Int = 3) -> Pool {
  Pool { ..self, meet: open_meet(@head, tolerance) }
}

// The pool's referee sends it, unless `by` is given. With no `legs`, the server gives it four.
pub fn Pool.try_enter(
  self,
  event: Int = 1,
  heat: Int = 1,
  lane: Int = 1,
  team: Str = "Otters",
  legs: Int? = none,
  by: TestClient? = none,
) -> Reply {
  var body = json.object().put("event", event).put("heat", heat).put("lane", lane).put("team", team)
  if legs is some(number) { body = body.put("legs", number) }
  (by else @referee).post("/meets/{@meet}/relays", body.finish())
}

// Returns the relay's id.
pub fn Pool.enter(
  self,
  event: Int = 1,
  heat: Int = 1,
  lane: Int = 1,
  team: Str = "Otters",
  legs: Int? = none,
) -> Int {
  reply = @try_enter(event, heat, lane, team, legs)
  expect reply.status() == 201
  reply.int_at("id")
}

pub fn try_correct_entry(by: TestClient, relay: Int, fields: Str) -> Reply {
  by.patch("/relays/{relay}", fields)
}

// The first two are either side of the pool's tolerance, and the next two are well clear of it.
pub const legal_times: Str = `{"touch":2500,"departure":2497}`
pub const early_times: Str = `{"touch":2500,"departure":2496}`
pub const clean: Str = `{"touch":2500,"departure":2510}`
pub const jumped: Str = `{"touch":2540,"departure":2500}`
pub const no_touch: Str = `{"departure":2496}`

pub fn Pool.record(self, relay: Int, number: Int, readings: Str) -> Reply {
  @judge.put("/relays/{relay}/exchanges/{number}", readings)
}

pub fn timed(time: Int) -> Text { json.object().put("time", time).finish() }

pub const scratched: Str = `{"no_time":"scratched"}`
pub const did_not_finish: Str = `{"no_time":"did_not_finish"}`

pub fn Pool.finish(self, relay: Int, finish: Str) -> Reply {
  @judge.put("/relays/{relay}/finish", finish)
}

// A writer that has each of that object's fields just as it was written, and can take more.
fn fields_of(object: Str) -> json.Writer {
  var writer = json.object()
  {
    for field in json.parse(object).root().entries() {
      writer = writer.raw(field.name, field.value.json())
    }
  } catch e {
    panic("that isn't a JSON object: {e}")
  }

  writer
}

pub fn try_correct_finish(
  by: TestClient,
  relay: Int,
  finish: Str,
  reason: Str = "Backup watch",
  corrections_seen: Int = 0,
) -> Reply {
  var body = fields_of(finish).put("reason", reason)
  if corrections_seen != 0 { body = body.put("corrections_seen", corrections_seen) }
  by.post("/relays/{relay}/finish/corrections", body.finish())
}

pub fn is_conflict(reply: Reply, code: Str) -> Bool {
  reply.status() == 409 and reply.text_at("code") == code
}

// A page has no code, so this goes by the words that it shows.
pub fn is_conflict_saying(reply: Reply, words: Str) -> Bool {
  reply.status() == 409 and reply.contains(words)
}

pub fn try_doubt(by: TestClient, exchange: Int, reason: Str = "Splash on the pad") -> Reply {
  by.post("/exchanges/{exchange}/doubt", json.object().put("reason", reason).finish())
}

pub fn try_review(
  by: TestClient,
  exchange: Int,
  verdict: Str,
  reason: Str = "Seen on video",
  reviews_seen: Int = 0,
  doubt_seen: Bool = false,
  pad_report_seen: Bool = false,
) -> Reply {
  var body =
    json.object().put("verdict", verdict).put("reason", reason).put("reviews_seen", reviews_seen)
  if doubt_seen { body = body.put("doubt_seen", true) }
  if pad_report_seen { body = body.put("pad_report_seen", true) }
  by.post("/exchanges/{exchange}/reviews", body.finish())
}

pub data Swum { relay: Int, exchange: Int }

// Enters a relay of two legs, and records its exchange and its time.
pub fn Pool.swim(
  self,
  event: Int,
  heat: Int,
  lane: Int,
  team: Str,
  time: Int,
  readings: Str = clean,
) -> Swum {
  relay = @enter(event, heat, lane, team, legs: 2)
  expect @finish(relay, timed(time)).status() == 200
  Swum { relay, exchange: @record(relay, 1, readings).int_at("id") }
}

pub fn try_final(by: TestClient, meet: Int, event: Int) -> Reply {
  by.post("/meets/{meet}/events/{event}/final", "")
}

pub fn try_reopen(by: TestClient, meet: Int, event: Int, reason: Str = "Protest upheld") -> Reply {
  by.post("/meets/{meet}/events/{event}/reopen", json.object().put("reason", reason).finish())
}

// The lines of an export, after its heading.
fn rows_of(export: Reply, heading: Str) -> List<Text> {
  lines = export.body.lines().map(line => "{line}")
  expect lines[0] == heading
  copy lines[1..]
}

pub fn Pool.meet_rows(self) -> List<Text> {
  export = @referee.get("/meets/{@meet}/results.csv")
  rows_of(export, "event,heat,lane,team,result,early_exchanges")
}

pub fn Pool.event_rows(self, event: Int) -> List<Text> {
  export = @referee.get("/meets/{@meet}/events/{event}/results.csv")
  rows_of(export, "place,heat,lane,team,time,result,early_exchanges,status")
}

// Sends the form that `page` has for that exchange, with its hidden fields, as a browser would.
pub fn try_form(by: TestClient, page: Str, exchange: Int, verdict: Str) -> Reply {
  try_form_at(by, page, "/review/exchanges/{exchange}", verdict)
}

pub fn try_form_at(by: TestClient, page: Str, path: Str, verdict: Str) -> Reply {
  by.post(path, "verdict={verdict}&reason=Seen+on+video{hidden_fields(page, path)}", :form)
}

// Each has an & before it.
pub fn hidden_fields(page: Str, path: Str) -> Text {
  form = (page.cut_text("action=\"{path}\"").1 else panic("no such form")).cut_text("</form>").0
  var fields = ""
  for field in form.split_text("<input type='hidden' ").list()[1..] {
    ["name=", name, " value=", value, ..] = field.split('\'').list() else panic("an odd field")
    fields.add("&{name}={value}")
  }

  fields
}

// Sends a statement that no route would, and returns why the database refused it, if it did.
fn refusal_of(statement: sql.Statement) -> Text? {
  with db.Pool = db.new_pool(), db.Db = test_db.of_scene() {
    db.transaction(tx => tx.must_change(statement)) catch e { return "{e.detail()}" }
  }

  none
}

pub fn is_saved(statement: sql.Statement) -> Bool { refusal_of(statement) is none }

// The rule or constraint is named, so that neither another one nor a typing mistake passes for it.
pub fn breaks(rule: Str, statement: sql.Statement) -> Bool {
  refusal_of(statement) is some(why) and why.contains(rule)
}
