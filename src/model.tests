// Compares the server with a plain model after each action. The model is written from SPEC.md and
// NOTES.md, and calls none of the server's code. The report, the export and the waiting list each
// have a statement of their own, and this is what keeps the three in step.
import json
import keys { FakeKeys }
import server/scenarios { TestClient }
import ./scenes { Pool, open_meet, try_doubt, try_form, try_review, with_pool }

with scenarios, Keys, KeyChecks = FakeKeys.with_keys([("DATABASE_URL", "".bytes)])

// ## The model

// The relays are entered in this order. Their ids, their meets and their lanes are all different
// from their places in the export, so that a mix-up shows.
table Team | meet: Int | lane: Int | legs: Int {
  otters   | 1         | 5         | 4
  eels     | 2         | 5         | 2
  rays     | 1         | 3         | 3
}

fn tolerance_of(meet: Int) -> Int {
  if meet == 1 { 3 } else { 1 }
}

type Person = jo | ray | hana
type Finding = legal | early
type Number = Int where 1 <= it <= 3
type Margin = Int where -1 <= it <= 6
type Times = left_early_by(Margin) | failed_pad(Margin) | no_touch | no_departure

// The others are of the recorded exchange at that position, counting around. A `review` says that
// any doubt was seen, and an `unaware_review` doesn't. To `decide` is to send the exchange's form
// from the page on which the referee last had a `look` at it.
type Action =
  | record(Team, Number, Times, Person)
  | doubt(u8, Person)
  | review(u8, Finding, Person)
  | stale_review(u8, Finding)
  | unaware_review(u8, Finding)
  | look(u8)
  | decide(u8, Finding)

data ModelReview { verdict: Text, referee: Text, reason: Text }
data OpenPage { html: Text, was_doubted: Bool }

data ModelExchange {
  id: Int,
  team: Team,
  number: Int,
  times: Times,
  recorded_by: Person,
  doubted_by: Person? = none,
  reviews: List<ModelReview> = [],
  open_page: OpenPage? = none,
}

fn ModelExchange.ruling(self) -> Text {
  :left_early_by(margin) = @times else return "referred"
  if margin > tolerance_of(@team.meet) { "early" } else { "legal" }
}

fn ModelExchange.standing(self) -> Text {
  if @reviews.last() is some(review) { return review.verdict }
  if @doubted_by is not none or @ruling() == "referred" { "waiting" } else { @ruling() }
}

fn ModelExchange.has_open_doubt(self) -> Bool { @doubted_by is not none and @reviews.is_empty() }

fn result_line(model: [ModelExchange], team: Team) -> Text {
  own = model.filter(exchange => exchange.team == team).sorted_by(exchange => exchange.number)
  early =
    own.filter(exchange => exchange.standing() == "early").map(exchange => "{exchange.number}")
  is_cleared = own.count(exchange => exchange.standing() == "legal") == team.legs - 1
  outcome = if not early.is_empty() {
    "disqualified"
  } else if is_cleared {
    "legal"
  } else {
    "pending"
  }

  "1,1,{team.lane},{team.name},{outcome},{early.join(" ")}"
}

// ## Acting on both

fn tablet_of(pool: Pool, person: Person) -> TestClient {
  match person {
    :jo => pool.judge
    :ray => pool.referee
    :hana => pool.head
  }
}

fn Times.body(self) -> Text {
  touched = json.object().put("touch", 2500)
  match self {
    :left_early_by(margin) => touched.put("departure", 2500 - margin).finish()
    :failed_pad(margin) => touched.put("departure", 2500 - margin).put("pad_failed", true).finish()
    :no_touch => `{"departure":2400}`
    :no_departure => touched.finish()
  }
}

fn act(pool: Pool, edit model: List<ModelExchange>, action: Action) {
  if model.is_empty() and action is not :record(_, _, _, _) { return }
  match action {
    :record(team, number, times, by) => {
      reply = tablet_of(pool, by).put("/relays/{Int(team) + 1}/exchanges/{number}", times.body())
      if number >= team.legs {
        expect reply.status() == 404
      } else if model.first_where(old_one => old_one.team == team and old_one.number == number)
          is some(first) {
        expect reply.status() == if first.times == times { 200 } else { 409 }
      } else {
        model.push(ModelExchange { id: reply.int_at("id"), team, number, times, recorded_by: by })
      }
    }
    :doubt(at, by) => {
      edit exchange = model[at % model.size]
      is_open = exchange.doubted_by is none and exchange.reviews.is_empty()
      expect try_doubt(tablet_of(pool, by), exchange.id).status() == if is_open { 200 } else { 409 }
      if is_open { exchange.doubted_by = by }
    }
    :review(at, finding, by) => {
      edit exchange = model[at % model.size]
      seen = exchange.reviews.size
      reason = "Look {seen + 1} at {exchange.id}"
      reply = try_review(tablet_of(pool, by), exchange.id, finding.name, reason, seen, true)
      expect reply.status() == if by == :jo { 403 } else { 201 }
      if by != :jo {
        exchange.reviews.push(ModelReview { verdict: finding.name, referee: by.name, reason })
      }
    }
    :stale_review(at, finding) => {
      exchange = model[at % model.size]
      wrong = if exchange.reviews.is_empty() { 1 } else { exchange.reviews.size - 1 }
      reply = try_review(pool.referee, exchange.id, finding.name, reviews_seen: wrong)
      expect reply.status() == 409 and reply.text_at("code") == "already_reviewed"
    }
    :unaware_review(at, finding) => {
      edit exchange = model[at % model.size]
      reply = try_review(pool.head, exchange.id, finding.name, "Unaware", exchange.reviews.size)
      if exchange.has_open_doubt() {
        expect reply.status() == 409 and reply.text_at("code") == "doubt_not_seen"
      } else {
        expect reply.status() == 201
        exchange.reviews.push(ModelReview {
          verdict: finding.name,
          referee: "hana",
          reason: "Unaware",
        })
      }
    }
    :look(at) => {
      edit exchange = model[at % model.size]
      if exchange.standing() != "waiting" { return }
      html = pool.referee.get("/review").body
      exchange.open_page = OpenPage { html, was_doubted: exchange.doubted_by is not none }
    }
    :decide(at, finding) => {
      edit exchange = model[at % model.size]
      page = exchange.open_page else return
      has_missed_doubt = exchange.has_open_doubt() and not page.was_doubted
      is_current = exchange.reviews.is_empty() and not has_missed_doubt
      reply = try_form(pool.referee, page.html, exchange.id, finding.name)
      expect reply.status() == if is_current { 303 } else { 409 }
      expect reply.contains("a doubt has come in since") == has_missed_doubt
      if is_current {
        exchange.reviews.push(ModelReview {
          verdict: finding.name,
          referee: "ray",
          reason: "Seen on video",
        })
      }
    }
  }
}

// ## Comparing them

fn compare_report(pool: Pool, exchange: ModelExchange) {
  report = pool.judge.get("/exchanges/{exchange.id}")
  expect report.text_at("ruling") == exchange.ruling()
  expect report.text_at("standing") == exchange.standing()
  expect report.text_at("recorded_by") == exchange.recorded_by.name
  expect report.contains("doubted_by") == (exchange.doubted_by is not none)
  if exchange.doubted_by is some(person) { expect report.text_at("doubted_by") == person.name }
  reviews = List.filled_by(report.int_at("reviews.size"), i => ModelReview {
    verdict: report.text_at("reviews.{i}.verdict"),
    referee: report.text_at("reviews.{i}.referee"),
    reason: report.text_at("reviews.{i}.reason"),
  })

  expect reviews == exchange.reviews
}

fn compare_waiting(pool: Pool, waiting: [ModelExchange]) {
  (listed, shown) = (pool.referee.get("/waiting"), pool.referee.get("/review").body)
  expect listed.int_at("items.size") == waiting.size and shown.count("<article>") == waiting.size
  for i, exchange in waiting {
    expect listed.int_at("items.{i}.exchange.id") == exchange.id
    expect listed.text_at("items.{i}.team") == exchange.team.name
    expect listed.int_at("items.{i}.tolerance") == tolerance_of(exchange.team.meet)
    expect shown.contains("/review/exchanges/{exchange.id}\"")
  }
}

fn compare_results(pool: Pool, model: [ModelExchange], meet: Int) {
  teams = Team.all.filter(team => team.meet == meet).sorted_by(team => team.lane)
  lines = pool.referee.get("/meets/{meet}/results.csv").body.lines().map(line => "{line}")
  expect lines[1..] == teams.map(team => result_line(model, team))
}

fn play(actions: [Action]) {
  with_pool(pool => {
    expect pool.meet == 1 and open_meet(pool.head, tolerance_of(2)) == 2
    for team in Team.all {
      entry = json.object()
        .put("event", 1)
        .put("heat", 1)
        .put("lane", team.lane)
        .put("team", team.name)
        .put("legs", team.legs)
      expect pool.referee.post("/meets/{team.meet}/relays", entry.finish()).status() == 201
    }

    var model = List<ModelExchange>()
    for action in actions {
      act(pool, edit model, action)
      for exchange in model { compare_report(pool, exchange) }
      compare_waiting(pool, model.filter(exchange => exchange.standing() == "waiting"))
      for meet in [1, 2] { compare_results(pool, model, meet) }
    }
  })
}

type Actions = List<Action> where it.size <= 30

test "the reports, the waiting list and the results agree with a plain model" (actions: Actions) {
  set_time_limit(5m)
  play(actions)
}

// Generated actions seldom settle a whole relay, so here the others are legal, and one decides it.
test "they agree through each history of the exchange that decides a relay" {
  times = each(Times.left_early_by(3), Times.left_early_by(4), Times.failed_pad(6))
  (first, second) = each((Finding.legal, Finding.early), (Finding.early, Finding.legal))
  var actions: List<Action> = [
    :record(:otters, 3, :left_early_by(0), :jo),
    :record(:eels, 1, :left_early_by(3), :ray),
    :record(:otters, 1, :left_early_by(3), :jo),
    :record(:otters, 2, times, :jo),
  ]
  if each(false, true) { actions.push(:doubt(3, :jo)) }
  play(
    actions + [
      :review(3, first, :ray),
      :review(3, second, :hana),
      :doubt(3, :jo),
      :review(0, :early, :ray),
      :review(3, second, :ray),
    ]
  )
}

// Another exchange on the page has a doubt all along, and seeing that one doesn't count.
test "they agree wherever a report comes between a referee's looks and decisions" {
  times = each(Times.no_touch, Times.left_early_by(4))
  decision: Action = each(:decide(1, :legal), :unaware_review(1, :legal))
  var steps: List<Action> = [:look(1), decision, :stale_review(1, :early), :look(1), decision]
  steps.insert(each(0..=steps.size), :doubt(1, :jo))
  play([:record(:rays, 1, :no_touch, :jo), :doubt(0, :jo), :record(:eels, 1, times, :jo)] + steps)
}
