// An event's results, as pure functions of its swims.
import ./finality { Status }
import ./rulings { FinishTime, Outcome }
import ./scoreboard { Swim }

pub const columns: List<Text> = [
  "place", "heat", "lane", "team", "time", "result", "early_exchanges", "status",
]

// Unlike the meet's export, an event's doesn't clear a team until it has a time.
pub fn outcome_of(swim: Swim) -> Outcome {
  outcome = swim.outcome()
  if outcome == :legal and swim.time is none { :pending } else { outcome }
}

// One relay's line in the results.
pub data Line { swim: Swim, outcome: Outcome, time: FinishTime?, place: Int? }

fn unplaced(swim: Swim) -> Line {
  outcome = outcome_of(swim)
  Line { swim, outcome, time: if outcome == :legal { swim.time } else { none }, place: none }
}

// Those with a time come first, fastest first. Heat and lane settle the rest.
fn Line.order(self) -> (Int, Int, Int) {
  (@time else Int.max_value(), @swim.relay.heat, @swim.relay.lane)
}

pub fn lines(swims: [Swim]) -> List<Line> {
  var sorted = swims.map(unplaced).sorted_by(line => line.order())
  if sorted.any(line => line.outcome == :pending) { return sorted }

  for i in 0..sorted.size {
    if sorted[i].time is none { break }
    is_tied = i > 0 and sorted[i - 1].time == sorted[i].time
    sorted[i].place = if is_tied { sorted[i - 1].place } else { i + 1 }
  }

  sorted
}

pub fn row(line: Line, status: Status) -> List<Text> {
  relay = line.swim.relay
  [
    or_blank(line.place),
    "{relay.heat}",
    "{relay.lane}",
    relay.team,
    or_blank(line.time),
    line.outcome.name,
    scoreboard.spaced(line.swim.early_numbers()),
    status.name,
  ]
}

pub fn or_blank(number: Int?) -> Text { "{number else return ""}" }

// ## Making it final

// What one relay still needs before its event can be final. The numbers are those of its exchanges.
pub data Needs { decisions: List<Int>, readings: List<Int>, finish: Bool }

pub fn Needs.is_empty(self) -> Bool {
  @decisions.is_empty() and @readings.is_empty() and not @finish
}

pub fn needs_of(swim: Swim) -> Needs {
  // A relay that's disqualified, or that has no time, has a result whatever else is missing.
  wants_time = outcome_of(swim) == :pending and swim.no_time is none
  Needs {
    decisions: swim.numbers_where(found => found is some(exchange) and exchange.needs_decision()),
    readings: if wants_time { swim.numbers_where(found => found is none) } else { [] },
    finish: wants_time and swim.time is none,
  }
}

pub fn is_settled(swims: [Swim]) -> Bool { swims.all(swim => needs_of(swim).is_empty()) }
