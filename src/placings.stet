// An event's results, as pure functions of its swims.
import ./rulings { FinishTime, Outcome }
import ./scoreboard { Swim }

pub const columns: List<Text> = [
  "place", "heat", "lane", "team", "time", "result", "early_exchanges", "status",
]

// Unlike the meet's export, an event's doesn't clear a team until it has a time.
pub fn outcome_of(swim: Swim) -> Outcome {
  outcome = swim.outcome()
  if outcome == :legal and swim.time is none { :pending } else { outcome }
}

// One relay's line in the results.
pub data Line { swim: Swim, outcome: Outcome, time: FinishTime?, place: Int? }

fn unplaced(swim: Swim) -> Line {
  outcome = outcome_of(swim)
  Line { swim, outcome, time: if outcome == :legal { swim.time } else { none }, place: none }
}

// Those with a time come first, fastest first. Heat and lane settle the rest.
fn Line.order(self) -> (Int, Int, Int) {
  (@time else Int.max_value(), @swim.relay.heat, @swim.relay.lane)
}

pub fn lines(swims: [Swim]) -> List<Line> {
  var sorted = swims.map(unplaced).sorted_by(line => line.order())
  if sorted.any(line => line.outcome == :pending) { return sorted }

  for i in 0..sorted.size {
    if sorted[i].time is none { break }
    is_tied = i > 0 and sorted[i - 1].time == sorted[i].time
    sorted[i].place = if is_tied { sorted[i - 1].place } else { i + 1 }
  }

  sorted
}

pub fn row(line: Line, status: Str) -> List<Text> {
  relay = line.swim.relay
  [
    or_blank(line.place),
    "{relay.heat}",
    "{relay.lane}",
    relay.team,
    or_blank(line.time),
    line.outcome.name,
    scoreboard.spaced(line.swim.early_numbers()),
    status,
  ]
}

pub fn or_blank(number: Int?) -> Text { "{number else return ""}" }
