// An event's results, as pure functions of its swims.
import ./finality { Status }
import ./outcomes { FinishTime, Outcome }
import ./scoreboard { Swim, counts_as, is_waiting }

pub const columns: List<Text> = [
  "place", "heat", "lane", "team", "time", "result", "early_exchanges", "status",
]

// Unlike the meet's export, an event's doesn't clear a team until it has a time.
pub fn outcome_of(swim: Swim) -> Outcome {
  claim result == first_that_fits(swim)

  outcome = swim.outcome()
  if outcome == :legal and swim.time is none { :pending } else { outcome }
}

// One relay's line in the results.
pub data Line { swim: Swim, outcome: Outcome, time: FinishTime?, place: Int? }

fn unplaced(swim: Swim) -> Line {
  outcome = outcome_of(swim)
  Line { swim, outcome, time: if outcome == :legal { swim.time } else { none }, place: none }
}

// Those with a time come first, fastest first. Heat and lane settle the rest.
fn Line.order(self) -> (Int, Int, Int) {
  (
    if @time is some(time) { Int(time) } else { Int.max_value() },
    @swim.relay.heat,
    @swim.relay.lane,
  )
}

pub fn lines(swims: [Swim]) -> List<Line> {
  // Every relay has one line, with its own result. Only a legal one shows its time.
  claim is_permutation(result.map(line => line.swim), swims)
  claim every line in result {
    line.outcome == first_that_fits(line.swim) and line.time == legal_time(line.swim)
  }

  claim every later in 0..result.size {
    every earlier in 0..later { may_precede(result[earlier], result[later]) }
  }

  // Once none is pending, a legal relay's place is one more than the number that were faster.
  claim every line in result {
    if line.time is some(time) and not has_pending(swims) {
      line.place is some(place) and place == 1 + count_faster(swims, time)
    } else {
      line.place is none
    }
  }

  // Only a legal relay has a place, and never behind a slower one.
  claim every line in result { line.place is none or first_that_fits(line.swim) == :legal }
  claim every ahead in result {
    every behind in result {
      if ahead.place is some(better) and behind.place is some(worse) and better < worse {
        ahead.swim.time is some(fast) and behind.swim.time is some(slow) and fast < slow
      }
    }
  }

  sorted = in_order(swims)
  if sorted.any(line => line.outcome == :pending) { return sorted }

  placed = with_places(sorted)
  prove identical(placed.map(line => line.swim), sorted.map(line => line.swim))
  placed
}

fn in_order(swims: [Swim]) -> List<Line> {
  claim is_permutation(result.map(line => line.swim), swims) and is_in_order(result)
  claim every line in result {
    line.outcome == first_that_fits(line.swim) and line.place is none
  }

  claim every time: FinishTime { lines_faster(result, time) == count_faster(swims, time) }

  swims.map(unplaced).sorted_by(line => line.order())
}

fn with_places(sorted: [Line]) -> List<Line> {
  claim result.size == sorted.size
  claim every i, line in sorted {
    identical(result[i], Line { ..line, place: result[i].place })
  }

  claim every line in result { (line.place is none) == (line.time is none) }
  claim if is_in_order(sorted) {
    every line in result {
      if line.time is some(time) and line.place is some(place) {
        place == 1 + lines_faster(sorted, time)
      }
    }
  }

  claim if is_in_order(sorted) {
    every ahead in result {
      every behind in result {
        if ahead.place is some(better) and behind.place is some(worse) and better < worse {
          ahead.time is some(fast) and behind.time is some(slow) and fast < slow
        }
      }
    }
  }

  sorted.map(line => Line { ..line, place: place_among(sorted, line.time) })
}

fn place_among(sorted: [Line], time: FinishTime?) -> Int? {
  claim (result is none) == (time is none)
  claim if is_in_order(sorted) and time is some(own) {
    result is some(place) and place == 1 + lines_faster(sorted, own)
  }

  own = try time
  faster = sorted.partition_point(line => line.time is some(other) and other < own)
  faster + 1
}

pub fn row(line: Line, status: Status) -> List<Text> {
  relay = line.swim.relay
  [
    or_blank(line.place),
    "{relay.heat}",
    "{relay.lane}",
    relay.team,
    or_blank(line.time.map(time => Int(time))),
    line.outcome.name,
    scoreboard.spaced(line.swim.early_numbers()),
    status.name,
  ]
}

pub fn or_blank(number: Int?) -> Text { "{number else return ""}" }

// ## Making it final

// What one relay still needs before its event can be final. The numbers are those of its exchanges.
pub data Needs { decisions: List<Int>, readings: List<Int>, finish: Bool }

pub fn Needs.is_empty(self) -> Bool {
  @decisions.is_empty() and @readings.is_empty() and not @finish
}

pub fn needs_of(swim: Swim) -> Needs {
  // It has each exchange that a referee has to decide, and no other.
  claim every i, found in swim.exchanges {
    result.decisions.has(i + 1) == (is_waiting(found) or is_unreviewed_early(found))
  }

  // A relay that's pending always needs something.
  claim if first_that_fits(swim) == :pending { not result.is_empty() }

  // A relay that's disqualified, or that has no time, has a result whatever else is missing.
  wants_time = outcome_of(swim) == :pending and swim.no_time is none
  Needs {
    decisions: swim.numbers_where(found => found is some(exchange) and exchange.needs_decision()),
    readings: if wants_time { swim.numbers_where(found => found is none) } else { [] },
    finish: wants_time and swim.time is none,
  }
}

pub fn is_settled(swims: [Swim]) -> Bool {
  // No relay is pending, no exchange is waiting, and each that was ruled early has a review.
  claim result
    == (not has_pending(swims) and every swim in swims {
      every found in swim.exchanges { not is_waiting(found) and not is_unreviewed_early(found) }
    })

  // No team's disqualification becomes final unless a referee has found that exchange early.
  claim if result {
    every swim in swims {
      first_that_fits(swim) != :disqualified
        or any found in swim.exchanges { found?.latest_verdict == some(:early) }
    }
  }

  swims.all(swim => needs_of(swim).is_empty())
}

// ## What the results have to say

spec fn first_that_fits(swim: Swim) -> Outcome {
  if any found in swim.exchanges { counts_as(found, :early) } { return :disqualified }
  if any found in swim.exchanges { is_waiting(found) } { return :pending }
  if swim.no_time == some(:scratched) { return :scratched }
  if swim.no_time == some(:did_not_finish) { return :did_not_finish }
  is_cleared = every found in swim.exchanges { counts_as(found, :legal) }
  if swim.time is not none and is_cleared { :legal } else { :pending }
}

spec fn has_pending(swims: [Swim]) -> Bool {
  any swim in swims { first_that_fits(swim) == :pending }
}

spec fn legal_time(swim: Swim) -> FinishTime? {
  if first_that_fits(swim) == :legal { swim.time } else { none }
}

spec fn is_faster(swim: Swim, than: FinishTime) -> Bool {
  legal_time(swim) is some(time) and time < than
}

spec fn count_faster(swims: [Swim], than: FinishTime) -> Int {
  swims.count(swim => is_faster(swim, than))
}

spec fn lines_faster(all: [Line], than: FinishTime) -> Int {
  all.count(line => is_faster(line.swim, than))
}

spec fn may_precede(first: Line, second: Line) -> Bool {
  (one, other) = (first.swim.relay, second.swim.relay)
  if first.time == second.time {
    return one.heat < other.heat or (one.heat == other.heat and one.lane <= other.lane)
  }

  first.time is some(time) and if second.time is some(later) { time < later } else { true }
}

spec fn is_in_order(sorted: [Line]) -> Bool {
  (every line in sorted { line.time == legal_time(line.swim) }) and every later in 0..sorted.size {
    every earlier in 0..later { may_precede(sorted[earlier], sorted[later]) }
  }
}

spec fn is_unreviewed_early(found: scoreboard.Recorded?) -> Bool {
  found is some(exchange) and exchange.ruling == :early and exchange.latest_verdict is none
}
