// What the scoreboard is told of a meet, as pure functions of its rows.
import sql { Row }
import ./outcomes { FinishTime, NoTime, Outcome }
import ./relays { Relay }
import ./rulings { Ruling, Standing, Verdict }

pub const columns: List<Text> = ["event", "heat", "lane", "team", "result", "early_exchanges"]

// An exchange, with what its standing depends on.
pub data Recorded is Row {
  relay_id: Int,
  number: Int,
  ruling: Ruling,
  is_doubted: Bool,
  latest_verdict: Verdict?,
  has_open_pad_report: Bool,
}

fn Recorded.standing(self) -> Standing {
  rulings.standing(@ruling, @is_doubted, @latest_verdict, @has_open_pad_report)
}

// Whether it's waiting, or was ruled early and no referee has reviewed that.
pub fn Recorded.needs_decision(self) -> Bool {
  @standing() == :waiting or (@standing() == :early and @latest_verdict is none)
}

// A relay, with the finish that counts now. Without a finish, it has neither field.
pub data RelayWithFinish is Row { relay: Relay, time: FinishTime?, no_time: NoTime? }

// All that a relay's result depends on. Exchange n is at n - 1, and is none until it's recorded.
pub data Swim { relay: Relay, time: FinishTime?, no_time: NoTime?, exchanges: List<Recorded?> }

pub fn swims(listing: [RelayWithFinish], recorded: [Recorded]) -> List<Swim> {
  // Each relay gets its own finish and its own exchanges, in whatever order they come.
  claim result.size == listing.size
  claim every i, listed in listing { is_swim_of(result[i], listed, recorded) }

  by_key = index(recorded)
  listing.map(listed => Swim {
    relay: listed.relay,
    time: listed.time,
    no_time: listed.no_time,
    exchanges: List.filled_by(
      listed.relay.legs - 1,
      i => by_key.get((listed.relay.id.value, i + 1)),
    ),
  })
}

// Keyed by the relay's id and the exchange's number.
type Index = Map<(Int, Int), Recorded>

fn index(recorded: [Recorded]) -> Index {
  claim is_index_of(result, recorded)

  var by_key = Index()
  for i, exchange in recorded {
    invariant is_index_of(by_key, recorded[..i])

    by_key[(exchange.relay_id, exchange.number)] = exchange
  }

  by_key
}

// What the meet's export says, which needs no time to clear a team.
pub fn Swim.outcome(self) -> Outcome {
  claim result == outcome_by_exchanges(self)

  outcomes.outcome(@exchanges.map(exchange => exchange?.standing()), @no_time)
}

// The numbers of the exchanges that pass the test, in order.
pub fn Swim.numbers_where(self, test: pure fn(Recorded?) -> Bool) -> List<Int> {
  List.filled_by(@exchanges.size, i => i + 1).filter(number => test(@exchanges[number - 1]))
}

pub fn Swim.early_numbers(self) -> List<Int> {
  claim result == early_in(self)

  @numbers_where(exchange => exchange?.standing() == some(:early))
}

pub fn rows(listing: [RelayWithFinish], recorded: [Recorded]) -> List<List<Text>> {
  // Every relay has a row, so one that isn't final shows as pending and doesn't just go missing.
  claim result.size == listing.size

  // Its result and its early exchanges follow from its own finish and exchanges, in whatever order
  // they come.
  claim if has_no_repeats(recorded) {
    every i, listed in listing { is_row_of(result[i], listed, recorded) }
  }

  all = swims(listing, recorded)
  cells = all.map(row)
  prove every i, listed in listing {
    if has_no_repeats(recorded) { is_row_of(cells[i], listed, recorded) }
  } by {
    reads_as_recorded(all[i], listed, recorded)
  }

  cells
}

fn row(swim: Swim) -> List<Text> {
  (relay, early) = (swim.relay, spaced(swim.early_numbers()))
  ["{relay.event}", "{relay.heat}", "{relay.lane}", relay.team, swim.outcome().name, early]
}

pub fn spaced(numbers: [Int]) -> Text { numbers.map(number => "{number}").join(" ") }

// The claims share this function with the code, so it has examples of its own.
expect spaced([]) == "" and spaced([2]) == "2" and spaced([1, 3, 19]) == "1 3 19"

// ## What a row has to say

// The table has a unique index for this.
spec fn has_no_repeats(recorded: [Recorded]) -> Bool {
  every i, first in recorded {
    every j, second in recorded {
      i == j or first.relay_id != second.relay_id or first.number != second.number
    }
  }
}

// A referee has found so, or else the readings say so and nobody has doubted them. In either case,
// no late pad report has come since.
pub spec fn is_settled_as(exchange: Recorded, found: Verdict) -> Bool {
  if exchange.has_open_pad_report { return false }
  match exchange.latest_verdict {
    some(verdict) => verdict == found
    none => not exchange.is_doubted
      and exchange.ruling == if found == :early { Ruling.early } else { Ruling.legal }
  }
}

spec fn has_exchange(recorded: [Recorded], relay_id: Int, number: Int, found: Verdict) -> Bool {
  any exchange in recorded {
    exchange.relay_id == relay_id and exchange.number == number and is_settled_as(exchange, found)
  }
}

spec fn has_waiting(recorded: [Recorded], relay: Relay) -> Bool {
  any exchange in recorded {
    exchange.relay_id == relay.id.value
      and 1 <= exchange.number < relay.legs
      and not is_settled_as(exchange, :legal)
      and not is_settled_as(exchange, :early)
  }
}

// Whether `found` is that exchange, or is none because it isn't recorded.
spec fn is_found(found: Recorded?, relay_id: Int, number: Int, recorded: [Recorded]) -> Bool {
  match found {
    some(exchange) =>
      recorded.has(exchange) and exchange.relay_id == relay_id and exchange.number == number
    none => every exchange in recorded {
      exchange.relay_id != relay_id or exchange.number != number
    }
  }
}

spec fn is_index_of(by_key: Index, recorded: [Recorded]) -> Bool {
  every relay_id: Int, number: Int {
    is_found(by_key.get((relay_id, number)), relay_id, number, recorded)
  }
}

spec fn is_swim_of(swim: Swim, listed: RelayWithFinish, recorded: [Recorded]) -> Bool {
  swim.relay == listed.relay
    and swim.time == listed.time
    and swim.no_time == listed.no_time
    and swim.exchanges.size == listed.relay.legs - 1
    and every i, found in swim.exchanges { is_found(found, listed.relay.id.value, i + 1, recorded) }
}

// The numbers of the early exchanges before that leg, in order.
spec fn early_before(leg: Int, recorded: [Recorded], relay_id: Int) -> [Int] {
  range_list(1, leg).filter(number => has_exchange(recorded, relay_id, number, :early))
}

spec fn result_in(listed: RelayWithFinish, recorded: [Recorded]) -> Str {
  relay = listed.relay
  if early_before(relay.legs, recorded, relay.id.value).size > 0 { return "disqualified" }
  if has_waiting(recorded, relay) { return "pending" }
  if listed.no_time == some(:scratched) { return "scratched" }
  if listed.no_time == some(:did_not_finish) { return "did_not_finish" }
  is_cleared = every n in 1..relay.legs { has_exchange(recorded, relay.id.value, n, :legal) }
  if is_cleared { "legal" } else { "pending" }
}

spec fn is_row_of(cells: [Text], listed: RelayWithFinish, recorded: [Recorded]) -> Bool {
  relay = listed.relay
  early = early_before(relay.legs, recorded, relay.id.value)
  cells.size == 6
    and cells[0] == "{relay.event}"
    and cells[1] == "{relay.heat}"
    and cells[2] == "{relay.lane}"
    and cells[3] == relay.team
    and cells[4] == result_in(listed, recorded)
    and cells[5] == spaced(early)
}

// ## The same, in terms of a Swim

pub spec fn counts_as(found: Recorded?, verdict: Verdict) -> Bool {
  found is some(exchange) and is_settled_as(exchange, verdict)
}

pub spec fn is_waiting(found: Recorded?) -> Bool {
  found is not none and not counts_as(found, :legal) and not counts_as(found, :early)
}

pub spec fn early_in(swim: Swim) -> [Int] {
  range_list(1, swim.exchanges.size + 1).filter(n => counts_as(swim.exchanges[n - 1], :early))
}

spec fn outcome_by_exchanges(swim: Swim) -> Outcome {
  if any found in swim.exchanges { counts_as(found, :early) } { return :disqualified }
  if any found in swim.exchanges { is_waiting(found) } { return :pending }
  if swim.no_time == some(:scratched) { return :scratched }
  if swim.no_time == some(:did_not_finish) { return :did_not_finish }
  if every found in swim.exchanges { counts_as(found, :legal) } { :legal } else { :pending }
}

proof fn reads_as_recorded(swim: Swim, listed: RelayWithFinish, recorded: [Recorded]) {
  require is_swim_of(swim, listed, recorded)
  claim if has_no_repeats(recorded) {
    early_in(swim) == early_before(listed.relay.legs, recorded, listed.relay.id.value)
  }

  claim if has_no_repeats(recorded) {
    outcome_by_exchanges(swim).name == result_in(listed, recorded)
  }

  if not has_no_repeats(recorded) { return }
  (id, legs) = (listed.relay.id.value, listed.relay.legs)
  prove every n in 1..legs {
    counts_as(swim.exchanges[n - 1], :early) == has_exchange(recorded, id, n, :early)
      and counts_as(swim.exchanges[n - 1], :legal) == has_exchange(recorded, id, n, :legal)
  }

  prove (any found in swim.exchanges { counts_as(found, :early) }) == (early_in(swim).size > 0)
  prove every exchange in recorded {
    if exchange.relay_id == id and 1 <= exchange.number < legs {
      swim.exchanges[exchange.number - 1] == some(exchange)
    }
  }

  prove (any found in swim.exchanges { is_waiting(found) }) == has_waiting(recorded, listed.relay)
}
