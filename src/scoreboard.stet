// What the scoreboard is told of a meet, as pure functions of its rows.
import sql { Row }
import ./meets { Relay }
import ./rulings { Ruling, Standing, Verdict }

pub const columns: List<Text> = ["event", "heat", "lane", "team", "result", "early_exchanges"]

// An exchange, with what its standing depends on.
pub data Recorded is Row {
  relay_id: Int,
  number: Int,
  ruling: Ruling,
  is_doubted: Bool,
  latest_verdict: Verdict?,
}

pub fn rows(relays: [Relay], recorded: [Recorded]) -> List<List<Text>> {
  // Every relay has a row, so one that isn't final shows as pending and doesn't just go missing.
  claim result.size == relays.size

  // Its result and its early exchanges follow from its own exchanges, in whatever order they come.
  claim if has_no_repeats(recorded) {
    every i, relay in relays { is_row_of(result[i], relay, recorded) }
  }

  standings = index(recorded)
  indexed: ProofOnly<List<Recorded>> = proof_only(recorded)
  relays.map(relay => row(relay, standings, indexed))
}

// Keyed by the relay's id and the exchange's number.
type Standings = Map<(Int, Int), Standing>

fn index(recorded: [Recorded]) -> Standings {
  claim if has_no_repeats(recorded) { is_index_of(result, recorded) }

  var standings = Standings()
  for i, exchange in recorded {
    invariant if has_no_repeats(recorded) { is_index_of(standings, recorded[..i]) }

    standings[(exchange.relay_id, exchange.number)] =
      rulings.standing(exchange.ruling, exchange.is_doubted, exchange.latest_verdict)
  }

  standings
}

// `recorded` is what `by_exchange` was made from.
fn row(relay: Relay, by_exchange: Standings, recorded: ProofOnly<List<Recorded>>) -> List<Text> {
  claim if is_index_of(by_exchange, recorded) { is_row_of(result, relay, recorded) }

  relay_id = relay.id.value
  var standings = List<Standing?>(), early = List<Int>()
  for number in 1..relay.legs {
    invariant (early.size > 0) == standings.has(some(:early))
    invariant if is_index_of(by_exchange, recorded) {
      early == early_before(number, recorded, relay_id)
    }

    invariant if is_index_of(by_exchange, recorded) {
      standings.all(s => s == some(:legal))
        == every n in 1..number { has_exchange(recorded, relay_id, n, :legal) }
    }

    standing = by_exchange.get((relay_id, number))
    standings.push(standing)
    if standing == some(:early) { early.push(number) }
  }

  outcome = rulings.outcome(standings)
  ["{relay.event}", "{relay.heat}", "{relay.lane}", relay.team, outcome.name, spaced(early)]
}

fn spaced(numbers: [Int]) -> Text { numbers.map(number => "{number}").join(" ") }

// The claims share this function with the code, so it has examples of its own.
expect spaced([]) == "" and spaced([2]) == "2" and spaced([1, 3, 19]) == "1 3 19"

// ## What a row has to say

// The table has a unique index for this.
spec fn has_no_repeats(recorded: [Recorded]) -> Bool {
  every i, first in recorded {
    every j, second in recorded {
      i == j or first.relay_id != second.relay_id or first.number != second.number
    }
  }
}

// A referee has found so, or else the readings say so and nobody has doubted them.
spec fn is_settled_as(exchange: Recorded, found: Verdict) -> Bool {
  match exchange.latest_verdict {
    some(verdict) => verdict == found
    none => not exchange.is_doubted
      and exchange.ruling == if found == :early { Ruling.early } else { Ruling.legal }
  }
}

spec fn has_exchange(recorded: [Recorded], relay_id: Int, number: Int, found: Verdict) -> Bool {
  any exchange in recorded {
    exchange.relay_id == relay_id and exchange.number == number and is_settled_as(exchange, found)
  }
}

spec fn is_index_of(standings: Standings, recorded: [Recorded]) -> Bool {
  every relay_id: Int, number: Int {
    (standings.get((relay_id, number)) == some(:early))
        == has_exchange(recorded, relay_id, number, :early)
      and (standings.get((relay_id, number)) == some(:legal))
        == has_exchange(recorded, relay_id, number, :legal)
  }
}

// The numbers of the early exchanges before that leg, in order.
spec fn early_before(leg: Int, recorded: [Recorded], relay_id: Int) -> [Int] {
  range_list(1, leg).filter(number => has_exchange(recorded, relay_id, number, :early))
}

spec fn is_row_of(cells: [Text], relay: Relay, recorded: [Recorded]) -> Bool {
  early = early_before(relay.legs, recorded, relay.id.value)
  is_cleared = every n in 1..relay.legs { has_exchange(recorded, relay.id.value, n, :legal) }
  outcome = if early.size > 0 { "disqualified" } else if is_cleared { "legal" } else { "pending" }
  cells.size == 6
    and cells[0] == "{relay.event}"
    and cells[1] == "{relay.heat}"
    and cells[2] == "{relay.lane}"
    and cells[3] == relay.team
    and cells[4] == outcome
    and cells[5] == spaced(early)
}
