// How a relay's swim ended, and the outcome that its finish and its exchanges give it.
import json { Json }
import sql { Row }
import ./hundredths { Hundredths }
import ./rulings { Standing }

// Hundredths since the start.
pub type FinishTime = Hundredths where it >= 1, "can't be 0"

pub type NoTime = scratched | did_not_finish
pub NoTime is Json
pub NoTime is Row

// How a relay's swim ended.
pub data Finish is Json, Row { time: FinishTime? = none, no_time: NoTime? = none }
  where (time is none) != (no_time is none), "must have exactly one of time and no_time"

// What the scoreboard is told of a relay.
pub type Outcome = legal | disqualified | pending | scratched | did_not_finish

// `standings` has an item for each of the relay's exchanges, which is none until that's recorded.
pub fn outcome(standings: [Standing?], no_time: NoTime? = none) -> Outcome {
  // One early exchange disqualifies a team, and nothing else does.
  claim (result == :disqualified)
    == (not every i in 0..standings.size { standings[i] != some(:early) })

  // A team is cleared exactly when all of its exchanges are recorded and legal, unless its finish
  // says that it has no time.
  claim (result == :legal)
    == (no_time is none and every i in 0..standings.size { standings[i] == some(:legal) })

  if standings.has(some(:early)) { return :disqualified }
  if standings.has(some(:waiting)) { return :pending }
  match no_time {
    some(:scratched) => :scratched
    some(:did_not_finish) => :did_not_finish
    none => if standings.all(standing => standing == some(:legal)) { :legal } else { :pending }
  }
}
