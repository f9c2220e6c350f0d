// The rules of a relay exchange, as pure functions.
import json { Json }
import sql { Row }
import ./hundredths { Hundredths }

// What an official records, with both times from the same clock. A time is none if it's missing. A
// pad that failed may still have shown one, which is kept for the referee.
pub data Readings is Json, Row {
  touch: Hundredths? = none,
  departure: Hundredths? = none,
  pad_failed: Bool = false,
}

// What the readings alone say. `referred` means that they can't, so a referee has to.
pub type Ruling = legal | early | referred
pub Ruling is Json
pub Ruling is Row

// How long before the touch the next swimmer left, or none if the readings can't tell.
pub fn Readings.early_by(self) -> Int? {
  if @pad_failed { return none }
  Int(try @touch) - Int(try @departure)
}

pub fn rule(readings: Readings, tolerance: Hundredths) -> Ruling {
  // With two good readings, it's early exactly when the difference exceeds the tolerance.
  claim if not readings.pad_failed
      and readings.touch is some(touch)
      and readings.departure is some(departure) {
    result == if touch - departure > tolerance { Ruling.early } else { Ruling.legal }
  }

  // It goes to a referee exactly when a reading is missing or the pad failed.
  claim (result == :referred)
    == (readings.pad_failed or readings.touch is none or readings.departure is none)

  // A swimmer who waited for the touch is never ruled early, whatever the tolerance.
  claim if readings.touch is some(touch) and readings.departure is some(departure) {
    departure < touch or result != :early
  }

  margin = readings.early_by() else return :referred
  if margin > Int(tolerance) { :early } else { :legal }
}

// Leaving later never turns an exchange into an early one.
claim every readings: Readings, later: Hundredths, tolerance: Hundredths {
  if readings.departure is some(departure) and departure <= later {
    rule(readings, tolerance) == :early
      or rule(Readings { ..readings, departure: later }, tolerance) != :early
  }
}

// Whether these only say that the pad failed, of an exchange that was first recorded without that.
pub fn Readings.is_late_pad_report(self, first: Readings) -> Bool {
  @pad_failed
    and not first.pad_failed
    and (@touch is none or @touch == first.touch)
    and (@departure is none or @departure == first.departure)
}

// Any recording with a good pad can be reported failed, with either of its times, both or neither,
// and nothing else is such a report.
claim every first: Readings, later: Readings {
  whole = Readings { ..first, pad_failed: true }
  later.is_late_pad_report(first)
    == (not first.pad_failed
      and (later == whole
        or later == Readings { ..whole, touch: none }
        or later == Readings { ..whole, departure: none }
        or later == Readings { pad_failed: true }))
}

// What a referee finds.
pub type Verdict = legal | early
pub Verdict is Json
pub Verdict is Row

// What counts for the team now.
pub type Standing = legal | early | waiting
pub Standing is Json

// `verdict` is that of the latest review, if there has been one. A late pad report is open if it
// came after a doubt or a review, and no review has followed it.
pub fn standing(
  ruling: Ruling,
  is_doubted: Bool,
  verdict: Verdict?,
  has_open_pad_report: Bool,
) -> Standing {
  // Nothing that was found before the report counts.
  claim if has_open_pad_report { result == :waiting }

  // Otherwise a referee has the last word.
  claim if not has_open_pad_report and verdict is some(found) {
    result == if found == :early { Standing.early } else { Standing.legal }
  }

  // Until then the ruling stands, unless it's doubted or referred.
  claim if not has_open_pad_report and verdict is none {
    (result == :early) == (ruling == :early and not is_doubted)
      and (result == :legal) == (ruling == :legal and not is_doubted)
  }

  if has_open_pad_report { return :waiting }
  match (verdict, is_doubted, ruling) {
    (some(:legal), _, _) | (none, false, :legal) => :legal
    (some(:early), _, _) | (none, false, :early) => :early
    (none, true, _) | (none, _, :referred) => :waiting
  }
}

// A bad pad alone neither costs a team its race nor lets it off.
claim every readings: Readings, tolerance: Hundredths, is_doubted: Bool, has_open_pad_report: Bool {
  if readings.pad_failed or readings.touch is none {
    standing(rule(readings, tolerance), is_doubted, none, has_open_pad_report) == :waiting
  }
}
