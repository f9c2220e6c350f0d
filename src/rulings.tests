fn timed(touch: Hundredths, departure: Hundredths) -> Readings { Readings { touch, departure } }

test "a difference equal to the tolerance is legal, and one hundredth more is early" {
  expect rule(timed(2500, 2498), 3) == :legal
  expect rule(timed(2500, 2497), 3) == :legal
  expect rule(timed(2500, 2496), 3) == :early
}

test "with no tolerance, leaving at the touch is legal" {
  expect rule(timed(2500, 2500), 0) == :legal
  expect rule(timed(2500, 2499), 0) == :early
}

test "the ends of the range are ordinary times" {
  latest: Hundredths = 999_999_999_999_999
  expect rule(timed(0, latest), 0) == :legal
  expect rule(timed(latest, 0), latest) == :legal
  expect rule(timed(latest, 0), latest - 1) == :early
}

test "a missing or failed reading is referred, however the other time looks" {
  time: Hundredths = each(0, 2400, 2500, 2600)
  expect rule(Readings { departure: time }, 3) == :referred
  expect rule(Readings { touch: time }, 3) == :referred
  expect rule(Readings { touch: 2500, departure: time, pad_failed: true }, 3) == :referred
  expect rule(Readings {}, 3) == :referred
}
