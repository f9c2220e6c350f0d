test "a relay is pending until it's settled either way" {
  expect outcome([:legal, :legal, :legal]) == :legal
  expect outcome([:legal, :waiting, :legal]) == :pending
  expect outcome([:legal, :legal, none]) == :pending
  expect outcome([:waiting, :early, none]) == :disqualified
}

test "a relay with no time needn't have all its exchanges, but those that it has come first" {
  expect outcome([none, none, none], :scratched) == :scratched
  expect outcome([:legal, :legal, :legal], :did_not_finish) == :did_not_finish
  expect outcome([:legal, :waiting, none], :did_not_finish) == :pending
  expect outcome([:early, :waiting, none], :scratched) == :disqualified
}
