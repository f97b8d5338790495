// Each of the package's subjects has its own file in tests/.

test "a refusal says what was wrong" {
  expect "{Refusal.negative_times(-2)}" == "a piece can't be repeated -2 times"
  expect "{Refusal.name_taken("rib")}" == "there's already a piece named rib"
  expect "{Refusal.empty_pattern}" == "a pattern needs at least one item"
  expect "{Refusal.negative_length(-2)}" == "a piece can't have a length of -2"
  expect "{Refusal.nothing_to_repeat}" == "the unit is empty, so there's nothing to repeat"
  expect "{Refusal.out_of_range(Bounds { from: 2, to: 5, length: 3 })}"
    == "2..5 isn't a range within 0..3"
}
