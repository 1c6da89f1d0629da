const needs: List<Need> = [Need { by: 1, needed: 0 }]

test "the best set is accepted with the right payments" {
  expect is_certified(needs, [-5, 6], [true, true], [5])
  expect is_certified(needs, [-5, 4], [false, false], [4])
  expect is_certified(needs, [5, -1], [true, false], [0])
}

test "no payment vouches for a set that's open, or isn't the best" {
  paid = [each(-8..=8)]
  expect not is_certified(needs, [-5, 6], [false, true], paid)
  expect not is_certified(needs, [-5, 6], [false, false], paid)
  expect not is_certified(needs, [-5, 4], [true, true], paid)
  expect not is_certified(needs, [5, 1], [true, false], paid)
}
